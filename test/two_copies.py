#!/usr/bin/env python3
"""Runs two copies of the built server on one database, and races them on one client's file."""
import json
import os
import subprocess
import time
import urllib.error
import urllib.request
from concurrent.futures import ThreadPoolExecutor

ADMIN = "a-token-for-this-script-alone"
PORTS = [int(os.environ["PORT"]), int(os.environ["PORT"]) + 1]
MONTH, ROUNDS = "2025-01", 40


def call(copy, method, path, body=None):
    request = urllib.request.Request(
        f"http://127.0.0.1:{PORTS[copy]}{path}",
        method=method,
        data=None if body is None else json.dumps(body).encode(),
        headers={"authorization": f"Bearer {ADMIN}", "content-type": "application/json"},
    )
    try:
        reply = urllib.request.urlopen(request, timeout=60)
    except urllib.error.HTTPError as refusal:
        reply = refusal
    return reply.status, json.loads(reply.read() or "null")


def wait_until_up(port):
    for _ in range(600):
        try:
            return urllib.request.urlopen(f"http://127.0.0.1:{port}/healthz", timeout=5)
        except OSError:
            time.sleep(0.1)
    raise SystemExit("the server didn't start")


def race(pool, tax_id):
    """Both copies get the same advance while one of them closes its month."""
    client = {"name": tax_id, "tax_id": tax_id, "first_month": MONTH}
    path = f"/clients/{call(0, 'POST', '/clients', client)[1]['id']}"
    advance = {
        "seller_tax_id": "5260250995",
        "number": "Z/1",
        "kind": "advance",
        "issued_on": MONTH + "-10",
        "gross": 100,
    }
    batches = [
        pool.submit(call, copy, "POST", path + "/batches", {"documents": [advance]})
        for copy in (0, 1)
    ]
    closing = pool.submit(call, 1, "POST", f"{path}/months/{MONTH}/close", {})

    outcomes = sorted(batch.result()[1]["results"][0]["outcome"] for batch in batches)
    assert outcomes == ["added", "duplicate"], outcomes

    # Either the advance came first and blocked the month, or it's late.
    status = closing.result()[0]
    [document] = call(0, "GET", path + "/documents")[1]["items"]
    assert (status, document["late_for"]) in [(409, []), (204, [MONTH])], (status, document)


servers = [
    subprocess.Popen(
        [os.environ["PROGRAM"]], env={**os.environ, "ADMIN_TOKEN": ADMIN, "PORT": str(port)}
    )
    for port in PORTS
]
try:
    for port in PORTS:
        wait_until_up(port)
    with ThreadPoolExecutor(3) as pool:
        for at in range(ROUNDS):
            race(pool, f"DE{at:09}")
finally:
    for server in servers:
        server.terminate()
        server.wait()
