#!/usr/bin/env python3
"""Runs two copies of the built server on one database, and races them on one client's file."""
from concurrent.futures import ThreadPoolExecutor

from harness import ADMIN, MONTH, PORT, POWER, call, paper, servers_on, try_call

PORTS = [PORT, PORT + 1]
ROUNDS = 40


def race(pool, tax_id):
    """Both copies get the same advance while one of them closes its month."""
    client = {"name": tax_id, "tax_id": tax_id, "first_month": MONTH}
    path = f"/clients/{call(ADMIN, 'POST', '/clients', client, 201)['id']}"
    batch = {"documents": [paper(POWER, "Z/1", kind="advance")]}
    batches = [pool.submit(try_call, ADMIN, "POST", path + "/batches", batch, port) for port in PORTS]
    closing = pool.submit(try_call, ADMIN, "POST", f"{path}/months/{MONTH}/close", {}, PORTS[1])

    outcomes = sorted(sent.result()[1]["results"][0]["outcome"] for sent in batches)
    assert outcomes == ["added", "duplicate"], outcomes

    # Either the advance came first and blocked the month, or it's late.
    status = closing.result()[0]
    [document] = call(ADMIN, "GET", path + "/documents")["items"]
    assert (status, document["late_for"]) in [(409, []), (204, [MONTH])], (status, document)


with servers_on(PORTS), ThreadPoolExecutor(3) as pool:
    for at in range(ROUNDS):
        race(pool, f"DE{at:09}")
