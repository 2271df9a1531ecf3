#!/usr/bin/env python3
"""Fills clients to their quota in the costliest shapes, and sends the built server each route that
reads a whole file. Every answer has to be right, and come within the server's own limits."""
import json
import os
import subprocess
import time
import urllib.error
import urllib.request

URL = os.environ["URL"]
ADMIN = "a-token-for-this-script-alone"
QUOTA, BATCH = 100_000, 1000
POWER = "5260250995"
FIRST_MONTH, MONTH = "2016-01", "2016-02"  # so that the overview has over ten years of open months


def call(token, method, path, body=None, status=200):
    request = urllib.request.Request(
        URL + path,
        method=method,
        data=None if body is None else json.dumps(body, separators=(",", ":")).encode(),
        headers={"authorization": f"Bearer {token}", "content-type": "application/json"},
    )
    started = time.monotonic()
    try:
        reply = urllib.request.urlopen(request, timeout=60)
    except urllib.error.HTTPError as refusal:
        reply = refusal
    text = reply.read()
    if (took := time.monotonic() - started) > 0.5:
        print(f"{took:.1f} s: {method} {path}", flush=True)
    assert reply.status == status, (method, path, reply.status, text[:300])
    return json.loads(text) if text else None


def wait_until_up():
    for _ in range(600):
        try:
            return urllib.request.urlopen(URL + "/healthz", timeout=5)
        except OSError:
            time.sleep(0.1)
    raise SystemExit("the server didn't start")


def add_client(staff, name):
    client = {"name": name, "tax_id": f"DE{name}", "first_month": FIRST_MONTH}
    path = f"/clients/{call(staff, 'POST', '/clients', client, 201)['id']}"
    call(staff, "POST", path + "/numberings", {"pattern": "FV/{n}"}, 201)
    return path


def paper(seller, number, **more):
    return {"seller_tax_id": seller, "number": number, "issued_on": MONTH + "-10", "gross": 1, **more}


def fill(staff, path, papers):
    for at in range(0, len(papers), BATCH):
        receipt = call(staff, "POST", path + "/batches", {"documents": papers[at : at + BATCH]})
        assert all(result["outcome"] == "added" for result in receipt["results"])
    refusal = call(staff, "POST", path + "/batches", {"documents": [paper(POWER, "more")]}, 409)
    assert refusal["code"] == "too_many_documents"


def work_on(staff, path, line_count):
    """Confirms as many proposals as a request takes, excuses a line, and tries to close."""
    month = f"{path}/months/{MONTH}"
    lines = call(staff, "GET", month)["lines"]
    assert len(lines) == line_count, len(lines)
    proposals = [
        {"line": line["id"], "document_id": line["proposals"][0]}
        for line in lines[2:]
        if line["proposals"]
    ][:500]
    if proposals:
        call(staff, "POST", month + "/matches", {"proposals": proposals}, 204)
    call(staff, "POST", month + "/excuses", {"line": lines[0]["id"], "reason": "Lost"}, 201)
    assert call(staff, "POST", month + "/close", {}, 409)["code"] == "blocked"
    return line_count - len(proposals) - 1


def main():
    wait_until_up()
    account = call(ADMIN, "POST", "/accounts", {"name": "Basia", "role": "bookkeeper"}, 201)
    staff = call(ADMIN, "POST", f"/accounts/{account['id']}/token", {}, 201)["token"]
    blockers = []

    # Every other number is missing, and each gap could be from any of ten years' months.
    path = add_client(staff, "Gaps")
    dates = [FIRST_MONTH + "-01", "2026-01-01"]
    fill(staff, path, [paper("DEGaps", f"FV/{2 * n}", issued_on=dates[n % 2]) for n in range(QUOTA)])
    blockers.append(work_on(staff, path, QUOTA - 1))

    # The two ends come first, so all that follow the first batch fill a gap.
    path = add_client(staff, "Fillers")
    fill(staff, path, [paper("DEFillers", f"FV/{n}") for n in [QUOTA, *range(1, QUOTA)]])
    blockers.append(work_on(staff, path, QUOTA - BATCH))

    # Advances with the longest numbers, which are also all proposed as a supplier's bill.
    path = add_client(staff, "Advances")
    supplier = {"name": "Power", "tax_id": POWER, "first_month": FIRST_MONTH}
    call(staff, "POST", path + "/suppliers", supplier, 201)
    fill(staff, path, [paper(POWER, f"{n}".rjust(100, "Ż"), kind="advance") for n in range(QUOTA)])
    blockers.append(work_on(staff, path, QUOTA + 1))

    # One batch that's near the largest body, and uses the whole quota by the advances that it names.
    path = add_client(staff, "Finals")
    named = [f"ZALICZKA/{n}/2016" for n in range(QUOTA // BATCH - 1)]
    fill(staff, path, [paper(POWER, f"K/{n}", kind="final", settles=named) for n in range(BATCH)])
    blockers.append(0)

    # Each bill is proposed for each of the seller's meters, which is too much for one request.
    path = add_client(staff, "Meters")
    for _ in range(1000):
        call(staff, "POST", path + "/suppliers", supplier, 201)
    for batch in range(10):
        bills = [paper(POWER, f"{batch}/{n}") for n in range(BATCH)]
        call(staff, "POST", path + "/batches", {"documents": bills})
    blockers.append("too_large")

    # That hides no other client from the partners.
    add_client(staff, "Bakery")
    blockers.append(0)

    clients, after = [], 0
    while after is not None:
        page = call(ADMIN, "GET", f"/overview?after={after}")
        clients += page["items"]
        after = page.get("next")
    shown = [client.get("problem") or client["months"][1]["blocker_count"] for client in clients]
    assert shown == blockers, shown

    with open(f"/proc/{server.pid}/status") as status:
        print(next(line for line in status if line.startswith("VmHWM")), end="")


server = subprocess.Popen([os.environ["PROGRAM"]], env={**os.environ, "ADMIN_TOKEN": ADMIN})
try:
    main()
finally:
    server.terminate()
    server.wait()
