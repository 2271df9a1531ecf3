#!/usr/bin/env python3
"""Fills clients to their quota in the costliest shapes, and sends the built server each route that
reads a whole file. Every answer has to be right, and come within the server's own limits."""
import json
import os
import subprocess
import time
import urllib.error
import urllib.request
from concurrent.futures import ThreadPoolExecutor

URL = os.environ["URL"]
ADMIN = "a-token-for-this-script-alone"
QUOTA, BATCH = 100_000, 1000
POWER = "5260250995"
FIRST_MONTH, MONTH = "2016-01", "2016-02"  # so that the overview has over ten years of open months
SUPPLIER = {"name": "Power", "tax_id": POWER, "first_month": FIRST_MONTH}


def call(token, method, path, body=None, status=200):
    request = urllib.request.Request(
        URL + path,
        method=method,
        data=None if body is None else json.dumps(body, separators=(",", ":")).encode(),
        headers={"authorization": f"Bearer {token}", "content-type": "application/json"},
    )
    started = time.monotonic()
    try:
        reply = urllib.request.urlopen(request, timeout=60)
    except urllib.error.HTTPError as refusal:
        reply = refusal
    text = reply.read()
    if (took := time.monotonic() - started) > 0.5:
        print(f"{took:.1f} s: {method} {path}", flush=True)
    assert reply.status == status, (method, path, reply.status, text[:300])
    return json.loads(text) if text else None


def wait_until_up():
    for _ in range(600):
        try:
            return urllib.request.urlopen(URL + "/healthz", timeout=5)
        except OSError:
            time.sleep(0.1)
    raise SystemExit("the server didn't start")


def add_client(staff, name, first_month=FIRST_MONTH):
    client = {"name": name, "tax_id": f"DE{name}", "first_month": first_month}
    path = f"/clients/{call(staff, 'POST', '/clients', client, 201)['id']}"
    call(staff, "POST", path + "/numberings", {"pattern": "FV/{n}"}, 201)
    return path


def paper(seller, number, **more):
    return {"seller_tax_id": seller, "number": number, "issued_on": MONTH + "-10", "gross": 1, **more}


def amend(staff, path, document_id, document, status=201):
    body = {"reason": "Ż" * 1000, "document": document}
    return call(staff, "POST", f"{path}/documents/{document_id}/amendments", body, status)


def fill(staff, path, papers, outcome="added"):
    for at in range(0, len(papers), BATCH):
        receipt = call(staff, "POST", path + "/batches", {"documents": papers[at : at + BATCH]})
        assert all(result["outcome"] == outcome for result in receipt["results"])
    refusal = call(staff, "POST", path + "/batches", {"documents": [paper(POWER, "more")]}, 409)
    assert refusal["code"] == "too_many_documents"


def work_on(staff, path, line_count):
    """Confirms as many proposals as a request takes, excuses a line, and tries to close."""
    month = f"{path}/months/{MONTH}"
    lines = call(staff, "GET", month)["lines"]
    assert len(lines) == line_count, len(lines)
    proposals = [
        {"line": line["id"], "document_id": line["proposals"][0]}
        for line in lines[2:]
        if line["proposals"]
    ][:500]
    if proposals:
        call(staff, "POST", month + "/matches", {"proposals": proposals}, 204)
    call(staff, "POST", month + "/excuses", {"line": lines[0]["id"], "reason": "Lost"}, 201)
    assert call(staff, "POST", month + "/close", {}, 409)["code"] == "blocked"
    return line_count - len(proposals) - 1


def leave_and_return(staff, path, line_count):
    """Ends the office's work before MONTH, which brings all of its gaps onto the month before."""
    call(ADMIN, "PATCH", path, {"last_month": FIRST_MONTH}, 204)
    call(staff, "GET", f"{path}/months/{MONTH}", status=404)
    assert len(call(staff, "GET", f"{path}/months/{FIRST_MONTH}")["lines"]) == line_count
    assert call(staff, "POST", f"{path}/months/{FIRST_MONTH}/close", {}, 409)["code"] == "blocked"

    previous = int(path.split("/")[-1]) - 1
    [client] = call(staff, "GET", f"/overview?after={previous}&limit=1")["items"]
    assert [month["blocker_count"] for month in client["months"]] == [line_count], client
    call(ADMIN, "PATCH", path, {"last_month": None}, 204)


def begin_late(staff, path, line_count):
    """Moves the first month past MONTH, which brings all of its gaps onto the month after."""
    call(ADMIN, "PATCH", path, {"first_month": "2016-03"}, 204)
    assert len(call(staff, "GET", f"{path}/months/2016-03")["lines"]) == line_count
    call(ADMIN, "PATCH", path, {"first_month": FIRST_MONTH}, 204)


def gaps(staff, path):
    """Every other number is missing, and each gap could be from any of ten years' months."""
    dates = [FIRST_MONTH + "-01", "2026-01-01"]
    fill(staff, path, [paper("DEGaps", f"FV/{2 * n}", issued_on=dates[n % 2]) for n in range(QUOTA)])
    return work_on(staff, path, QUOTA - 1)


def fillers(staff, path):
    """The two ends come first, so all that follow the first batch fill a gap."""
    fill(staff, path, [paper("DEFillers", f"FV/{n}") for n in [QUOTA, *range(1, QUOTA)]])

    # The highest takes a new number, which leaves its old one missing.
    highest = call(staff, "GET", path + "/documents?limit=1")["items"][0]["id"]
    assert amend(staff, path, highest, paper("DEFillers", "FV/2"), 409)["code"] == "taken"
    amend(staff, path, highest, paper("DEFillers", f"FV/{QUOTA + 1}"))
    leave_and_return(staff, path, QUOTA - BATCH + 1)
    begin_late(staff, path, QUOTA - BATCH + 1)
    return work_on(staff, path, QUOTA - BATCH + 1)


def regrouped(staff, path):
    """Monthly series from ten years, which then become one. That leaves one gap, and the batch
    that fills the quota lands in its excuse."""
    numbering = call(staff, "POST", path + "/numberings", {"pattern": "FS/{n}/{MM}/{YYYY}"}, 201)
    numbers = [f"FS/{n}/{n % 12 + 1}/{2016 + n % 10}" for n in range(QUOTA + 1)]
    papers = [paper("DERegrouped", number) for number in numbers]
    for at in range(BATCH + 2, QUOTA + 1, BATCH):
        call(staff, "POST", path + "/batches", {"documents": papers[at : at + BATCH]})
    call(staff, "POST", path + "/batches", {"documents": papers[:1]})
    call(staff, "PATCH", f"{path}/numberings/{numbering['id']}", {"restarts": "never"}, 204)

    excuse = {"line": f"numbers-1-{BATCH + 1}-FS/{{n}}/{{MM}}/{{YYYY}}", "reason": "Lost"}
    call(staff, "POST", f"{path}/months/{MONTH}/excuses", excuse, 201)
    fill(staff, path, papers[1 : BATCH + 1])
    return work_on(staff, path, BATCH + 1)


def advances(staff, path):
    """Advances with the longest numbers, which are also all proposed as a supplier's bill."""
    call(staff, "POST", path + "/suppliers", SUPPLIER, 201)
    fill(staff, path, [paper(POWER, f"{n}".rjust(100, "Ż"), kind="advance") for n in range(QUOTA)])
    return work_on(staff, path, QUOTA + 1)


def finals(staff, path):
    """One batch that's near the largest body, and uses the whole quota by the advances it names."""
    named = [f"ZALICZKA/{n}/2016" for n in range(QUOTA // BATCH - 1)]
    fill(staff, path, [paper(POWER, f"K/{n}", kind="final", settles=named) for n in range(BATCH)])
    return 0


def meters(staff, path):
    """Each bill is proposed for each of the seller's meters, which is too much for one request."""
    for _ in range(1000):
        call(staff, "POST", path + "/suppliers", SUPPLIER, 201)
    for batch in range(10):
        bills = [paper(POWER, f"{batch}/{n}") for n in range(BATCH)]
        call(staff, "POST", path + "/batches", {"documents": bills})
    return "too_large"


def bakery(staff, path):
    """An empty file, which the one before it mustn't hide from the partners."""
    return 0


def check(staff, shapes):
    # Each fills a client of its name, and returns what the overview should say of MONTH.
    paths = [add_client(staff, shape.__name__) for shape in shapes]
    with ThreadPoolExecutor(len(shapes)) as pool:
        blockers = list(pool.map(lambda shape, path: shape(staff, path), shapes, paths))

    clients, after = [], 0
    while after is not None:
        page = call(ADMIN, "GET", f"/overview?after={after}")
        clients += page["items"]
        after = page.get("next")
    shown = [client.get("problem") or client["months"][1]["blocker_count"] for client in clients]
    assert shown == blockers, shown


def serve(test):
    """Runs the test beside the built server, and gives it a bookkeeper's token."""
    server = subprocess.Popen([os.environ["PROGRAM"]], env={**os.environ, "ADMIN_TOKEN": ADMIN})
    try:
        wait_until_up()
        account = call(ADMIN, "POST", "/accounts", {"name": "Basia", "role": "bookkeeper"}, 201)
        test(call(ADMIN, "POST", f"/accounts/{account['id']}/token", {}, 201)["token"])
        with open(f"/proc/{server.pid}/status") as status:
            print(next(line for line in status if line.startswith("VmHWM")), end="")
    finally:
        server.terminate()
        server.wait()


def run(shapes):
    serve(lambda staff: check(staff, shapes))


if __name__ == "__main__":
    run([gaps, fillers, regrouped, advances, finals, meters, bakery])
