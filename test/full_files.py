"""Helpers for the scripts that fill clients' files to their limits. This isn't a script itself.

A shape is a function that's given a bookkeeper's token and a new client's path, and fills its file."""
from concurrent.futures import ThreadPoolExecutor

from harness import BATCH, MONTH, POWER, SUPPLIER, add_client, call, pages, paper, send, serve

QUOTA = 100_000


def fill(staff, path, papers, outcome="added"):
    """Sends the papers, which have to use up the client's quota."""
    assert all(result["outcome"] == outcome for result in send(staff, path, papers))
    refusal = call(staff, "POST", path + "/batches", {"documents": [paper(POWER, "more")]}, 409)
    assert refusal["code"] == "too_many_documents"


def work_on(staff, path, line_count):
    """Confirms as many proposals as a request takes, excuses a line, and tries to close."""
    month = f"{path}/months/{MONTH}"
    lines = call(staff, "GET", month)["lines"]
    assert len(lines) == line_count, len(lines)
    proposals = [
        {"line": line["id"], "document_id": line["proposals"][0]}
        for line in lines[2:]
        if line["proposals"]
    ][:500]
    if proposals:
        call(staff, "POST", month + "/matches", {"proposals": proposals}, 204)
    call(staff, "POST", month + "/excuses", {"line": lines[0]["id"], "reason": "Lost"}, 201)
    assert call(staff, "POST", month + "/close", {}, 409)["code"] == "blocked"
    return line_count - len(proposals) - 1


def meters(staff, path):
    """Each bill is proposed for each of the seller's meters, which is too much for one request."""
    for _ in range(1000):
        call(staff, "POST", path + "/suppliers", SUPPLIER, 201)
    send(staff, path, [paper(POWER, f"{batch}/{n}") for batch in range(10) for n in range(BATCH)])
    return "too_large"


def run(shapes):
    """Has each shape fill a client of its name, and return what the overview should say of MONTH."""

    def check(staff):
        paths = [add_client(staff, shape.__name__) for shape in shapes]
        with ThreadPoolExecutor(len(shapes)) as pool:
            blockers = list(pool.map(lambda shape, path: shape(staff, path), shapes, paths))

        clients = [client for page in pages("/overview") for client in page["items"]]
        shown = [client.get("problem") or client["months"][1]["blocker_count"] for client in clients]
        assert shown == blockers, shown

    serve(check)
