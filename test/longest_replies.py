#!/usr/bin/env python3
"""As largest.py, for files that are small to send and huge to show. No page may fail for them."""
from largest import ADMIN, MONTH, POWER, add_client, amend, call, paper, serve

# A number's key spells U+FDFA out, in 33 bytes, so a final invoice that names these shows as 330 KB.
NAMED = [f"{n}".ljust(100, "\ufdfa") for n in range(100)]


def final(number, **more):
    return paper(POWER, number, kind="final", settles=NAMED, **more)


def send(staff, path, papers, at_once=30):
    """Returns the ids of the documents."""
    batches = [{"documents": papers[at : at + at_once]} for at in range(0, len(papers), at_once)]
    receipts = [call(staff, "POST", path + "/batches", batch) for batch in batches]
    return [result["document_id"] for receipt in receipts for result in receipt["results"]]


def follow(listed, query=""):
    """Returns the items of every page."""
    items, after = [], ""
    while True:
        page = call(ADMIN, "GET", f"{listed}?{query}{after}")
        items += page["items"]
        if page.get("next") is None:
            return items
        after = f"&after={page['next']}"


def late_lists(staff):
    path = add_client(staff, "Late")
    call(staff, "POST", f"{path}/months/{MONTH}/close", {}, 204)
    ids = send(staff, path, [final(f"K/{n}") for n in range(120)])
    amended = [amend(staff, path, ids[0], final("K/0", gross=2 + n))["id"] for n in range(101)]

    assert [item["document"]["id"] for item in follow("/late-documents")] == ids
    assert [item["amendment"]["id"] for item in follow("/late-amendments")] == amended


serve(late_lists)
