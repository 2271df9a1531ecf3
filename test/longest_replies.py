#!/usr/bin/env python3
"""As largest.py, for files that are small to send and huge to show. Each page has to be answered,
at a size that doesn't grow with the files, and the pages together have each item once."""
import json

from full_files import meters
from harness import ADMIN, MONTH, POWER, SUPPLIER, add_client, amend, call, pages, paper, send, serve

LARGEST_PAGE = 50_000_000
ALWAYS = {"covers_from": "2000-01", "covers_to": "2099-12"}

# A number's key spells U+FDFA out, in 33 bytes, so a final invoice that names these shows as 330 KB.
NAMED = [f"{n}".ljust(100, "\ufdfa") for n in range(100)]
FINALS_AT_ONCE = 30  # More might not fit in a batch's body.


def final(number, **more):
    return paper(POWER, number, kind="final", settles=NAMED, **more)


def follow(listed, query=""):
    """Returns the items of every page, none of which may be too large."""
    items = []
    for page in pages(listed, query):
        size = len(json.dumps(page, ensure_ascii=False).encode())
        assert size < LARGEST_PAGE, (listed, size)
        items += page["items"]
    return items


def lists(staff):
    path = add_client(staff, "Late")
    call(staff, "POST", f"{path}/months/{MONTH}/close", {}, 204)
    results = send(staff, path, [final(f"K/{n}") for n in range(120)], FINALS_AT_ONCE)
    ids = [result["document_id"] for result in results]
    amended = [amend(staff, path, ids[0], final("K/0", gross=2 + n))["id"] for n in range(101)]

    assert [item["document"]["id"] for item in follow("/late-documents")] == ids
    assert [item["amendment"]["id"] for item in follow("/late-amendments")] == amended
    assert [item["id"] for item in follow(path + "/documents")] == ids
    assert [item["id"] for item in follow(path + "/amendments")] == amended


def ordinary(staff, path):
    call(staff, "POST", path + "/suppliers", {**SUPPLIER, "first_month": "2000-01"}, 201)


def conflicts(staff, path):
    """Each month shows 20 of the largest versions, which makes 6.6 MB."""
    send(staff, path, [final("K/1", gross=n, **ALWAYS) for n in range(21)], FINALS_AT_ONCE)


def proposals(staff, path):
    """Each month proposes every bill for each of 20 meters."""
    for _ in range(20):
        ordinary(staff, path)
    send(staff, path, [paper(POWER, f"E/{n}", **ALWAYS) for n in range(2000)])


# Each file's shape, its number of months, and whether the overview can show it.
FILES = [
    (ordinary, 43, True),
    (proposals, 20, True),
    (meters, 200, False),
    (conflicts, 1, True),
    (conflicts, 4, True),
    (conflicts, 4, True),
    (conflicts, 13, False),
    (ordinary, 43, True),
    (conflicts, 43, False),
    (conflicts, 300, False),
    (proposals, 300, False),
    (ordinary, 300, True),
]


def overview(staff):
    for at, (shape, months, _) in enumerate(FILES):
        path = add_client(staff, f"{shape.__name__}{at}", "2000-01")
        last_month = f"{2000 + (months - 1) // 12}-{(months - 1) % 12 + 1:02}"
        call(ADMIN, "PATCH", path, {"last_month": last_month}, 204)
        shape(staff, path)

    expected = [months if is_shown else "too_large" for _, months, is_shown in FILES]
    for query in ["", "limit=1"]:
        shown = [item.get("problem") or len(item["months"]) for item in follow("/overview", query)]
        assert shown == expected, shown


def check(staff):
    overview(staff)
    lists(staff)


serve(check)
