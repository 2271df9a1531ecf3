#!/usr/bin/env python3
"""As largest.py, for files that are full of conflicts or amendments."""
from largest import BATCH, FIRST_MONTH, MONTH, POWER, QUOTA, amend, call, fill, paper, run, work_on


def conflicts(staff, path):
    """One document, and conflicts over it that cover ten years. An amendment ends one of them."""
    number = "Ż" * 100
    [first] = call(staff, "POST", path + "/batches", {"documents": [paper(POWER, number)]})["results"]
    covers = {"covers_from": FIRST_MONTH, "covers_to": "2026-01"}
    versions = [paper(POWER, number, gross=n, **covers) for n in range(QUOTA - 1)]
    fill(staff, path, versions, "conflict")
    amend(staff, path, first["document_id"], versions[-1])
    return work_on(staff, path, QUOTA - 2)


def amended(staff, path):
    """A full page of late amendments to the largest document, whose versions are then resent."""
    named = [f"{n}".rjust(100, "Ż") for n in range(100)]
    versions = [paper(POWER, "K/1", kind="final", settles=named, gross=n) for n in range(101)]
    [first] = call(staff, "POST", path + "/batches", {"documents": versions[:1]})["results"]
    call(staff, "POST", f"{path}/months/{MONTH}/close", {}, 204)
    for version in versions[1:]:
        amend(staff, path, first["document_id"], version)
    for listed in [path + "/amendments", "/late-amendments"]:
        assert len(call(staff, "GET", listed + "?limit=100")["items"]) == 100
    receipt = call(staff, "POST", path + "/batches", {"documents": versions[:30]})
    assert all(result["outcome"] == "duplicate" for result in receipt["results"])
    return 0


def renumbered(staff, path):
    """A full batch of conflicts is resent after each of their documents has had its number amended."""
    slips = [paper(POWER, f"E/{n}", gross=2) for n in range(BATCH)]
    firsts = call(staff, "POST", path + "/batches", {"documents": [{**s, "gross": 1} for s in slips]})
    receipt = call(staff, "POST", path + "/batches", {"documents": slips})
    for first, slip in zip(firsts["results"], slips):
        amend(staff, path, first["document_id"], {**slip, "number": "F" + slip["number"]})
    assert call(staff, "POST", path + "/batches", {"documents": slips}) == receipt
    return BATCH


run([conflicts, amended, renumbered])
