#!/usr/bin/env python3
"""As largest.py, for files that are full of conflicts or amendments."""
from full_files import QUOTA, fill, run, work_on
from harness import BATCH, FIRST_MONTH, MONTH, POWER, amend, call, paper, send


def conflicts(staff, path):
    """One document, and conflicts over it that cover ten years. An amendment ends one of them."""
    number = "Ż" * 100
    [first] = send(staff, path, [paper(POWER, number)])
    covers = {"covers_from": FIRST_MONTH, "covers_to": "2026-01"}
    versions = [paper(POWER, number, gross=n, **covers) for n in range(QUOTA - 1)]
    fill(staff, path, versions, "conflict")
    amend(staff, path, first["document_id"], versions[-1])
    return work_on(staff, path, QUOTA - 2)


def amended(staff, path):
    """A full page of late amendments to the largest document, whose versions are then resent."""
    named = [f"{n}".rjust(100, "Ż") for n in range(100)]
    versions = [paper(POWER, "K/1", kind="final", settles=named, gross=n) for n in range(101)]
    [first] = send(staff, path, versions[:1])
    call(staff, "POST", f"{path}/months/{MONTH}/close", {}, 204)
    for version in versions[1:]:
        amend(staff, path, first["document_id"], version)
    for listed in [path + "/amendments", "/late-amendments"]:
        assert len(call(staff, "GET", listed + "?limit=100")["items"]) == 100
    assert all(result["outcome"] == "duplicate" for result in send(staff, path, versions[:30]))
    return 0


def renumbered(staff, path):
    """A full batch of conflicts is resent after each of their documents has had its number amended."""
    slips = [paper(POWER, f"E/{n}", gross=2) for n in range(BATCH)]
    firsts = send(staff, path, [{**slip, "gross": 1} for slip in slips])
    results = send(staff, path, slips)
    for first, slip in zip(firsts, slips):
        amend(staff, path, first["document_id"], {**slip, "number": "F" + slip["number"]})
    assert send(staff, path, slips) == results
    return BATCH


run([conflicts, amended, renumbered])
