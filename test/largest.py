#!/usr/bin/env python3
"""Fills clients to their quota in the costliest shapes, and sends the built server each route that
reads a whole file. Every answer has to be right, and come within the server's own limits."""
from full_files import QUOTA, fill, meters, run, work_on
from harness import ADMIN, BATCH, FIRST_MONTH, MONTH, POWER, SUPPLIER, amend, call, paper, send


def leave_and_return(staff, path, line_count):
    """Ends the office's work before MONTH, which brings all of its gaps onto the month before."""
    call(ADMIN, "PATCH", path, {"last_month": FIRST_MONTH}, 204)
    call(staff, "GET", f"{path}/months/{MONTH}", status=404)
    assert len(call(staff, "GET", f"{path}/months/{FIRST_MONTH}")["lines"]) == line_count
    assert call(staff, "POST", f"{path}/months/{FIRST_MONTH}/close", {}, 409)["code"] == "blocked"

    previous = int(path.split("/")[-1]) - 1
    [client] = call(staff, "GET", f"/overview?after={previous}&limit=1")["items"]
    assert [month["blocker_count"] for month in client["months"]] == [line_count], client
    call(ADMIN, "PATCH", path, {"last_month": None}, 204)


def begin_late(staff, path, line_count):
    """Moves the first month past MONTH, which brings all of its gaps onto the month after."""
    call(ADMIN, "PATCH", path, {"first_month": "2016-03"}, 204)
    assert len(call(staff, "GET", f"{path}/months/2016-03")["lines"]) == line_count
    call(ADMIN, "PATCH", path, {"first_month": FIRST_MONTH}, 204)


def gaps(staff, path):
    """Every other number is missing, and each gap could be from any of ten years' months."""
    dates = [FIRST_MONTH + "-01", "2026-01-01"]
    fill(staff, path, [paper("DEGaps", f"FV/{2 * n}", issued_on=dates[n % 2]) for n in range(QUOTA)])
    return work_on(staff, path, QUOTA - 1)


def fillers(staff, path):
    """The two ends come first, so all that follow the first batch fill a gap."""
    fill(staff, path, [paper("DEFillers", f"FV/{n}") for n in [QUOTA, *range(1, QUOTA)]])

    # The highest takes a new number, which leaves its old one missing.
    highest = call(staff, "GET", path + "/documents?limit=1")["items"][0]["id"]
    assert amend(staff, path, highest, paper("DEFillers", "FV/2"), 409)["code"] == "taken"
    amend(staff, path, highest, paper("DEFillers", f"FV/{QUOTA + 1}"))
    leave_and_return(staff, path, QUOTA - BATCH + 1)
    begin_late(staff, path, QUOTA - BATCH + 1)
    return work_on(staff, path, QUOTA - BATCH + 1)


def regrouped(staff, path):
    """Monthly series from ten years, which then become one. That leaves one gap, and the batch
    that fills the quota lands in its excuse."""
    numbering = call(staff, "POST", path + "/numberings", {"pattern": "FS/{n}/{MM}/{YYYY}"}, 201)
    numbers = [f"FS/{n}/{n % 12 + 1}/{2016 + n % 10}" for n in range(QUOTA + 1)]
    papers = [paper("DERegrouped", number) for number in numbers]
    send(staff, path, papers[BATCH + 2 :])
    send(staff, path, papers[:1])
    call(staff, "PATCH", f"{path}/numberings/{numbering['id']}", {"restarts": "never"}, 204)

    excuse = {"line": f"numbers-1-{BATCH + 1}-FS/{{n}}/{{MM}}/{{YYYY}}", "reason": "Lost"}
    call(staff, "POST", f"{path}/months/{MONTH}/excuses", excuse, 201)
    fill(staff, path, papers[1 : BATCH + 1])
    return work_on(staff, path, BATCH + 1)


def advances(staff, path):
    """Advances with the longest numbers, which are also all proposed as a supplier's bill."""
    call(staff, "POST", path + "/suppliers", SUPPLIER, 201)
    fill(staff, path, [paper(POWER, f"{n}".rjust(100, "Ż"), kind="advance") for n in range(QUOTA)])
    return work_on(staff, path, QUOTA + 1)


def finals(staff, path):
    """One batch that's near the largest body, and uses the whole quota by the advances it names."""
    named = [f"ZALICZKA/{n}/2016" for n in range(QUOTA // BATCH - 1)]
    fill(staff, path, [paper(POWER, f"K/{n}", kind="final", settles=named) for n in range(BATCH)])
    return 0


def bakery(staff, path):
    """An empty file, which the one before it mustn't hide from the partners."""
    return 0


run([gaps, fillers, regrouped, advances, finals, meters, bakery])
