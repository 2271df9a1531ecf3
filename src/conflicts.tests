import keys
import tasks
import server/scenarios
import server/test_db
import ./office { Business, Paper, bill, partner, with_server }

with scenarios
with keys.Keys, KeyChecks = office.secrets()

fn conflict_id(business: Business, paper: Paper) -> Int {
  reply = business.submit([paper])
  expect reply.text_at("results.0.outcome") == "conflict"
  reply.int_at("results.0.conflict_id")
}

fn costing(paper: Paper, gross: Int) -> Paper { Paper { ..paper, gross } }

test "a conflict blocks a closed month until an amendment puts it on file, which the partners see" {
  with_server(() => {
    bakery = office.add_from_october("Bakery")
    (sale, dearer) = (bakery.sale(1), costing(bakery.sale(1), 9000))
    _ = bakery.submit([sale])
    expect bakery.close("2026-10").status() == 204

    expect conflict_id(bakery, dearer) == 1 and conflict_id(bakery, dearer) == 1
    expect bakery.line_ids("2026-10") == ["conflict-1 missing"]
    expect office.overview_in_brief()[0] == "2026-10 closed: conflict-1"
    october = bakery.read("/months/2026-10")
    expect october.text_at("lines.0.description")
      == "Conflicting version of FV/1/2026 from DEBAKERY"
    expect october.int_at("lines.0.document_id") == 1
    expect october.json_at("lines.0.sent.gross") == "9000.00"
    expect partner().get("/overview").json_at("items.0.months.0.blockers")
      == october.json_at("lines")

    // What was sent is a whole document, so it can be given as the amendment.
    body = `{"reason":"Resent","document":` + october.json_at("lines.0.sent") + "}"
    expect bakery.bookkeeper.post("{bakery.path}/documents/1/amendments", body).status() == 201
    expect bakery.lines("2026-10").is_empty()

    late = partner().get("/late-amendments?client_id=1")
    expect late.int_at("items.size") == 1
    expect ["before.gross", "after.gross", "late_for"].map(
      name => late.json_at("items.0.amendment.{name}")
    ) == ["100.00", "9000.00", `["2026-10"]`]
    overview = partner().get("/overview")
    expect overview.int_at("items.0.late_amendments") == 1
      and overview.int_at("items.0.late_documents") == 0
    expect bakery.send([sale, dearer]) == ["duplicate 1", "duplicate 1"]

    for status in [204, 409] {
      expect partner().post("{bakery.path}/amendments/1/review", `{"note":"Seen"}`).status()
        == status
      expect partner().get("/overview").int_at("items.0.late_amendments") == 0
    }
  })
}

test "a conflict is excused in all of its months at once, and outlasts a withdrawal" {
  with_server(() => {
    bakery = office.add_from_october("Bakery")
    (original, later) = (bill("X/1", "2026-10-10"), bill("X/1", "2026-11-02"))
    _ = bakery.submit([original])
    expect conflict_id(bakery, later) == 1
    for month in ["2026-10", "2026-11"] {
      expect bakery.line_ids(month) == ["conflict-1 missing"]
      expect bakery.close(month).text_at("code") == "blocked"
    }

    expect bakery.excuse("2026-11", "conflict-1").status() == 201
    expect conflict_id(bakery, later) == 1
    for month in ["2026-10", "2026-11"] { expect bakery.list(month).state == :ready }

    expect conflict_id(bakery, costing(original, 7)) == 2
    expect bakery.list("2026-10").state == :blocked and bakery.list("2026-11").state == :ready
    expect bakery.withdraw(1).status() == 204
    expect bakery.line_ids("2026-10") == ["conflict-1 excused", "conflict-2 missing"]

    expect bakery.send([costing(original, 7)]) == ["added 2"]
    expect bakery.line_ids("2026-10") == ["conflict-1 excused"]
    expect bakery.list("2026-10").state == :ready
  })
}

test "a conflict's excuse can be undone until one of its months closes, and nothing else settles it" {
  with_server(() => {
    bakery = office.add_client("Bakery")
    power = bill("E/7", "2027-02-05")
    _ = bakery.submit([power.covering("2026-11", "2026-11"), power.covering("2026-12", "2026-12")])
    expect bakery.confirm("2026-11", "conflict-1", 1).text_at("code") == "not_proposed"
    expect bakery.excuse_for_good("2026-11", "conflict-1").status() == 400
    expect bakery.excuse("2027-01", "conflict-1").text_at("code") == "not_open"

    // Its months stay as they were when a third version is put on file.
    expect bakery.amend(1, bill("E/7", "2027-01-05")).status() == 201
    expect bakery.undo(office.created(bakery.excuse("2026-11", "conflict-1"))).status() == 204
    expect ["2026-11", "2026-12", "2027-01", "2027-02"].map(month => bakery.list(month).state)
      == [:blocked, :blocked, :ready, :blocked]

    excuse = office.created(bakery.excuse("2026-11", "conflict-1"))
    expect bakery.close("2026-12").status() == 204
    expect bakery.undo(excuse).text_at("code") == "month_closed"
    expect partner().get("{bakery.path}/decisions").int_at("items.1.subject.conflict_id") == 1
  })
}

test "a conflict that races a closing blocks it, or is shown in the closed month" {
  with_server(() => {
    bakery = office.add_from_october("Bakery")
    _ = bakery.submit([bakery.sale(1)])
    statuses = simulate(only: [], () => tasks.map_index(2, i => {
      if i == 0 { return bakery.close("2026-10").status() }
      bakery.submit([costing(bakery.sale(1), 7)]).status()
    }))

    october = office.overview_in_brief()[0]
    expect (statuses == [409, 200] and october == "2026-10 blocked: conflict-1")
      or (statuses == [204, 200] and october == "2026-10 closed: conflict-1")
  })
}

test "a version has one conflict, in one batch or several at once, and however it's typed" {
  with_server(() => {
    (bakery, garage) = (office.add_client("Bakery"), office.add_client("Garage"))
    power = bill("E/7", "2027-01-05")
    retyped = Paper { ..power, number: "e-007", gross: 7 }
    reply = bakery.submit([power, costing(power, 7), costing(power, 8), retyped, power])
    expect [1, 2, 3].map(at => reply.int_at("results.{at}.conflict_id")) == [1, 2, 1]
    for at in [0, 4] {
      expect not reply.json_at("results.{at}").contains("conflict_id")
    }

    ids = simulate(only: [], () => tasks.map_index(3, _ => conflict_id(bakery, costing(power, 9))))
    expect ids == [3, 3, 3]

    // Another client's batch neither finds a conflict nor ends it.
    expect garage.send([retyped]) == ["added 2"] and conflict_id(garage, costing(power, 8)) == 4
    expect conflict_id(bakery, retyped) == 1
  })
}

test "a conflict that has ended doesn't come back" {
  with_server(() => {
    bakery = office.add_client("Bakery")
    (power, cheaper) = (bill("E/7", "2027-01-05"), costing(bill("E/7", "2027-01-05"), 7))
    _ = bakery.submit([power, cheaper])
    expect bakery.amend(1, cheaper).status() == 201 and bakery.withdraw(1).status() == 204
    expect bakery.send([power]) == ["added 2"] and conflict_id(bakery, cheaper) == 2
  })
}

// FV/90/2026 was sent for 100 and then for 110, and its document is now FV/9/2026 for 110.
fn add_with_amended_slip() -> (Business, Paper) {
  bakery = office.add_from_october("Bakery")
  slip = costing(bakery.sale(90), 110)
  _ = bakery.submit([bakery.sale(8), bakery.sale(90)])
  expect conflict_id(bakery, slip) == 1
  expect bakery.amend(2, costing(bakery.sale(9), 110)).status() == 201
  (bakery, slip)
}

test "a resent conflict stays one once its document says the same under another number" {
  with_server(() => {
    (bakery, slip) = add_with_amended_slip()
    same = `[{"outcome":"conflict","document_id":2,"conflict_id":1}]`
    expect bakery.submit([slip]).json_at("results") == same
    expect bakery.line_ids("2026-10") == ["conflict-1 missing"]

    expect bakery.excuse("2026-10", "conflict-1").status() == 201
    expect bakery.submit([slip]).json_at("results") == same
    expect bakery.list("2026-10").state == :ready
    expect bakery.read("/documents").int_at("items.size") == 2
  })
}

test "a resent conflict stays one after more amendments, and beside an invoice with its number" {
  with_server(() => {
    (bakery, slip) = add_with_amended_slip()
    for gross in [120, 130] {
      _ = bakery.amend(2, costing(bill("E/9", "2026-10-10"), gross))
    }

    expect bakery.send([slip, bakery.sale(90, "2026-12-05"), slip])
      == ["conflict 2", "added 3", "conflict 2"]

    // The conflict doesn't refuse its batch for a numbering that's gone.
    for id in [1, 3] { expect bakery.withdraw(id).status() == 204 }
    expect bakery.bookkeeper.delete("{bakery.path}/numberings/1").status() == 204
    expect conflict_id(bakery, slip) == 1
    expect bakery.submit([costing(slip, 120)]).status() == 400
  })
}

test "a resent conflict is filed once its renumbered document has been withdrawn" {
  with_server(() => {
    (bakery, slip) = add_with_amended_slip()
    expect bakery.withdraw(2).status() == 204 and bakery.send([slip]) == ["added 3"]
  })
}

test "a conflict that its document never said is filed once its number is free" {
  with_server(() => {
    bakery = office.add_from_october("Bakery")
    (first, other) =
      (costing(bill("X/9", "2026-10-10"), 100), costing(bill("X/9", "2026-10-10"), 200))
    _ = bakery.submit([first, other])
    expect bakery.excuse("2026-10", "conflict-1").status() == 201
    expect bakery.amend(1, Paper { ..first, number: "X/8" }).status() == 201
    expect bakery.send([other]) == ["added 2"] and bakery.lines("2026-10").is_empty()
  })
}

test "one batch can have a new document and each kind of repeat" {
  with_server(() => {
    bakery = office.add_from_october("Bakery")
    (slip, right) = (bill("X/9", "2026-10-10"), costing(bill("X/8", "2026-10-10"), 110))
    expect bakery.send([costing(slip, 100), costing(slip, 110)]) == ["added 1", "conflict 1"]
    expect bakery.amend(1, right).status() == 201

    reply = bakery.submit([100, 110, 120, 130, 130].map(gross => costing(slip, gross)) + [right])
    expect List.filled_by(6, at => reply.json_at("results.{at}")) == [
      `{"outcome":"duplicate","document_id":1}`,
      `{"outcome":"conflict","document_id":1,"conflict_id":1}`,
      `{"outcome":"added","document_id":2}`,
      `{"outcome":"conflict","document_id":2,"conflict_id":2}`,
      `{"outcome":"conflict","document_id":2,"conflict_id":2}`,
      `{"outcome":"duplicate","document_id":1}`,
    ]
    expect bakery.line_ids("2026-10") == ["conflict-1 missing", "conflict-2 missing"]
  })
}

test "a refused batch leaves no conflict" {
  with_server(() => {
    bakery = office.add_from_october("Bakery")
    _ = bakery.submit([bakery.sale(1)])
    expect bakery.submit([costing(bakery.sale(1), 7), bakery.sale(2, "2099-01-01")]).status() == 400
    expect test_db.rows("select id from conflict").is_empty() and bakery.lines("2026-10").is_empty()
  })
}

test "a standing conflict counts as one document, and an amendment keeps to the quota too" {
  with_server(() => {
    bakery = office.add_client("Bakery")
    power = bill("E/7", "2027-01-05")
    _ = bakery.submit([power])
    with db.Pool = db.new_pool(), db.Db = test_db.of_scene() {
      // This leaves room for two more.
      _ = db.execute("""
        insert into document (client_id, seller_tax_id, number, number_key, kind, settles,
          issued_on, covers_from, covers_to, gross, currency, submitted_by)
        values (1, 'DE123', 'K', 'K', 'final', array_fill('Z'::text, array[99996]),
          '2027-01-05', '2027-01', '2027-01', 1, 'PLN', 2)
        """)
    }

    (one, two) = (power.settling(["Z/1"]), power.settling(["Z/1", "Z/2"]))
    expect bakery.submit([one, two, bill("E/8", "2027-01-05")]).status() == 409
    expect bakery.submit([one, two, one]).status() == 200
    expect bakery.send([power, two]) == ["duplicate 1", "conflict 1"]
    for refused in [
      bakery.submit([costing(power, 7)]),
      bakery.submit([bill("E/8", "2027-01-05")]),
      bakery.amend(1, two),
    ] {
      expect refused.status() == 409 and refused.text_at("code") == "too_many_documents"
    }

    // Each of these needs the room that its own conflict leaves.
    expect bakery.amend(1, one).status() == 201 and bakery.withdraw(1).status() == 204
    expect bakery.submit([two]).text_at("results.0.outcome") == "added"
  })
}
