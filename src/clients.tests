import json
import keys
import tasks
import server/scenarios
import ./office { Business, Paper, bill, gap_in_2026, overview_in_brief, partner, with_server }

with scenarios
with keys.Keys, KeyChecks = office.secrets()

test "a client sees itself, and staff see every client" {
  with_server(() => {
    (bakery, garage) = (office.add_client("Bakery"), office.add_client("Garage"))
    expect bakery.owner.get(bakery.path).text_at("name") == "Bakery"
    expect bakery.owner.get(garage.path).status() == 404
    expect bakery.owner.get("/clients").status() == 403
    expect bakery.bookkeeper.get(garage.path).text_at("first_month") == "2026-11"
    expect partner().get("/clients").int_at("items.size") == 2
    expect partner().get("/clients/99").status() == 404
  })
}

fn add(tax_id: Str, first_month: Str = "2027-01") -> Int {
  body = json.object().put("name", "Bakery").put("tax_id", tax_id).put("first_month", first_month)
  partner().post("/clients", body.finish()).status()
}

test "a client is added once, however its tax id is spelled" {
  with_server(() => {
    expect add("5260250995") == 201 and add("PL 526-025-09-95") == 409
    expect add("5260250996") == 400 and add("DE123456789", first_month: "0207-01") == 400
  })
}

test "a client's account names a client, and no other account does" {
  with_server(() => {
    _ = office.add_client("Bakery")
    for body in [
      `{"name":"Ann","role":"client"}`,
      `{"name":"Ann","role":"client","client_id":99}`,
      `{"name":"Ann","role":"bookkeeper","client_id":1}`,
    ] {
      expect partner().post("/accounts", body).status() == 400
    }
  })
}

test "a client shows its last month while it's set, which may move either way" {
  with_server(() => {
    (bakery, garage) = (office.add_client("Bakery"), office.add_client("Garage"))
    for month in ["2026-12", "2027-06", "2026-11", "2026-11"] {
      bakery.set_last_month(month)
      expect bakery.read("").text_at("last_month") == month
      expect partner().get("/clients").text_at("items.0.last_month") == month
      expect not garage.read("").contains("last_month")
    }

    for _ in 0..2 {
      bakery.set_last_month(none)
      expect not bakery.read("").contains("last_month")
      expect not partner().get("/clients").contains("last_month")
    }
  })
}

test "only a partner sets a last month, and none before the first" {
  with_server(() => {
    bakery = office.add_from_october("Bakery")
    november = `{"last_month":"2026-11"}`
    for caller in [bakery.bookkeeper, bakery.owner] {
      expect caller.patch(bakery.path, november).status() == 403
    }

    for body in [`{"last_month":"2026-09"}`, `{"last_month":"2026-13"}`, `{}`] {
      reply = partner().patch(bakery.path, body)
      expect reply.status() == 400 and reply.text_at("field") == "last_month"
    }

    expect partner().patch("/clients/99", november).status() == 404
    expect not bakery.read("").contains("last_month")

    for _ in 0..2 { bakery.set_last_month("2026-10") }
    expect overview_in_brief() == ["2026-10 ready"]
  })
}

// ## Months after the last

test "a month after the last has no list, and isn't in the overview" {
  with_server(() => {
    bakery = office.add_with_supplier("Bakery", first_month: "2026-10")
    _ = bakery.submit([bill("E/1", "2026-12-04")])
    bakery.set_last_month("2026-11")
    expect overview_in_brief() == ["2026-10 blocked: supplier-1", "2026-11 blocked: supplier-1"]
    expect overview_in_brief("?month=2026-11") == ["2026-11 blocked: supplier-1"]
    expect overview_in_brief("?month=2026-12").is_empty()

    for reply in [
      bakery.read("/months/2026-12"),
      bakery.close("2026-12"),
      bakery.excuse("2026-12", "supplier-1"),
      bakery.confirm("2026-12", "supplier-1", 1),
      bakery.reject("2026-12", "supplier-1", 1),
    ] {
      expect reply.status() == 404
    }
  })
}

test "a client who has left still sends paperwork, and stays in the overview once it's settled" {
  with_server(() => {
    bakery = office.add_with_supplier("Bakery", first_month: "2026-10")
    bakery.set_last_month("2026-11")
    expect bakery.send([bill("E/1", "2026-12-04").covering("2026-10", "2026-11")]) == ["added 1"]
    expect bakery.confirm("2026-10", "supplier-1", 1).status() == 204
    for month in ["2026-10", "2026-11"] { expect bakery.close(month).status() == 204 }
    expect overview_in_brief().is_empty()

    _ = bakery.submit([Paper { ..bill("X/1", "2026-11-20"), seller_tax_id: "DE123" }])
    expect bakery.read("/documents?id=2").json_at("items.0.late_for") == `["2026-11"]`
    expect partner().get("/overview").int_at("items.0.late_documents") == 1
  })
}

test "a final invoice from after the last month settles its advance" {
  with_server(() => {
    bakery = office.add_from_october("Bakery")
    _ = bakery.submit([bill("Z/1", "2026-10-05").as_advance()])
    bakery.set_last_month("2026-11")
    expect overview_in_brief() == ["2026-10 blocked: advance-1", "2026-11 blocked: advance-1"]

    _ = bakery.submit([bill("K/1", "2026-12-10").settling(["Z/1"])])
    for month in ["2026-10", "2026-11"] { expect bakery.line_ids(month) == ["advance-1 proposed"] }
    expect bakery.confirm("2026-11", "advance-1", 2).status() == 204
    expect overview_in_brief() == ["2026-10 ready", "2026-11 ready"]
  })
}

test "a month comes back with its decisions when the last month moves past it" {
  with_server(() => {
    bakery = office.add_with_supplier("Bakery", first_month: "2026-10")
    excuse = office.created(bakery.excuse("2026-12", "supplier-1"))
    bakery.set_last_month("2026-11")
    expect bakery.read("/months/2026-12").status() == 404
    decisions = partner().get("{bakery.path}/decisions")
    expect decisions.int_at("items.0.decision.id") == excuse and not decisions.contains("undone_at")

    bakery.set_last_month("2026-12")
    expect bakery.list("2026-12").state == :ready
    expect bakery.line_ids("2026-12") == ["supplier-1 excused"]
    expect bakery.read("/months/2027-01").status() == 404

    // With no last month, the overview runs up to the tests' clock, which is in March.
    bakery.set_last_month(none)
    expect overview_in_brief() == [
      "2026-10 blocked: supplier-1",
      "2026-11 blocked: supplier-1",
      "2026-12 ready",
      "2027-01 blocked: supplier-1",
      "2027-02 blocked: supplier-1",
      "2027-03 in_progress: supplier-1",
    ]
  })
}

test "a last month in the future adds no month to the overview" {
  with_server(() => {
    bakery = office.add_from_october("Bakery")
    before = overview_in_brief()
    bakery.set_last_month("2027-06")
    expect overview_in_brief() == before and before.size == 6
    expect bakery.list("2027-06").state == :in_progress
    expect bakery.read("/months/2027-07").status() == 404
  })
}

test "a last month can't be before a closed one, so the partners see a conflict there" {
  with_server(() => {
    bakery = office.add_from_october("Bakery")
    paper = Paper { ..bill("X/1", "2026-12-10"), gross: 100 }
    _ = bakery.submit([paper])
    expect bakery.close("2026-12").status() == 204

    reply = partner().patch(bakery.path, `{"last_month":"2026-11"}`)
    expect reply.status() == 409 and reply.text_at("code") == "month_closed"
    expect partner().patch(bakery.path, `{"last_month":"2026-09"}`).status() == 400
    expect not bakery.read("").contains("last_month")

    bakery.set_last_month("2026-12")
    expect bakery.send([Paper { ..paper, gross: 9000 }]) == ["conflict 1"]
    expect overview_in_brief() == ["2026-10 ready", "2026-11 ready", "2026-12 closed: conflict-1"]
  })
}

test "of a last month and the closings that it would leave out, only one side wins a race" {
  changer = each(0..5)
  with_server(() => {
    bakery = office.add_from_october("Bakery")
    months: List<Str> = ["2026-11", "2026-12", "2027-01", "2027-02"]
    var answers = simulate(only: [], () => tasks.map_index(5, i => {
      if i == changer {
        return partner().patch(bakery.path, `{"last_month":"2026-10"}`).status()
      }

      bakery.close(months[if i < changer { i } else { i - 1 }]).status()
    }))

    change = answers.remove(changer)
    expect (change, answers) is (204, [404, 404, 404, 404]) | (409, [204, 204, 204, 204])
  })
}

// ## Gaps after the last month

test "a gap after the last month blocks that month, whether it came before or after that was set" {
  is_set_first = each(true, false)
  with_server(() => {
    bakery = office.add_from_october("Bakery")
    if is_set_first { bakery.set_last_month("2026-11") }
    _ = bakery.submit([bakery.sale(1, "2026-12-04"), bakery.sale(4, "2027-01-05")])
    if not is_set_first { bakery.set_last_month("2026-11") }

    expect bakery.lines("2026-10").is_empty()
    expect bakery.line_ids("2026-11") == ["{gap_in_2026(2, 3)} missing"]
    expect bakery.close("2026-11").text_at("code") == "blocked"

    expect bakery.send([bakery.sale(2, "2026-12-10")]) == ["added 3"]
    excuse = office.created(bakery.excuse("2026-11", gap_in_2026(3, 3)))
    expect bakery.close("2026-11").text_at("code") == "blocked"
    expect bakery.confirm("2026-11", gap_in_2026(2, 2), 3).status() == 204
    expect bakery.close("2026-11").status() == 204
    expect bakery.undo(excuse).text_at("code") == "month_closed"
  })
}

test "a later gap follows the last month, even into one that's closed" {
  with_server(() => {
    bakery = office.add_from_october("Bakery")
    expect bakery.close("2026-10").status() == 204
    _ = bakery.submit([bakery.sale(1, "2026-12-04"), bakery.sale(3, "2026-12-05")])

    bakery.set_last_month("2026-10")
    expect overview_in_brief()[0] == "2026-10 closed: {gap_in_2026(2, 2)}"
    bakery.set_last_month("2026-11")
    expect overview_in_brief()[0] == "2026-11 blocked: {gap_in_2026(2, 2)}"
    bakery.set_last_month(none)
    expect overview_in_brief()[0] == "2026-11 ready"
  })
}

test "a series that begins after the last month has gaps, but isn't requested from 1" {
  with_server(() => {
    bakery = office.add_client("Bakery")
    _ = bakery.add_numbering(office.dated)
    bakery.set_last_month("2026-11")
    _ = bakery.sell_dated(["FV/2/11/2026", "FV/7/12/2026"])
    _ = bakery.sell_dated(["FV/5/12/2026"])
    (first, sixth) = ("Sales invoice FV/1/11/2026: missing", "Sales invoice FV/6/12/2026: missing")
    expect bakery.lines("2026-11") == [first, sixth]

    bakery.set_last_month("2026-12")
    expect bakery.lines("2026-11") == [first]
    expect bakery.lines("2026-12")
      == ["Sales invoices FV/1/12/2026 to FV/4/12/2026: missing", sixth]
  })
}

test "a withdrawal undoes no excuse because its series begins after the last month" {
  with_server(() => {
    bakery = office.add_client("Bakery")
    _ = bakery.add_numbering(office.dated)
    _ = bakery.sell_dated(["FV/3/12/2026", "FV/4/12/2026"])
    expect bakery.excuse("2026-12", office.gap(1, 2) + "/12/2026").status() == 201

    bakery.set_last_month("2026-11")
    expect bakery.withdraw(2).status() == 204
    bakery.set_last_month(none)
    expect bakery.lines("2026-12") == ["Sales invoices FV/1/12/2026 to FV/2/12/2026: excused"]
  })
}

// ## Correcting the first month

fn add_with_dated_numbers(first_month: Str) -> Business {
  bakery = office.add_client("Bakery", first_month)
  _ = bakery.add_numbering(office.dated)
  bakery
}

test "a partner corrects a mistyped first month, until a decision stands or a month has closed" {
  with_server(() => {
    bakery = add_with_dated_numbers("2062-10")
    _ = bakery.submit([bakery.invoice("FV/3/10/2026", "2026-10-10")])
    for caller in [bakery.bookkeeper, bakery.owner] {
      expect caller.patch(bakery.path, `{"first_month":"2026-10"}`).status() == 403
    }

    expect bakery.set_first_month("2026-10").status() == 204
    missing = office.gap(1, 2) + "/10/2026"
    expect bakery.line_ids("2026-10") == ["{missing} missing"]

    expect bakery.excuse("2026-10", missing).status() == 201
    expect bakery.set_first_month("2026-09").text_at("code") == "decided"
    expect bakery.close("2026-10").status() == 204
    expect bakery.set_first_month("2026-09").text_at("code") == "month_closed"
    expect bakery.set_first_month("2026-10").status() == 204
  })
}

fn term_of(business: Business) -> List<Text> {
  ["first_month", "last_month"].map(name => business.read("").text_at(name))
}

test "a first month can't be after the last, and either may be left out" {
  with_server(() => {
    bakery = office.add_from_october("Bakery")
    bakery.set_last_month("2026-11")
    for body in [
      `{"first_month":"2026-12"}`,
      `{"first_month":null}`,
      `{"first_month":null,"last_month":"2026-12"}`,
      `{"first_month":"1999-12"}`,
      `{"first_month":"2026-10","last_month":"2026-09"}`,
    ] {
      reply = partner().patch(bakery.path, body)
      expect reply.status() == 400 and reply.text_at("field") == "first_month"
    }

    expect bakery.set_first_month("2026-09").status() == 204
    expect term_of(bakery) == ["2026-09", "2026-11"]

    both = `{"first_month":"2026-12","last_month":"2026-12"}`
    expect partner().patch(bakery.path, both).status() == 204
    expect overview_in_brief() == ["2026-12 ready"]
  })
}

test "a refusal changes neither month, and an undone decision is no reason for one" {
  with_server(() => {
    bakery = office.add_with_supplier("Bakery", first_month: "2026-10")
    bakery.set_last_month("2026-11")
    _ = bakery.submit([bill("E/1", "2026-10-10")])
    expect bakery.reject("2026-10", "supplier-1", 1).status() == 204

    both = `{"first_month":"2026-09","last_month":"2026-12"}`
    expect partner().patch(bakery.path, both).text_at("code") == "decided"
    expect term_of(bakery) == ["2026-10", "2026-11"]
    expect bakery.undo(1).status() == 204 and partner().patch(bakery.path, both).status() == 204
    expect term_of(bakery) == ["2026-09", "2026-12"]
  })
}

test "an ended conflict's excuse keeps the first month as it is, until it's undone" {
  with_server(() => {
    bakery = office.add_client("Bakery", first_month: "2026-10")
    [first, dearer] = [100, 110].map(gross => Paper { ..bill("X/1", "2026-10-10"), gross })
      else panic("there are two")
    _ = bakery.submit([first, dearer])
    excuse = office.created(bakery.excuse("2026-10", "conflict-1"))
    expect bakery.amend(1, dearer).status() == 201 and bakery.lines("2026-10").is_empty()

    refusal = bakery.set_first_month("2026-09")
    expect refusal.status() == 409 and refusal.text_at("code") == "decided"
    same_first = `{"first_month":"2026-10","last_month":"2026-12"}`
    expect partner().patch(bakery.path, same_first).status() == 204

    expect bakery.undo(excuse).status() == 204 and bakery.set_first_month("2026-09").status() == 204
    expect overview_in_brief()
      == ["2026-09 ready", "2026-10 ready", "2026-11 ready", "2026-12 ready"]
  })
}

test "a new first month changes which numbers are requested, but not which need confirming" {
  with_server(() => {
    bakery = add_with_dated_numbers("2026-11")
    _ = bakery.sell_dated(["FV/3/10/2026", "FV/3/11/2026"])
    _ = bakery.sell_dated(["FV/2/10/2026", "FV/2/11/2026"])
    awaited = "Sales invoice FV/2/11/2026: proposed [4]"

    expect bakery.set_first_month("2026-10").status() == 204
    expect bakery.lines("2026-10") == ["Sales invoice FV/1/10/2026: missing"]
    expect bakery.lines("2026-11") == ["Sales invoice FV/1/11/2026: missing", awaited]

    expect bakery.set_first_month("2026-12").status() == 204
    expect bakery.read("/months/2026-11").status() == 404 and bakery.lines("2026-12") == [awaited]
  })
}

test "of a first month and the closing or the excuse that it would leave out, one wins a race" {
  (is_closing, changer) = (each(true, false), each(0..2))
  with_server(() => {
    bakery = office.add_from_october("Bakery")
    if not is_closing { _ = bakery.add_supplier("Power", first_month: "2026-10") }
    var answers = simulate(only: [], () => tasks.map_index(2, i => {
      if i == changer { return bakery.set_first_month("2026-11").status() }
      if is_closing { return bakery.close("2026-10").status() }
      bakery.excuse("2026-10", "supplier-1").status()
    }))

    change = answers.remove(changer)
    expect (change, answers[0]) == (204, 404)
      or (change, answers[0]) == (409, if is_closing { 204 } else { 201 })
  })
}
