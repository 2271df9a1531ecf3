import keys
import tasks
import server/scenarios
import ./office { Business, Paper, bill, partner, with_server }

with scenarios
with keys.Keys, KeyChecks = office.secrets()

fn amendments(business: Business) -> List<Amendment> {
  json.decode<List<Amendment>>(business.read("/amendments").json_at("items"))
}

fn late_for(business: Business) -> List<Text> {
  amendments(business).map(amendment => "{amendment.late_for}")
}

test "a bill's months can change until it's confirmed, and then only grow" {
  with_server(() => {
    bakery = office.add_from_october("Bakery")
    _ = bakery.add_supplier("Power", first_month: "2026-10")
    power = bill("E/1", "2026-11-03")
    _ = bakery.submit([power])
    expect bakery.line_ids("2026-10") == ["supplier-1 missing"]
    expect bakery.line_ids("2026-11") == ["supplier-1 proposed"]

    october = power.covering("2026-10", "2026-10")
    expect office.created(bakery.amend(1, october)) == 1
    expect bakery.line_ids("2026-10") == ["supplier-1 proposed"]
    expect bakery.line_ids("2026-11") == ["supplier-1 missing"]

    _ = bakery.confirm("2026-10", "supplier-1", 1)
    expect bakery.close("2026-10").status() == 204
    for refused in [
      power.covering("2026-11", "2026-11"),
      power.covering("2026-09", "2026-09"),
      Paper { ..october, issued_on: "2026-11-04" },
      october.as_advance(),
    ] {
      reply = bakery.amend(1, refused)
      expect reply.status() == 409 and reply.text_at("code") == "decided"
    }

    both = power.covering("2026-10", "2026-11")
    expect bakery.amend(1, both).status() == 201
    expect bakery.amend(1, Paper { ..both, gross: 7, currency: "EUR" }).status() == 201
    for month in ["2026-10", "2026-11"] { expect bakery.line_ids(month) == ["supplier-1 matched"] }
    expect late_for(bakery) == ["[]", "[2026-10]", "[2026-10]"]
  })
}

test "an excuse outlasts a new amount or date, and each version is on record" {
  with_server(() => {
    bakery = office.add_from_october("Bakery")
    _ = bakery.submit([bakery.sale(1), bakery.sale(3)])
    _ = bakery.excuse("2026-10", office.gap_in_2026(2, 2))
    expect bakery.close("2026-10").status() == 204

    excused: List<Text> = ["Sales invoice FV/2/2026: excused"]
    cheaper = Paper { ..bakery.sale(3), gross: 7 }
    expect bakery.amend(2, cheaper).status() == 201 and bakery.lines("2026-10") == excused
    expect bakery.amend(2, Paper { ..cheaper, issued_on: "2026-11-02" }).status() == 201
    expect bakery.lines("2026-10") == excused and bakery.lines("2026-11") == excused

    [first, second] = amendments(bakery) else panic("there are two")
    expect second.before == first.after and late_for(bakery) == ["[2026-10]", "[2026-10]"]
    expect (first.document_id, first.reason, first.amended_by) == (2, "Mistyped", 3)

    page = bakery.read("/amendments?limit=1")
    expect page.json_at("items.0.before")
      == `{"seller_tax_id":"DEBAKERY","number":"FV/3/2026","kind":"invoice","settles":[],`
        + `"issued_on":"2026-10-10","covers_from":"2026-10","covers_to":"2026-10",`
        + `"gross":100.00,"currency":"PLN"}`
    expect bakery.read("/amendments?after={page.text_at("next")}").int_at("items.0.id") == 2
  })
}

test "an advance that's moved into a closed month opens its line there" {
  with_server(() => {
    bakery = office.add_from_october("Bakery")
    _ = bakery.submit([bill("Z/1", "2026-11-05").as_advance()])
    expect bakery.close("2026-10").status() == 204

    moved = bill("Z/1", "2026-10-28").as_advance()
    expect bakery.amend(1, moved).status() == 201
    expect bakery.line_ids("2026-10") == ["advance-1 missing"]
    expect office.first_in_overview() == "2026-10 closed 1"
    expect late_for(bakery) == ["[2026-10]"]
    expect bakery.read("/documents").int_at("items.0.late_for.size") == 0

    _ = bakery.excuse("2026-10", "advance-1")
    expect bakery.amend(1, Paper { ..moved, kind: "invoice" }).text_at("code") == "decided"
    expect bakery.amend(1, Paper { ..moved, gross: 120 }).status() == 201
  })
}

test "only a bookkeeper amends, with a valid document that says something new" {
  with_server(() => {
    (bakery, garage) = (office.add_from_october("Bakery"), office.add_from_october("Garage"))
    (sale, cheaper) = (bakery.sale(1), Paper { ..bakery.sale(1), gross: 7 })
    _ = bakery.submit([sale])
    for caller in [bakery.owner, partner()] {
      expect Business { ..bakery, bookkeeper: caller }.amend(1, cheaper).status() == 403
    }

    for (bad, field) in [
      (Paper { ..sale, issued_on: "2099-01-01" }, "document.issued_on"),
      (Paper { ..sale, number: "fv-001-2026" }, "document"),
      (sale, "document"),
    ] {
      reply = bakery.amend(1, bad)
      expect reply.status() == 400 and reply.text_at("field") == field
    }

    expect bakery.amend(1, cheaper, reason: " ").text_at("field") == "reason"
    expect garage.amend(1, cheaper).status() == 404
    expect amendments(bakery).is_empty()
    expect garage.owner.get("{bakery.path}/amendments").status() == 404

    // Its record outlasts the document.
    expect bakery.amend(1, Paper { ..cheaper, number: "fv-001-2026" }).status() == 201
    expect bakery.read("/documents").text_at("items.0.number") == "fv-001-2026"
    expect bakery.withdraw(1).status() == 204 and bakery.amend(1, sale).status() == 404
    expect amendments(bakery).size == 1 and amendments(garage).is_empty()
  })
}

test "amendments that race each begin where another ended" {
  with_server(() => {
    bakery = office.add_from_october("Bakery")
    _ = bakery.submit([bakery.sale(1)])
    statuses = simulate(only: [], () => tasks.map_index(3, gross => {
      bakery.amend(1, Paper { ..bakery.sale(1), gross }).status()
    }))

    expect statuses == [201, 201, 201]
    made = amendments(bakery)
    expect made[1].before == made[0].after and made[2].before == made[1].after
  })
}

test "an amendment that races a closing either blocks it or is late" {
  with_server(() => {
    bakery = office.add_from_october("Bakery")
    _ = bakery.submit([bill("Z/1", "2026-11-05").as_advance()])
    statuses = simulate(only: [], () => tasks.map_index(2, i => {
      if i == 0 { return bakery.close("2026-10").status() }
      bakery.amend(1, bill("Z/1", "2026-10-28").as_advance()).status()
    }))

    expect (statuses == [409, 201] and late_for(bakery) == ["[]"])
      or (statuses == [204, 201] and late_for(bakery) == ["[2026-10]"])
  })
}
