import keys
import server/scenarios
import ./office { Business, Paper, bill, partner, with_server }

with scenarios
with keys.Keys, KeyChecks = office.secrets()

test "a withdrawn document counts for nothing, and can be submitted again" {
  with_server(() => {
    bakery = office.add_with_supplier("Bakery")
    power = bill("1", "2027-01-05")
    _ = bakery.submit([power])
    expect Business { ..bakery, bookkeeper: bakery.owner }.withdraw(1).status() == 403
    expect bakery.withdraw(1).status() == 204 and bakery.withdraw(1).status() == 404
    expect bakery.lines("2027-01") == ["Bill from Power: missing"]

    expect bakery.submit([Paper { ..power, gross: 321 }]).text_at("results.0.outcome") == "added"
    expect bakery.read("/documents").int_at("items.size") == 1
    withdrawn = bakery.read("/documents?withdrawn=true")
    expect withdrawn.int_at("items.size") == 1
    expect withdrawn.text_at("items.0.withdrawal_reason") == "Mistyped"
  })
}

test "a document stays if a decision or a reported month rests on it" {
  with_server(() => {
    bakery = office.add_client("Bakery")
    _ = bakery.submit([bill("1", "2026-11-05"), bill("Z/1", "2027-01-05").as_advance()])
    _ = bakery.close("2026-11")
    _ = bakery.submit([
      bill("K/1", "2027-01-06").settling(["Z/1"]),
      bill("4", "2026-11-06"),
      bill("5", "2026-11-07"),
    ])
    _ = bakery.confirm("2027-01", "advance-2", 3)
    _ = partner().post("{bakery.path}/documents/4/review", `{"note":"Correction filed"}`)

    expect [1, 2, 3, 4].map(id => bakery.withdraw(id).text_at("code"))
      == ["month_closed", "decided", "decided", "month_closed"]
    expect bakery.withdraw(5).status() == 204
    expect partner().get("/late-documents").int_at("items.size") == 0
  })
}

test "withdrawing an invoice from the middle opens a gap" {
  with_server(() => {
    bakery = office.add_seller("Bakery")
    bakery.sell([(1, "2027-01-04"), (2, "2027-01-05"), (3, "2027-01-06")])
    expect bakery.withdraw(2).status() == 204
    expect bakery.lines("2027-01") == ["Sales invoice FV/2: missing"]
  })
}

test "the excuse for a mistyped number's gap doesn't hide later gaps" {
  with_server(() => {
    bakery = office.add_seller("Bakery")
    bakery.sell([(87, "2027-01-04"), (89, "2027-01-05"), (9000, "2027-02-01")])
    for line in [office.gap(88, 88), office.gap(90, 8999)] { _ = bakery.excuse("2027-01", line) }
    expect bakery.close("2027-01").status() == 204

    expect bakery.withdraw(3).status() == 204
    bakery.sell([(90, "2027-02-01"), (92, "2027-02-02")])
    expect bakery.lines("2027-01") == ["Sales invoice FV/88: excused"]
    expect bakery.lines("2027-02") == ["Sales invoice FV/91: missing"]
  })
}

test "the excuse for a series' first numbers stays until its last invoice is withdrawn" {
  with_server(() => {
    bakery = office.add_client("Bakery", first_month: "2026-07")
    _ = bakery.add_numbering(office.dated, restarts: "monthly")
    _ = bakery.sell_dated(["FV/4/11/2026", "FV/5/11/2026"])
    expect bakery.excuse("2026-11", `numbers-1-3-FV/{n}/11/2026`).status() == 201

    expect bakery.withdraw(1).status() == 204
    expect bakery.line_ids("2026-11")
      == [`numbers-1-3-FV/{n}/11/2026 excused`, `numbers-4-4-FV/{n}/11/2026 missing`]

    expect bakery.withdraw(2).status() == 204
    expect bakery.lines("2026-11").is_empty()
    expect partner().get("{bakery.path}/decisions").text_at("items.0.undone_at") != ""
  })
}

test "correcting a series' last invoice requests the gap below it again, even in a closed month" {
  with_server(() => {
    bakery = office.add_seller("Bakery")
    bakery.sell([(87, "2027-01-04"), (89, "2027-02-01")])
    _ = bakery.excuse("2027-01", office.gap(88, 88))
    expect bakery.close("2027-01").status() == 204 and bakery.withdraw(2).status() == 204

    bakery.sell([(89, "2027-02-02")])
    expect bakery.lines("2027-01") == ["Sales invoice FV/88: missing"]
    expect bakery.excuse("2027-01", office.gap(88, 88)).status() == 201
  })
}

test "a wrong pattern can be removed once its invoices are withdrawn" {
  with_server(() => {
    bakery = office.add_seller("Bakery")
    bakery.sell([(1, "2027-01-04")])
    expect bakery.withdraw(1).status() == 204
    expect bakery.bookkeeper.delete("{bakery.path}/numberings/1").status() == 204
  })
}
