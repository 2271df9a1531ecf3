import keys
import server/scenarios
import ./office { Business, Paper, bill, dated, with_server }

with scenarios
with keys.Keys, KeyChecks = office.secrets()

test "a gap is requested until each of its numbers is confirmed or explained" {
  with_server(() => {
    bakery = office.add_seller("Bakery")
    bakery.sell([(14, "2027-01-20"), (9, "2027-01-04"), (10, "2027-01-05")])
    expect bakery.lines("2027-01") == ["Sales invoices FV/11 to FV/13: missing"]

    bakery.sell([(11, "2027-01-06"), (15, "2027-01-21")])
    expect bakery.excuse_part("2027-01", office.gap(12, 13), 11, 12).status() == 400
    expect bakery.excuse_part("2027-01", office.gap(12, 13), 13, 13).status() == 201
    expect bakery.lines("2027-01") == [
      "Sales invoice FV/11: proposed [4]",
      "Sales invoice FV/12: missing",
      "Sales invoice FV/13: excused",
    ]

    expect bakery.confirm("2027-01", office.gap(11, 11), 4).status() == 204
    expect bakery.excuse("2027-01", office.gap(12, 13)).text_at("code") == "not_open"
    expect bakery.excuse("2027-01", office.gap(12, 12)).status() == 201
    expect bakery.list("2027-01").lines.map(line => line.status) == [:matched, :excused, :excused]
  })
}

test "a gap between two months is on both lists, and one excuse settles both" {
  with_server(() => {
    bakery = office.add_seller("Bakery")
    bakery.sell([(1, "2026-12-30"), (3, "2027-01-02")])
    expect bakery.lines("2026-11").is_empty() and bakery.lines("2027-02").is_empty()
    expect bakery.lines("2026-12") == ["Sales invoice FV/2: missing"]
    expect bakery.excuse("2026-12", office.gap(2, 2)).status() == 201
    expect bakery.lines("2027-01") == ["Sales invoice FV/2: excused"]
  })
}

test "a gap is found whatever the dates, and however wide it is" {
  with_server(() => {
    bakery = office.add_seller("Bakery")
    bakery.sell([(1, "2026-03-01"), (3, "2026-04-01")])
    bakery.sell([(4, "2027-02-01"), (999_999_999_999_999, "2027-01-01")])
    expect bakery.lines("2026-11") == ["Sales invoice FV/2: missing"]
    for month in ["2027-01", "2027-02"] {
      expect bakery.lines(month) == ["Sales invoices FV/5 to FV/999999999999998: missing"]
    }
  })
}

test "numbering that starts again each month has no gap between the months" {
  with_server(() => {
    bakery = office.add_client("Bakery")
    _ = bakery.add_numbering(`{n}/{MM}/{YY}`)
    _ = bakery.submit([
      bakery.invoice("7/12/26", "2026-12-30"),
      bakery.invoice("1/1/27", "2027-01-02"),
      bakery.invoice("3/01/27", "2027-01-03"),
    ])
    expect bakery.lines("2026-12") == ["Sales invoices 1/12/26 to 6/12/26: missing"]
    expect bakery.lines("2027-01") == ["Sales invoice 2/01/27: missing"]
  })
}

test "a monthly count is requested from 1" {
  with_server(() => {
    bakery = office.add_client("Bakery", first_month: "2026-07")
    id = bakery.add_numbering(dated, restarts: "monthly")
    _ = bakery.sell_dated(["FV/4/11/2026", "FV/5/11/2026"])
    expect bakery.line_ids("2026-11") == [`numbers-1-3-FV/{n}/11/2026 missing`]
    expect bakery.close("2026-11").status() == 409
    expect bakery.lines("2026-10").is_empty()

    _ = bakery.sell_dated(["FV/2/11/2026"])
    expect statuses(bakery, "2026-11") == [:missing, :proposed, :missing]

    _ = bakery.sell_dated(["FV/1/12/2026", "FV/2/12/2026"])
    expect bakery.lines("2026-12").is_empty()
    refusal = bakery.set_restarts(id, "yearly")
    expect refusal.status() == 409 and refusal.text_at("code") == "count_shared"
  })
}

test "a yearly count is requested from 1, and from January, if the office had the books by then" {
  with_server(() => {
    bakery = office.add_client("Bakery", first_month: "2025-11")
    _ = bakery.add_numbering(`FV/{n}/{YYYY}`)
    _ = bakery.submit([
      bakery.invoice("FV/40/2025", "2025-12-20"),
      bakery.invoice("FV/3/2026", "2026-02-10"),
    ])
    for month in ["2026-01", "2026-02"] {
      expect bakery.line_ids(month) == [`numbers-1-2-FV/{n}/2026 missing`]
    }

    for month in ["2025-11", "2025-12", "2026-03"] { expect bakery.lines(month).is_empty() }
  })
}

test "two patterns that fit one number can split a series" {
  with_server(() => {
    bakery = office.add_client("Bakery")
    for pattern in [`FV/{MM}/{n}`, `FV/{n}/{YYYY}`] { _ = bakery.add_numbering(pattern) }
    sales = [10, 14].map(position => bakery.invoice("FV/{position}/2027", "2027-01-05"))
    expect bakery.submit(sales).status() == 200

    // FV/10/2027 went to the older pattern, so the other series lacks a 10.
    expect bakery.lines("2027-01") == ["Sales invoices FV/1/2027 to FV/13/2027: missing"]
  })
}

fn statuses(business: Business, month: Str) -> List<Status> {
  business.list(month).lines.map(line => line.status)
}

test "an advance is requested each month until its seller's final invoice is confirmed" {
  with_server(() => {
    bakery = office.add_client("Bakery")
    _ = bakery.submit([
      bill("Z/1", "2026-12-10").as_advance(),
      bill("Z/2", "2027-01-10").as_advance(),
    ])
    expect bakery.lines("2026-11").is_empty()
    expect bakery.lines("2026-12") == ["Final invoice for advance Z/1 from PL5260250995: missing"]

    final = bill("K/1", "2027-02-01").settling(["z-01", "Z/2"])
    _ = bakery.submit([Paper { ..final, seller_tax_id: "DE123" }])
    expect statuses(bakery, "2027-03") == [:missing, :missing]

    _ = bakery.submit([final])
    expect bakery.confirm("2026-12", "advance-1", 4).status() == 204
    expect statuses(bakery, "2026-12") == [:matched]
    expect statuses(bakery, "2027-02") == [:matched, :proposed]
    expect statuses(bakery, "2027-03") == [:proposed]
  })
}

test "an advance is excused for one month, or for good" {
  with_server(() => {
    bakery = office.add_client("Bakery")
    _ = bakery.submit([bill("Z/1", "2025-06-10").as_advance()])
    expect bakery.excuse("2026-12", "advance-1").status() == 201
    expect ["2026-11", "2026-12", "2027-01"].flat_map(month => statuses(bakery, month))
      == [:missing, :excused, :missing]

    expect bakery.excuse_for_good("2027-01", "advance-1").status() == 201
    expect statuses(bakery, "2026-11") == [:excused] and statuses(bakery, "2027-01") == [:excused]
    expect bakery.lines("2027-02").is_empty()
  })
}

test "a client's own final invoice may fill a gap too, and each match is confirmed" {
  with_server(() => {
    bakery = office.add_seller("Bakery")
    _ = bakery.submit([
      bakery.invoice("FV/1", "2027-01-04").as_advance(),
      bakery.invoice("FV/3", "2027-01-20"),
    ])
    _ = bakery.submit([bakery.invoice("FV/2", "2027-01-10").settling(["FV/1"])])
    expect bakery.confirm("2027-01", office.gap(2, 2), 3).status() == 204
    expect statuses(bakery, "2027-01") == [:matched, :proposed]
    expect bakery.confirm("2027-01", "advance-1", 3).status() == 204
    expect statuses(bakery, "2027-01") == [:matched, :matched]
  })
}
