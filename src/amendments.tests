import keys
import tasks
import server/scenarios
import ./office { Business, Paper, bill, partner, with_server }

with scenarios
with keys.Keys, KeyChecks = office.secrets()

fn amendments(business: Business) -> List<Amendment> {
  json.decode<List<Amendment>>(business.read("/amendments").json_at("items"))
}

fn late_for(business: Business) -> List<Text> {
  amendments(business).map(amendment => "{amendment.late_for}")
}

test "a bill moves freely until it's confirmed, and can gain months even after one has closed" {
  with_server(() => {
    bakery = office.add_with_supplier("Bakery", first_month: "2026-10")
    power = bill("E/1", "2026-11-03")
    _ = bakery.submit([power])
    expect bakery.line_ids("2026-10") == ["supplier-1 missing"]
    expect bakery.line_ids("2026-11") == ["supplier-1 proposed"]

    october = power.covering("2026-10", "2026-10")
    expect office.created(bakery.amend(1, october)) == 1
    expect bakery.line_ids("2026-10") == ["supplier-1 proposed"]
    expect bakery.line_ids("2026-11") == ["supplier-1 missing"]

    _ = bakery.confirm("2026-10", "supplier-1", 1)
    expect bakery.close("2026-10").status() == 204
    for refused in [
      power.covering("2026-11", "2026-11"),
      power.covering("2026-09", "2026-09"),
      Paper { ..october, number: "E/2" },
      Paper { ..october, seller_tax_id: "DE123" },
      Paper { ..october, issued_on: "2026-11-04" },
      october.as_advance(),
    ] {
      reply = bakery.amend(1, refused)
      expect reply.status() == 409 and reply.text_at("code") == "decided"
    }

    both = power.covering("2026-10", "2026-11")
    expect bakery.amend(1, both).status() == 201
    expect bakery.amend(1, Paper { ..both, gross: 7, currency: "EUR" }).status() == 201
    for month in ["2026-10", "2026-11"] { expect bakery.line_ids(month) == ["supplier-1 matched"] }
    expect late_for(bakery) == ["[]", "[2026-10]", "[2026-10]"]
  })
}

// Submits the client's first document, and confirms it as its supplier's bill in that month.
fn Business.confirm_as_bill(self, paper: Paper, month: Str) {
  expect @send([paper]) == ["added 1"] and @confirm(month, "supplier-1", 1).status() == 204
}

fn covering(first: Str, last: Str) -> Paper { bill("E/1", "2026-10-10").covering(first, last) }

fn first_statuses(business: Business) -> List<Text> {
  ["2026-10", "2026-11", "2026-12"].map(month => business.list(month).lines[0].status.name)
}

test "a confirmed bill that's a year too long is put right, and the next bills are requested" {
  with_server(() => {
    bakery = office.add_with_supplier("Bakery", first_month: "2026-10")
    bakery.confirm_as_bill(covering("2026-10", "2027-10"), "2026-10")
    expect bakery.close("2026-10").status() == 204
    _ = bakery.submit([bill("E/2", "2026-11-10")])

    expect bakery.amend(1, covering("2026-10", "2026-10")).status() == 201
    expect late_for(bakery) == ["[2026-10]"] and bakery.list("2026-10").state == :closed
    expect first_statuses(bakery) == ["matched", "proposed", "missing"]
    expect bakery.lines("2026-11") == ["Bill from Power: proposed [2]"]
    expect partner().get("/overview").int_at("items.0.late_amendments") == 1
  })
}

test "a confirmed bill keeps its closed months, though not the one that it was confirmed in" {
  with_server(() => {
    bakery = office.add_with_supplier("Bakery", first_month: "2026-10")
    bakery.confirm_as_bill(covering("2026-10", "2027-10"), "2026-12")
    for month in ["2026-10", "2026-11"] { expect bakery.close(month).status() == 204 }

    expect bakery.amend(1, covering("2026-10", "2026-10")).text_at("code") == "decided"
    expect bakery.amend(1, covering("2026-10", "2026-11")).status() == 201
    expect first_statuses(bakery) == ["matched", "matched", "missing"]
  })
}

test "a confirmed bill keeps at least one of its months, and all else but its amount" {
  with_server(() => {
    bakery = office.add_with_supplier("Bakery", first_month: "2026-10")
    bakery.confirm_as_bill(covering("2026-10", "2026-11"), "2026-10")
    november = covering("2026-11", "2026-11")
    for refused in [
      covering("2026-12", "2026-12"),
      Paper { ..november, number: "E/2" },
      Paper { ..november, issued_on: "2026-10-11" },
      november.as_advance(),
    ] {
      expect bakery.amend(1, refused).text_at("code") == "decided"
    }

    expect bakery.amend(1, november).status() == 201
    expect first_statuses(bakery) == ["missing", "matched", "missing"]
  })
}

test "no other decided document loses a month, unless it's a confirmed bill too" {
  with_server(() => {
    bakery = office.add_from_october("Bakery")
    _ = bakery.submit([bakery.sale(1), bakery.sale(3)])
    papers = [
      bakery.sale(2),
      bill("Z/1", "2026-10-10").as_advance(),
      bill("K/1", "2026-10-10").settling(["Z/1"]),
    ]
    _ = bakery.submit(papers.map(paper => paper.covering("2026-10", "2026-11")))
    expect bakery.confirm("2026-10", office.gap_in_2026(2, 2), 3).status() == 204
    expect bakery.confirm("2026-10", "advance-4", 5).status() == 204
    for at, paper in papers {
      expect bakery.amend(3 + at, paper).text_at("code") == "decided"
    }

    _ = bakery.add_supplier("Power", first_month: "2026-10")
    expect bakery.confirm("2026-10", "supplier-1", 5).status() == 204
    expect bakery.amend(5, papers[2]).status() == 201
    expect bakery.line_ids("2026-10")[2] == "advance-4 matched"
  })
}

test "an excused advance can lose a month once it's confirmed as a bill" {
  with_server(() => {
    bakery = office.add_with_supplier("Bakery", first_month: "2026-10")
    advance = bill("Z/1", "2026-10-10").as_advance()
    _ = bakery.submit([advance.covering("2026-10", "2026-11")])
    expect bakery.excuse("2026-10", "advance-1").status() == 201

    october = advance.covering("2026-10", "2026-10")
    refusal = bakery.amend(1, october)
    expect refusal.status() == 409 and refusal.text_at("code") == "decided"

    expect bakery.confirm("2026-10", "supplier-1", 1).status() == 204
    expect bakery.amend(1, october).status() == 201
    expect bakery.line_ids("2026-10") == ["supplier-1 matched", "advance-1 excused"]
    expect bakery.line_ids("2026-11") == ["supplier-1 missing", "advance-1 missing"]
  })
}

test "a confirmed bill keeps a closed month in which no bill is due" {
  with_server(() => {
    bakery = office.add_client("Bakery", first_month: "2026-10")
    quarterly = `{"name":"Power","tax_id":"5260250995","first_month":"2026-10","every_months":3}`
    _ = office.created(bakery.bookkeeper.post("{bakery.path}/suppliers", quarterly))
    bakery.confirm_as_bill(covering("2026-10", "2026-12"), "2026-10")
    expect bakery.lines("2026-11").is_empty() and bakery.close("2026-11").status() == 204

    refusal = bakery.amend(1, covering("2026-10", "2026-10"))
    expect refusal.status() == 409 and refusal.text_at("code") == "decided"
    expect bakery.amend(1, covering("2026-10", "2026-11")).status() == 201
    expect late_for(bakery) == ["[2026-11]"]
  })
}

test "a month that races the shortening of its bill either keeps the bill or stays open" {
  with_server(() => {
    bakery = office.add_with_supplier("Bakery", first_month: "2026-10")
    bakery.confirm_as_bill(covering("2026-10", "2026-11"), "2026-10")
    statuses = simulate(only: [], () => tasks.map_index(2, i => {
      if i == 0 { return bakery.close("2026-11").status() }
      bakery.amend(1, covering("2026-10", "2026-10")).status()
    }))

    expect statuses == [204, 409] or statuses == [409, 201]
  })
}

// FV/90/2026 was typed for FV/9/2026, and October closed on an excuse for the gap below it.
fn add_with_false_gap() -> Business {
  bakery = office.add_from_october("Bakery")
  _ = bakery.submit([bakery.sale(8), bakery.sale(90)])
  expect bakery.excuse("2026-10", office.gap_in_2026(9, 89)).status() == 201
  expect bakery.close("2026-10").status() == 204
  bakery
}

test "a new number takes away a false gap and its excuse, even in a closed month" {
  with_server(() => {
    bakery = add_with_false_gap()
    expect bakery.amend(2, bakery.sale(9)).status() == 201
    expect bakery.lines("2026-10").is_empty()
    excuse = partner().get("{bakery.path}/decisions")
    expect excuse.text_at("items.0.undone_at") != "" and not excuse.contains("ended_by_document_id")

    expect bakery.send([bakery.sale(90)]) == ["duplicate 2"] and bakery.lines("2026-10").is_empty()
    expect bakery.send([bakery.sale(90, "2026-12-05")]) == ["added 3"]
    for month in ["2026-10", "2026-11", "2026-12"] {
      expect bakery.line_ids(month) == ["{office.gap_in_2026(10, 89)} missing"]
    }
  })
}

test "a new number can't be another's, and needs confirming if it fills a gap" {
  with_server(() => {
    bakery = add_with_false_gap()
    _ = bakery.submit([10, 13].map(position => bakery.sale(position, "2026-11-12")))
    taken = bakery.amend(2, bakery.sale(10))
    expect taken.status() == 409 and taken.text_at("code") == "taken"

    expect bakery.amend(2, bakery.sale(9)).status() == 201
    lines: List<Text> = [
      "Sales invoice FV/9/2026: proposed [2]",
      "Sales invoice FV/10/2026: proposed [3]",
      "Sales invoices FV/11/2026 to FV/12/2026: missing",
      "Sales invoice FV/13/2026: proposed [4]",
    ]
    expect bakery.lines("2026-10") == lines[..2] and bakery.lines("2026-11") == lines
  })
}

test "a document that becomes a sale ends the excuse that has its number, and can leave again" {
  with_server(() => {
    bakery = add_with_false_gap()
    purchase = bill("FV/20/2026", "2026-10-10")
    _ = bakery.submit([purchase])
    expect bakery.amend(3, bakery.sale(20)).status() == 201
    expect bakery.list("2026-10").lines.map(line => line.status) == [:missing, :proposed, :missing]
    expect partner().get("{bakery.path}/decisions").int_at("items.0.ended_by_document_id") == 3

    expect bakery.amend(3, purchase).status() == 201
    expect bakery.line_ids("2026-10") == ["{office.gap_in_2026(9, 89)} missing"]
  })
}

test "a new number may keep its own count, but not take another's" {
  with_server(() => {
    bakery = office.add_client("Bakery")
    _ = bakery.add_numbering(office.dated, restarts: "yearly")
    _ = bakery.sell_dated(["FV/15/11/2026", "FV/16/11/2026"])
    expect bakery.amend(1, bakery.invoice("FV/16/12/2026", "2026-12-15")).text_at("code") == "taken"
    expect bakery.amend(1, bakery.invoice("FV/15/12/2026", "2026-12-15")).status() == 201
  })
}

test "an earlier version is a duplicate, whatever else has its number, while its document is live" {
  with_server(() => {
    bakery = office.add_client("Bakery")
    (slip, real) = (bill("E/90", "2027-01-05"), bill("E/90", "2027-02-05"))
    _ = bakery.submit([slip])
    _ = bakery.amend(1, bill("E/9", "2027-01-05"))

    retyped = Paper { ..slip, number: "e-090", seller_tax_id: "PL 526-025-09-95" }
    expect bakery.send([slip, real, retyped]) == ["duplicate 1", "added 2", "duplicate 1"]
    expect bakery.send([Paper { ..slip, seller_tax_id: "DE123" }]) == ["added 3"]
    expect office.add_client("Garage").send([slip]) == ["added 4"]
    expect bakery.withdraw(1).status() == 204 and bakery.withdraw(2).status() == 204
    expect bakery.send([slip]) == ["added 5"]
  })
}

test "of the documents that a submission equals, a present version wins, and then the oldest" {
  with_server(() => {
    bakery = office.add_client("Bakery")
    [first, second, shared] =
      ["1", "2", "3"].map(number => bill(number, "2027-01-05")) else panic("there are three")
    _ = bakery.submit([first, second])
    for version in [shared, second] { expect bakery.amend(2, version).status() == 201 }
    for version in [shared, first] { expect bakery.amend(1, version).status() == 201 }
    expect bakery.send([shared]) == ["duplicate 1"]

    expect bakery.amend(2, shared).status() == 201
    expect bakery.send([shared]) == ["duplicate 2"]
  })
}

test "an earlier version doesn't refuse its batch for its count, or for a numbering that's gone" {
  with_server(() => {
    bakery = office.add_seller("Bakery")
    _ = bakery.add_numbering(office.dated, restarts: "yearly")
    versions = ["FV/15", "FV/15/11/2026", "FV/15/12/2026"].map(
      number => bakery.invoice(number, "2026-12-15")
    )
    _ = bakery.submit(versions[..1])
    for version in versions[1..] { expect bakery.amend(1, version).status() == 201 }
    expect bakery.bookkeeper.delete("{bakery.path}/numberings/1").status() == 204

    expect bakery.send(versions) == ["duplicate 1", "duplicate 1", "duplicate 1"]
    expect bakery.submit([Paper { ..versions[0], gross: 7 }]).status() == 400
  })
}

test "two amendments and a batch that race for one number leave it with one document" {
  with_server(() => {
    bakery = office.add_from_october("Bakery")
    _ = bakery.submit([bakery.sale(1), bakery.sale(2)])
    has_won = simulate(only: [], () => tasks.map_index(3, id => {
      if id == 0 {
        return bakery.submit([bakery.sale(3)]).text_at("results.0.outcome") == "added"
      }

      reply = bakery.amend(id, bakery.sale(3))
      expect reply.status() == 201 or reply.text_at("code") == "taken"
      reply.status() == 201
    }))

    expect has_won.count(each => each) == 1
    expect bakery.read("/documents").int_at("items.size") == if has_won[0] { 3 } else { 2 }
  })
}

test "an excuse outlasts a new amount or date, and each version is on record" {
  with_server(() => {
    bakery = office.add_from_october("Bakery")
    _ = bakery.submit([bakery.sale(1), bakery.sale(3)])
    _ = bakery.excuse("2026-10", office.gap_in_2026(2, 2))
    expect bakery.close("2026-10").status() == 204

    excused: List<Text> = ["Sales invoice FV/2/2026: excused"]
    cheaper = Paper { ..bakery.sale(3), gross: 7 }
    expect bakery.amend(2, cheaper).status() == 201 and bakery.lines("2026-10") == excused
    expect bakery.amend(2, Paper { ..cheaper, issued_on: "2026-11-02" }).status() == 201
    expect bakery.lines("2026-10") == excused and bakery.lines("2026-11") == excused
    expect bakery.withdraw(2).text_at("code") == "month_closed"

    [first, second] = amendments(bakery) else panic("there are two")
    expect second.before == first.after and late_for(bakery) == ["[2026-10]", "[2026-10]"]
    expect (first.document_id, first.reason, first.amended_by) == (2, "Mistyped", 3)

    page = bakery.read("/amendments?limit=1")
    expect page.json_at("items.0.before")
      == `{"seller_tax_id":"DEBAKERY","number":"FV/3/2026","kind":"invoice","settles":[],`
        + `"issued_on":"2026-10-10","covers_from":"2026-10","covers_to":"2026-10",`
        + `"gross":100.00,"currency":"PLN"}`
    expect bakery.read("/amendments?after={page.text_at("next")}").int_at("items.0.id") == 2
  })
}

test "an advance that's moved into a closed month opens its line there" {
  with_server(() => {
    bakery = office.add_from_october("Bakery")
    _ = bakery.submit([bill("Z/1", "2026-11-05").as_advance()])
    expect bakery.close("2026-10").status() == 204

    moved = bill("Z/1", "2026-10-28").as_advance()
    expect bakery.amend(1, moved).status() == 201
    expect bakery.line_ids("2026-10") == ["advance-1 missing"]
    expect office.overview_in_brief()[0] == "2026-10 closed: advance-1"
    expect late_for(bakery) == ["[2026-10]"]
    expect bakery.read("/documents").int_at("items.0.late_for.size") == 0

    _ = bakery.excuse("2026-10", "advance-1")
    expect bakery.amend(1, Paper { ..moved, kind: "invoice" }).text_at("code") == "decided"
    expect bakery.amend(1, Paper { ..moved, gross: 120 }).status() == 201
  })
}

test "only a bookkeeper amends, with a valid document that says something new" {
  with_server(() => {
    (bakery, garage) = (office.add_from_october("Bakery"), office.add_from_october("Garage"))
    (sale, cheaper) = (bakery.sale(1), Paper { ..bakery.sale(1), gross: 7 })
    _ = bakery.submit([sale])
    for caller in [bakery.owner, partner()] {
      expect Business { ..bakery, bookkeeper: caller }.amend(1, cheaper).status() == 403
    }

    for (bad, field) in [
      (Paper { ..sale, issued_on: "2099-01-01" }, "document.issued_on"),
      (Paper { ..sale, number: "KOR/1" }, "document.number"),
      (Paper { ..sale, number: "fv-001-2026" }, "document"),
      (sale, "document"),
    ] {
      reply = bakery.amend(1, bad)
      expect reply.status() == 400 and reply.text_at("field") == field
    }

    expect bakery.amend(1, cheaper, reason: " ").text_at("field") == "reason"
    expect garage.amend(1, cheaper).status() == 404
    expect amendments(bakery).is_empty()
    expect garage.owner.get("{bakery.path}/amendments").status() == 404

    // Its record outlasts the document.
    expect bakery.amend(1, Paper { ..cheaper, number: "fv-001-2026" }).status() == 201
    expect bakery.read("/documents").text_at("items.0.number") == "fv-001-2026"
    expect bakery.withdraw(1).status() == 204 and bakery.amend(1, sale).status() == 404
    expect amendments(bakery).size == 1 and amendments(garage).is_empty()
  })
}

test "amendments that race each begin where another ended" {
  with_server(() => {
    bakery = office.add_from_october("Bakery")
    _ = bakery.submit([bakery.sale(1)])
    statuses = simulate(only: [], () => tasks.map_index(3, gross => {
      bakery.amend(1, Paper { ..bakery.sale(1), gross }).status()
    }))

    expect statuses == [201, 201, 201]
    made = amendments(bakery)
    expect made[1].before == made[0].after and made[2].before == made[1].after
  })
}

test "an amendment that races a closing either blocks it or is late" {
  with_server(() => {
    bakery = office.add_from_october("Bakery")
    _ = bakery.submit([bill("Z/1", "2026-11-05").as_advance()])
    statuses = simulate(only: [], () => tasks.map_index(2, i => {
      if i == 0 { return bakery.close("2026-10").status() }
      bakery.amend(1, bill("Z/1", "2026-10-28").as_advance()).status()
    }))

    expect (statuses == [409, 201] and late_for(bakery) == ["[]"])
      or (statuses == [204, 201] and late_for(bakery) == ["[2026-10]"])
  })
}
