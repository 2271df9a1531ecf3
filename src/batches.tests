import keys
import tasks
import server/scenarios
import ./office { Paper, bill, partner, refused_on, with_server }

with scenarios
with keys.Keys, KeyChecks = office.secrets()

fn outcomes(reply: scenarios.Reply) -> List<(Outcome, Int)> {
  json.decode<Receipt>(reply.body).results.map(result => (result.outcome, result.document_id))
}

test "a document counts once, in one batch or two, and however it's typed" {
  with_server(() => {
    bakery = office.add_client("Bakery")
    power = bill("E/007/27", "2027-01-05")
    retyped = Paper { ..power, number: "e 7-27", seller_tax_id: "PL 526-025-09-95" }
    expect outcomes(bakery.submit([power, retyped])) == [(:added, 1), (:duplicate, 1)]
    expect outcomes(bakery.submit([retyped])) == [(:duplicate, 1)]
    expect bakery.read("/documents").int_at("items.size") == 1
  })
}

test "a tax id that's copied with its label is refused, wherever it's entered" {
  with_server(() => {
    bakery = office.add_client("Bakery")
    power = bill("E/7", "2027-01-05")
    reply = bakery.submit([power, Paper { ..power, seller_tax_id: "NIP 526-025-09-95" }])
    expect reply.status() == 400 and reply.text_at("field") == "documents[1].seller_tax_id"

    business = `{"name":"Power","tax_id":"NIP 526-025-09-95","first_month":"2026-11"}`
    for path in ["/clients", "{bakery.path}/suppliers"] {
      expect bakery.bookkeeper.post(path, business).text_at("field") == "tax_id"
    }
  })
}

test "a repeat with other details is a conflict, and changes nothing" {
  with_server(() => {
    bakery = office.add_client("Bakery")
    power = bill("E/7", "2027-01-05")
    repeats = [power, Paper { ..power, gross: 321 }, bill("E/7", "2027-02-05")]
    expect outcomes(bakery.submit(repeats)) == [(:added, 1), (:conflict, 1), (:conflict, 1)]
    expect bakery.read("/documents?issued_in=2027-01").json_at("items.0.details.gross") == "123.00"
    expect bakery.read("/documents?issued_in=2027-02").int_at("items.size") == 0
  })
}

test "the same number is another document from another seller, or for another client" {
  with_server(() => {
    (bakery, garage) = (office.add_client("Bakery"), office.add_client("Garage"))
    power = bill("1", "2027-01-05")
    expect outcomes(bakery.submit([power, Paper { ..power, seller_tax_id: "DE123" }]))
      == [(:added, 1), (:added, 2)]
    expect outcomes(garage.submit([power])) == [(:added, 3)]
  })
}

test "one bad document refuses the batch, and is named" {
  with_server(() => {
    bakery = office.add_client("Bakery")
    good = bill("1", "2027-03-01")
    for (bad, field) in [
      (bill("2", "2027-03-02"), "issued_on"),
      (bill("2", "0207-01-01"), "issued_on"),
      (bill("//", "2027-01-01"), "number"),
      (bill("FV/٧", "2027-01-01"), "number"),
      (good.covering("2027-02", "2027-01"), "covers_to"),
      (Paper { ..good, covers_from: "2027-01" }, "covers_to"),
      (good.settling([]), "settles"),
      (Paper { ..good, settles: ["A/1"] }, "settles"),
    ] {
      reply = bakery.submit([good, bad])
      expect reply.status() == 400 and reply.text_at("field") == "documents[1].{field}"
    }

    expect bakery.read("/documents").int_at("items.size") == 0
  })
}

test "a refusal names the first bad document, and a shared count only if none is bad" {
  with_server(() => {
    bakery = office.add_client("Bakery", first_month: "2026-10")
    _ = bakery.add_numbering(office.dated, restarts: "yearly")
    [unnumbered, october, november] = ["KOR/1", "FV/7/10/2026", "FV/7/11/2026"].map(
      number => bakery.invoice(number, "2026-10-10")
    ) else panic("there are three")
    future = bill("X/1", "2099-01-01")

    expect refused_on(bakery.submit([unnumbered, future])) == "documents[0].number"
    expect refused_on(bakery.submit([future, unnumbered])) == "documents[0].issued_on"
    expect refused_on(bakery.submit([october, november, future])) == "documents[2].issued_on"
    expect refused_on(bakery.submit([october, november, unnumbered])) == "documents[2].number"
    expect bakery.read("/documents").int_at("items.size") == 0
  })
}

test "a batch's size is limited, and so are a document's currency, gross and advances" {
  with_server(() => {
    bakery = office.add_client("Bakery", first_month: "2026-10")
    good = bill("X/1", "2026-10-10")
    for size in [0, 1001] {
      expect refused_on(bakery.submit(List.filled(size, good))) == "documents"
    }

    for (bad, field) in [
      (Paper { ..good, currency: "eur" }, "currency"),
      (Paper { ..good, gross: 1_000_000_000_000 }, "gross"),
      (good.settling(List.filled_by(101, at => "Z/{at}")), "settles"),
    ] {
      expect refused_on(bakery.submit([bad])) == "documents[0].{field}"
    }

    lowest = `{"documents":[{"seller_tax_id":"DE123","number":"X/1","issued_on":"2026-10-10",`
      + `"gross":-999999999999.99}]}`
    expect outcomes(bakery.owner.post("{bakery.path}/batches", lowest)) == [(:added, 1)]
  })
}

test "a document that's sent three times at once is added once" {
  with_server(() => {
    bakery = office.add_client("Bakery")
    all = tasks.map_index(3, _ => outcomes(bakery.submit([bill("1", "2027-01-05")]))[0])
    expect all.count(each => each == (:added, 1)) == 1
    expect all.count(each => each == (:duplicate, 1)) == 2
  })
}

test "a batch that's sent again after a lost reply counts once" {
  with_server(() => {
    bakery = office.add_client("Bakery")
    batch = [bill("1", "2027-01-05"), bill("2", "2027-01-06")]
    _ = simulate(only: [:lost_reply], () => bakery.submit(batch))
    expect bakery.submit(batch).status() == 200
    expect bakery.read("/documents").int_at("items.size") == 2
  })
}

test "a new invoice ends the excuse that has its number, even if a month closed on that" {
  with_server(() => {
    bakery = office.add_client("Bakery", first_month: "2026-07")
    _ = bakery.add_numbering(`FV/{n}/{YYYY}`)
    eighth = bakery.invoice("FV/8/2026", "2026-10-05")
    _ = bakery.submit([eighth, bakery.invoice("FV/90/2026", "2026-10-06")])
    expect bakery.excuse("2026-10", `numbers-9-89-FV/{n}/2026`).status() == 201
    expect bakery.close("2026-10").status() == 204

    later = [10, 13].map(position => bakery.invoice("FV/{position}/2026", "2026-11-05"))
    expect outcomes(bakery.submit([eighth])) == [(:duplicate, 1)]
    expect bakery.submit(later + [bakery.invoice("KOR/1", "2026-11-05")]).status() == 400
    expect bakery.line_ids("2026-10") == [`numbers-9-89-FV/{n}/2026 excused`]

    expect outcomes(bakery.submit(later)) == [(:added, 3), (:added, 4)]
    lines: List<Text> = [
      `numbers-9-9-FV/{n}/2026 missing`,
      `numbers-10-10-FV/{n}/2026 proposed`,
      `numbers-11-12-FV/{n}/2026 missing`,
      `numbers-13-13-FV/{n}/2026 proposed`,
      `numbers-14-89-FV/{n}/2026 missing`,
    ]
    expect bakery.line_ids("2026-11") == lines and bakery.list("2026-11").state == :blocked
    expect bakery.line_ids("2026-10") == lines[..2] + lines[3..]

    october = json.parse(partner().get("/overview").json_at("items.0.months.3"))
    expect october.at("month").text() == "2026-10" and october.at("state").text() == "closed"
    expect october.at("blocker_count").int() == 4

    // Withdrawing the invoices doesn't bring it back.
    expect bakery.withdraw(3).status() == 204 and bakery.withdraw(4).status() == 204
    expect bakery.line_ids("2026-10") == [`numbers-9-89-FV/{n}/2026 missing`]
    record = partner().get("{bakery.path}/decisions")
    expect record.text_at("items.0.undone_at") != ""
    expect record.int_at("items.0.ended_by_document_id") == 3
  })
}

test "a new invoice ends no excuse for one number, and none that lacks its number" {
  with_server(() => {
    bakery = office.add_client("Bakery", first_month: "2026-07")
    _ = bakery.add_numbering(`FV/{n}/{YYYY}`)
    _ = bakery.submit([1, 9].map(position => bakery.invoice("FV/{position}/2026", "2026-10-05")))
    for (first, last) in [(2, 4), (5, 5), (6, 8)] {
      line = "numbers-{first}-8-" + `FV/{n}/2026`
      expect bakery.excuse_part("2026-10", line, first, last).status() == 201
    }

    _ = bakery.submit([3, 5].map(position => bakery.invoice("FV/{position}/2026", "2026-10-05")))
    expect bakery.lines("2026-10") == [
      "Sales invoice FV/2/2026: missing",
      "Sales invoice FV/3/2026: proposed [3]",
      "Sales invoice FV/4/2026: missing",
      "Sales invoice FV/5/2026: excused [4]",
      "Sales invoices FV/6/2026 to FV/8/2026: excused",
    ]
  })
}

test "an excuse and an invoice among its numbers that race leave no gap hidden" {
  with_server(() => {
    bakery = office.add_seller("Bakery")
    bakery.sell([(1, "2027-01-04"), (5, "2027-01-05")])
    statuses = simulate(only: [], () => tasks.map_index(2, i => {
      if i == 0 { return bakery.excuse("2027-01", office.gap(2, 4)).status() }
      bakery.submit([bakery.invoice("FV/3", "2027-01-05")]).status()
    }))

    expect statuses == [201, 200] or statuses == [409, 200]
    expect bakery.list("2027-01").lines.map(line => line.status) == [:missing, :proposed, :missing]
  })
}

test "an invoice ends no other client's excuse" {
  with_server(() => {
    (bakery, garage) = (office.add_seller("Bakery"), office.add_seller("Garage"))
    garage.sell([(1, "2027-01-04"), (5, "2027-01-05")])
    expect garage.excuse("2027-01", office.gap(2, 4)).status() == 201
    bakery.sell([(3, "2027-01-05")])
    expect garage.lines("2027-01") == ["Sales invoices FV/2 to FV/4: excused"]
  })
}
