import keys
import tasks
import server/scenarios
import ./office { Paper, bill, with_server }

with scenarios
with keys.Keys, KeyChecks = office.secrets()

fn outcomes(reply: scenarios.Reply) -> List<(Outcome, Int)> {
  json.decode<Receipt>(reply.body).results.map(result => (result.outcome, result.document_id))
}

test "a document counts once, in one batch or two, and however it's typed" {
  with_server(() => {
    bakery = office.add_client("Bakery")
    power = bill("E/007/27", "2027-01-05")
    retyped = Paper { ..power, number: "e 7-27", seller_tax_id: "PL 526-025-09-95" }
    expect outcomes(bakery.submit([power, retyped])) == [(:added, 1), (:duplicate, 1)]
    expect outcomes(bakery.submit([retyped])) == [(:duplicate, 1)]
    expect bakery.read("/documents").int_at("items.size") == 1
  })
}

test "a tax id that's copied with its label is refused, wherever it's entered" {
  with_server(() => {
    bakery = office.add_client("Bakery")
    power = bill("E/7", "2027-01-05")
    reply = bakery.submit([power, Paper { ..power, seller_tax_id: "NIP 526-025-09-95" }])
    expect reply.status() == 400 and reply.text_at("field") == "documents[1].seller_tax_id"

    business = `{"name":"Power","tax_id":"NIP 526-025-09-95","first_month":"2026-11"}`
    for path in ["/clients", "{bakery.path}/suppliers"] {
      expect bakery.bookkeeper.post(path, business).text_at("field") == "tax_id"
    }
  })
}

test "a repeat with other details is a conflict, and changes nothing" {
  with_server(() => {
    bakery = office.add_client("Bakery")
    power = bill("E/7", "2027-01-05")
    repeats = [power, Paper { ..power, gross: 321 }, bill("E/7", "2027-02-05")]
    expect outcomes(bakery.submit(repeats)) == [(:added, 1), (:conflict, 1), (:conflict, 1)]
    expect bakery.read("/documents?issued_in=2027-01").json_at("items.0.details.gross") == "123.00"
    expect bakery.read("/documents?issued_in=2027-02").int_at("items.size") == 0
  })
}

test "the same number is another document from another seller, or for another client" {
  with_server(() => {
    (bakery, garage) = (office.add_client("Bakery"), office.add_client("Garage"))
    power = bill("1", "2027-01-05")
    expect outcomes(bakery.submit([power, Paper { ..power, seller_tax_id: "DE123" }]))
      == [(:added, 1), (:added, 2)]
    expect outcomes(garage.submit([power])) == [(:added, 3)]
  })
}

test "one bad document refuses the batch, and is named" {
  with_server(() => {
    bakery = office.add_client("Bakery")
    good = bill("1", "2027-03-01")
    for (bad, field) in [
      (bill("2", "2027-03-02"), "issued_on"),
      (bill("2", "0207-01-01"), "issued_on"),
      (bill("//", "2027-01-01"), "number"),
      (bill("FV/٧", "2027-01-01"), "number"),
      (good.covering("2027-02", "2027-01"), "covers_to"),
      (Paper { ..good, covers_from: "2027-01" }, "covers_to"),
      (good.settling([]), "settles"),
      (Paper { ..good, settles: ["A/1"] }, "settles"),
    ] {
      reply = bakery.submit([good, bad])
      expect reply.status() == 400 and reply.text_at("field") == "documents[1].{field}"
    }

    expect bakery.read("/documents").int_at("items.size") == 0
  })
}

test "a document that's sent three times at once is added once" {
  with_server(() => {
    bakery = office.add_client("Bakery")
    all = tasks.map_index(3, _ => outcomes(bakery.submit([bill("1", "2027-01-05")]))[0])
    expect all.count(each => each == (:added, 1)) == 1
    expect all.count(each => each == (:duplicate, 1)) == 2
  })
}

test "a batch that's sent again after a lost reply counts once" {
  with_server(() => {
    bakery = office.add_client("Bakery")
    batch = [bill("1", "2027-01-05"), bill("2", "2027-01-06")]
    _ = simulate(only: [:lost_reply], () => bakery.submit(batch))
    expect bakery.submit(batch).status() == 200
    expect bakery.read("/documents").int_at("items.size") == 2
  })
}
