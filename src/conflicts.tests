import keys
import tasks
import server/scenarios
import server/test_db
import ./office { Business, Paper, bill, with_server }

with scenarios
with keys.Keys, KeyChecks = office.secrets()

fn conflict_id(business: Business, paper: Paper) -> Int {
  reply = business.submit([paper])
  expect reply.text_at("results.0.outcome") == "conflict"
  reply.int_at("results.0.conflict_id")
}

fn costing(paper: Paper, gross: Int) -> Paper { Paper { ..paper, gross } }

test "a version has one conflict, in one batch or several at once, and however it's typed" {
  with_server(() => {
    (bakery, garage) = (office.add_client("Bakery"), office.add_client("Garage"))
    power = bill("E/7", "2027-01-05")
    retyped = Paper { ..power, number: "e-007", gross: 7 }
    reply = bakery.submit([power, costing(power, 7), costing(power, 8), retyped, power])
    expect [1, 2, 3].map(at => reply.int_at("results.{at}.conflict_id")) == [1, 2, 1]
    for at in [0, 4] {
      expect not reply.json_at("results.{at}").contains("conflict_id")
    }

    ids = simulate(only: [], () => tasks.map_index(3, _ => conflict_id(bakery, costing(power, 9))))
    expect ids == [3, 3, 3]

    // Another client's batch neither finds a conflict nor ends it.
    expect garage.send([retyped]) == ["added 2"] and conflict_id(garage, costing(power, 8)) == 4
    expect conflict_id(bakery, retyped) == 1
  })
}

test "a conflict that has ended doesn't come back" {
  with_server(() => {
    bakery = office.add_client("Bakery")
    (power, cheaper) = (bill("E/7", "2027-01-05"), costing(bill("E/7", "2027-01-05"), 7))
    _ = bakery.submit([power, cheaper])
    expect bakery.amend(1, cheaper).status() == 201 and bakery.withdraw(1).status() == 204
    expect bakery.send([power]) == ["added 2"] and conflict_id(bakery, cheaper) == 2
  })
}

test "a refused batch leaves no conflict" {
  with_server(() => {
    bakery = office.add_from_october("Bakery")
    _ = bakery.submit([bakery.sale(1)])
    expect bakery.submit([costing(bakery.sale(1), 7), bakery.sale(2, "2099-01-01")]).status() == 400
    expect test_db.rows("select id from conflict").is_empty()
  })
}

test "a standing conflict counts as one document, and an amendment keeps to the quota too" {
  with_server(() => {
    bakery = office.add_client("Bakery")
    power = bill("E/7", "2027-01-05")
    _ = bakery.submit([power])
    with db.Pool = db.new_pool(), db.Db = test_db.of_scene() {
      // This leaves room for two more.
      _ = db.execute("""
        insert into document (client_id, seller_tax_id, number, number_key, kind, settles,
          issued_on, covers_from, covers_to, gross, currency, submitted_by)
        values (1, 'DE123', 'K', 'K', 'final', array_fill('Z'::text, array[99996]),
          '2027-01-05', '2027-01', '2027-01', 1, 'PLN', 2)
        """)
    }

    (one, two) = (power.settling(["Z/1"]), power.settling(["Z/1", "Z/2"]))
    expect bakery.submit([one, two, bill("E/8", "2027-01-05")]).status() == 409
    expect bakery.submit([one, two, one]).status() == 200
    expect bakery.send([power, two]) == ["duplicate 1", "conflict 1"]
    for refused in [
      bakery.submit([costing(power, 7)]),
      bakery.submit([bill("E/8", "2027-01-05")]),
      bakery.amend(1, two),
    ] {
      expect refused.status() == 409 and refused.text_at("code") == "too_many_documents"
    }

    // Each of these needs the room that its own conflict leaves.
    expect bakery.amend(1, one).status() == 201 and bakery.withdraw(1).status() == 204
    expect bakery.submit([two]).text_at("results.0.outcome") == "added"
  })
}
