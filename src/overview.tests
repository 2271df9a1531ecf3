import keys
import sim
import server/scenarios
import server/test_db
import ./office { Paper, bill, overview_in_brief, partner, with_server }

with scenarios
with keys.Keys, KeyChecks = office.secrets()

fn overview(query: Str = "") -> Overview {
  json.decode<Overview>(partner().get("/overview{query}").body)
}

fn ClientView.views(self) -> List<MonthView> { @months.map(month => month.decode<MonthView>()) }

fn blockers_described() -> List<Text> {
  overview().items[0].views().flat_map(view => view.blockers.map(line => line.description))
}

test "a partner sees which months can close, and what blocks the others" {
  with_server(() => {
    bakery = office.add_with_supplier("Bakery")
    _ = bakery.add_supplier("Now and then", is_required: false)
    _ = bakery.submit([bill("1", "2027-01-05").covering("2026-11", "2026-12")])
    _ = bakery.confirm("2026-11", "supplier-1", 1)
    _ = bakery.close("2026-11")

    expect overview_in_brief() == [
      "2026-12 ready",
      "2027-01 blocked: supplier-1",
      "2027-02 blocked: supplier-1",
      "2027-03 in_progress: supplier-1",
    ]
    expect blockers_described() == ["Bill from Power", "Bill from Power", "Bill from Power"]
    expect overview_in_brief("?month=2026-11") == ["2026-11 closed"]
    expect overview("?month=2026-10").items[0].months.is_empty()
    expect bakery.owner.get("/overview").status() == 403
  })
}

test "a gap that shows up after its month has closed is still requested" {
  with_server(() => {
    bakery = office.add_seller("Bakery")
    bakery.sell([(1, "2026-11-05")])
    expect bakery.close("2026-11").status() == 204
    bakery.sell([(3, "2026-11-20")])

    expect overview_in_brief()[0] == "2026-11 closed: {office.gap(2, 2)}"
    expect blockers_described() == ["Sales invoice FV/2"]
    expect overview().items[0].late_documents == 1
    expect bakery.excuse("2026-11", office.gap(2, 2)).status() == 201
    expect overview_in_brief()[0] == "2026-12 ready"
  })
}

test "the overview comes in pages, and counts the blockers that it doesn't show" {
  with_server(() => {
    sellers = ["Bakery", "Garage", "Florist"].map(name => office.add_seller(name))
    sellers[2].sell(List.filled_by(26, i => (2 * i, "2026-11-05")))

    first = overview("?limit=2")
    expect first.items.map(client => client.name) == ["Bakery", "Garage"] and first.next == 2
    last = overview("?limit=2&after=2")
    expect last.items.size == 1 and last.next is none
    november = last.items[0].views()[0]
    expect november.blocker_count == 25 and november.blockers.size == 20
  })
}

// Reads every page, and returns each client's problem, or else the state of its first month.
fn first_months(limit: Int) -> List<Text> {
  var shown = List<Text>(), next: Int? = 0
  while next is some(after) {
    page = overview("?limit={limit}&after={after}")
    for client in page.items {
      expect (client.problem is none) != client.months.is_empty()
      shown.push(client.problem?.name else client.views()[0].state.name)
    }

    next = page.next
  }

  shown
}

// Running out of memory stops the work as a panic does. test/largest.py has such a file.
test "a file that can't be worked out hides no other client, wherever it is in a page" {
  (broken, limit) = (each(1..=3), each(1, 2, 50))
  with_server(() => {
    for name in ["Bakery", "Garage", "Florist"] {
      office.add_seller(name).sell([(1, "2026-11-04"), (3, "2026-11-05")])
    }

    sim.allow_panics(1)
    with db.Pool = db.new_pool(), db.Db = test_db.of_scene() {
      // No route lets an invoice be rejected for its own number.
      _ = db.execute("""
        insert into decision
          (client_id, document_id, series, first_number, last_number, month, verdict, decided_by)
        select client_id, id, series, position, position, '2026-11', 'rejected', 3
        from document where client_id = {broken}
        """)
    }

    expect first_months(limit)
      == List<Text>.filled_by(3, at => if at + 1 == broken { "failed" } else { "blocked" })
  })
}

// In a test, CPU time is counted in calls and loop passes. Each of the garage's gaps is held
// against each of its excuses in over 300 months, which takes little memory.
test "a file that takes too much CPU time hides no other client" {
  set_time_limit(5m)
  with_server(() => {
    for (name, first_month) in [
      ("Bakery", "2026-11"),
      ("Garage", "2000-01"),
      ("Florist", "2026-11"),
    ] {
      business = office.add_client(name, first_month)
      _ = business.add_numbering(`FV/{n}`)
      business.sell([(1, "2026-11-04"), (3, "2026-11-05")])
      if name == "Garage" {
        dates: List<Str> = ["2000-01-05", "2027-03-01"]
        business.sell(List.filled_by(1000, at => (10_000 + 2 * at, dates[at % 2])))
      }
    }

    with db.Pool = db.new_pool(), db.Db = test_db.of_scene() {
      _ = db.execute("""
        insert into decision
          (client_id, series, first_number, last_number, month, verdict, reason, decided_by)
        select 2, 'FV/\{n}', n, n, '2026-11', 'excused', 'Canceled', 3
        from generate_series(4, 3003) n
        """)
    }

    sim.allow_panics(1)
    expect first_months(50) == ["blocked", "too_large", "blocked"]
  })
}

test "a file whose blockers are too large to show hides no other client" {
  set_time_limit(5m)
  with_server(() => {
    _ = office.add_client("Bakery", "2026-10")
    garage = office.add_client("Garage", "2023-07")
    _ = office.add_client("Florist", "2026-10")

    // A number's key spells U+FDFA out, in 33 bytes.
    named = List.filled_by(100, at => "{at}" + "\u{FDFA}".repeat(100 - "{at}".size))
    final = bill("K/1", "2026-10-10").settling(named).covering("2000-01", "2099-12")
    expect garage.submit(List.filled_by(21, gross => Paper { ..final, gross })).status() == 200

    for limit in [50, 1] {
      expect first_months(limit) == ["ready", "too_large", "ready"]
    }

    expect overview().items.map(client => client.months.size) == [6, 0, 6]
  })
}
