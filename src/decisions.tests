import keys
import tasks
import server/scenarios
import server/test_db
import ./office { Business, bill, partner, with_server }

with scenarios
with keys.Keys, KeyChecks = office.secrets()

test "a bill for two months is confirmed once, and satisfies both and no other" {
  with_server(() => {
    bakery = office.add_with_supplier("Bakery")
    _ = bakery.submit([bill("1", "2027-02-03").covering("2026-12", "2027-01")])
    expect bakery.confirm("2026-11", "supplier-1", 1).text_at("code") == "not_proposed"
    expect bakery.confirm("2027-01", "supplier-1", 1).status() == 204

    for month in ["2026-12", "2027-01"] {
      expect bakery.lines(month) == ["Bill from Power: matched"]
    }

    for month in ["2026-11", "2027-02"] {
      expect bakery.lines(month) == ["Bill from Power: missing"]
    }

    expect bakery.read("/months/2026-12").int_at("lines.0.decision.document_id") == 1
  })
}

test "an excuse is for one month, has a reason, and gives way to a match" {
  with_server(() => {
    bakery = office.add_with_supplier("Bakery")
    expect bakery.excuse("2026-12", "supplier-1", reason: " ").status() == 400
    expect bakery.excuse("2026-12", "supplier-1", reason: "Shut for repairs").status() == 201
    expect bakery.excuse("2026-12", "supplier-1").text_at("code") == "not_open"
    expect bakery.read("/months/2026-12").text_at("lines.0.decision.reason") == "Shut for repairs"
    expect bakery.lines("2027-01") == ["Bill from Power: missing"]

    _ = bakery.submit([bill("1", "2026-12-30")])
    expect bakery.lines("2026-12") == ["Bill from Power: excused [1]"]
    expect bakery.confirm("2026-12", "supplier-1", 1).status() == 204
    expect bakery.lines("2026-12") == ["Bill from Power: matched"]
  })
}

test "neither a client nor a partner may make a decision, or undo one" {
  with_server(() => {
    bakery = office.add_with_supplier("Bakery")
    _ = bakery.submit([bill("1", "2026-12-30")])
    for other in [bakery.owner, partner()] {
      as_other = Business { ..bakery, bookkeeper: other }
      expect as_other.confirm("2026-12", "supplier-1", 1).status() == 403
      expect as_other.reject("2026-12", "supplier-1", 1).status() == 403
      expect as_other.undo(1).status() == 403
      expect as_other.excuse("2026-12", "supplier-1").status() == 403
    }
  })
}

test "one bill can't stand for two meters, in one request or in two at once" {
  with_server(() => {
    bakery = office.add_with_supplier("Bakery")
    _ = bakery.add_supplier("Second meter")
    _ = bakery.submit([bill("1", "2026-12-30")])

    both =
      `{"proposals":[{"line":"supplier-1","document_id":1},{"line":"supplier-2","document_id":1}]}`
    expect bakery.bookkeeper.post("{bakery.path}/months/2026-12/matches", both).status() == 409

    statuses = tasks.map_index(2, i => bakery.confirm("2026-12", "supplier-{i + 1}", 1).status())
    expect statuses.sorted() == [204, 409]
    expect bakery.list("2026-12").lines.map(line => "{line.status}").sorted()
      == ["matched", "missing"]
  })
}

test "a rejected document leaves its line missing, until the rejection is undone" {
  with_server(() => {
    bakery = office.add_with_supplier("Bakery")
    _ = bakery.submit([
      bill("Z/1", "2026-11-05").as_advance(),
      bill("K/1", "2026-12-30").settling(["Z/1"]),
    ])
    expect bakery.reject("2026-12", "supplier-1", 2).status() == 204
    expect bakery.list("2026-12").lines.map(line => line.status) == [:missing, :proposed]
    expect bakery.reject("2026-12", "advance-1", 2).status() == 204
    expect bakery.undo(1).status() == 204
    expect bakery.list("2026-12").lines.map(line => line.status) == [:proposed, :missing]
  })
}

test "a final invoice that's rejected for one advance is still proposed for another" {
  with_server(() => {
    bakery = office.add_client("Bakery")
    _ = bakery.submit([
      bill("Z/1", "2026-11-05").as_advance(),
      bill("Z/2", "2026-11-06").as_advance(),
      bill("K/1", "2026-12-30").settling(["Z/1", "Z/2"]),
    ])
    expect bakery.reject("2026-12", "advance-1", 3).status() == 204
    expect bakery.list("2026-12").lines.map(line => line.status) == [:missing, :proposed]
  })
}

test "a sales invoice can't be rejected for its own number" {
  with_server(() => {
    bakery = office.add_seller("Bakery")
    bakery.sell([(1, "2027-01-04"), (3, "2027-01-06")])
    bakery.sell([(2, "2027-01-05")])
    expect bakery.reject("2027-01", office.gap(2, 2), 3).text_at("code") == "own_number"
  })
}

test "a decision can be undone until a month closes on it, and stays on record" {
  with_server(() => {
    bakery = office.add_with_supplier("Bakery")
    _ = bakery.submit([bill("1", "2027-02-03").covering("2026-12", "2027-01")])
    expect bakery.confirm("2027-01", "supplier-1", 1).status() == 204
    expect bakery.undo(1).status() == 204 and bakery.undo(1).status() == 404
    expect bakery.close("2026-12").text_at("code") == "blocked"

    expect bakery.confirm("2027-01", "supplier-1", 1).status() == 204
    expect bakery.close("2026-12").status() == 204
    expect bakery.undo(2).text_at("code") == "month_closed"

    record = partner().get("{bakery.path}/decisions")
    expect record.int_at("items.size") == 2 and record.int_at("items.0.undone_by") == 3
  })
}

fn bakery_with_advance(issued_on: Str) -> Business {
  bakery = office.add_client("Bakery")
  _ = bakery.submit([bill("Z/1", issued_on).as_advance(), bill("K/1", issued_on).settling(["Z/1"])])
  bakery
}

test "what ended an advance can't be undone once a later month has closed without its line" {
  is_matched = each(true, false)
  with_server(() => {
    bakery = bakery_with_advance("2026-11-05")
    if is_matched {
      expect bakery.confirm("2026-11", "advance-1", 2).status() == 204
    } else {
      expect bakery.excuse_for_good("2026-11", "advance-1").status() == 201
    }

    expect bakery.close("2026-12").status() == 204
    refusal = bakery.undo(1)
    expect refusal.status() == 409 and refusal.text_at("code") == "month_closed"
    expect bakery.lines("2026-12").is_empty()
  })
}

test "a closing leaves an advance's other decisions free to be undone" {
  with_server(() => {
    bakery = bakery_with_advance("2026-12-05")
    expect bakery.excuse("2026-12", "advance-1").status() == 201
    expect bakery.confirm("2026-12", "advance-1", 2).status() == 204
    expect bakery.close("2026-11").status() == 204
    expect bakery.undo(2).status() == 204

    expect bakery.confirm("2026-12", "advance-1", 2).status() == 204
    expect bakery.close("2027-01").status() == 204
    expect bakery.undo(1).status() == 204 and bakery.undo(3).status() == 409
  })
}

test "an undo and a closing that race never both succeed" {
  with_server(() => {
    bakery = bakery_with_advance("2026-11-05")
    expect bakery.confirm("2026-11", "advance-1", 2).status() == 204
    statuses = simulate(only: [], () => tasks.map_index(2, i => {
      if i == 0 { bakery.close("2026-12").status() } else { bakery.undo(1).status() }
    }))

    expect statuses.sorted() == [204, 409]
  })
}

test "an excuse that's sent again under its idempotency key gets its first reply" {
  with_server(() => {
    plain = office.add_with_supplier("Bakery")
    bakery = Business { ..plain, bookkeeper: plain.bookkeeper.with_header("idempotency-key", "k") }
    _ = simulate(only: [:lost_reply], () => bakery.excuse("2026-12", "supplier-1"))
    expect bakery.excuse("2026-12", "supplier-1").status() == 201
    expect partner().get("{bakery.path}/decisions").int_at("items.size") == 1
  })
}

fn Business.decide_all(self, route: Str, proposals: [Proposal]) -> Int {
  body = json.object().put("proposals", proposals).finish()
  @bookkeeper.post("{@path}/months/2026-12/{route}", body).status()
}

test "one request can't give both meters' bills to one meter" {
  with_server(() => {
    bakery = office.add_with_supplier("Bakery")
    _ = bakery.add_supplier("Second meter")
    _ = bakery.submit([bill("1", "2026-12-30"), bill("2", "2026-12-30")])

    both = [1, 2].map(document_id => Proposal { line: "supplier-1", document_id })
    expect bakery.decide_all("matches", both) == 409
    expect bakery.lines("2026-12")[1] == "Bill from Second meter: proposed [1, 2]"
  })
}

// Returns December's lines after these requests, or none if one was refused, and then undoes them.
fn Business.try_out(self, route: Str, requests: [List<Proposal>]) -> List<Text>? {
  statuses = requests.map(proposals => @decide_all(route, proposals))
  expect statuses.all(status => status is 204 | 409)
  after = @lines("2026-12")

  for row in test_db.rows("select id from decision where undone_at is null") {
    expect @undo(row[0]?.to_int() else panic("it's an id")).status() == 204
  }

  if statuses.has(409) { none } else { after }
}

test "any two proposals come to the same in one request as in two" {
  set_time_limit(5m)
  route = each("matches", "rejections")
  with_server(() => {
    bakery = office.add_seller("Bakery")
    for name in ["Power", "Second meter"] { _ = bakery.add_supplier(name) }
    for position in [1, 3, 2] { bakery.sell([(position, "2026-12-04")]) }
    for number in ["1", "2"] {
      _ = bakery.submit([
        bill(number, "2026-12-30"),
        bill("Z/{number}", "2026-11-05").as_advance(),
        bill("K/{number}", "2027-01-05").settling(["Z/1", "Z/2"]),
      ])
    }

    offered = bakery.list("2026-12").lines.flat_map(line => {
      line.proposals.map(document_id => Proposal { line: line.id, document_id })
    })

    expect offered.size == 9

    for at, one in offered {
      for other in offered[at..] {
        expect bakery.try_out(route, [[one, other]]) == bakery.try_out(route, [[one], [other]])
      }
    }
  })
}
