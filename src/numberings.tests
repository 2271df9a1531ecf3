import keys
import tasks
import server/scenarios
import ./office { Business, dated, partner, with_server }

with scenarios
with keys.Keys, KeyChecks = office.secrets()

test "a sales invoice has to fit one of its client's numberings" {
  with_server(() => {
    bakery = office.add_client("Bakery")
    invoice = bakery.invoice("FV/07/2027", "2027-01-05")
    expect bakery.submit([invoice]).text_at("field") == "documents[0].number"

    _ = bakery.add_numbering(`FV/{n}/{YYYY}`)
    _ = bakery.add_numbering(`FV/{MM}/{n}`)
    expect bakery.submit([invoice]).status() == 200
    listed = bakery.read("/documents")
    expect listed.text_at("items.0.series") == `FV/{n}/2027`
    expect listed.int_at("items.0.position") == 7
  })
}

test "a bookkeeper adds a numbering, and can remove it until it's used" {
  with_server(() => {
    bakery = office.add_client("Bakery")
    (path, body) = ("{bakery.path}/numberings", `{"pattern":"{n}"}`)
    expect bakery.owner.post(path, body).status() == 403
    expect partner().post(path, body).status() == 403

    (used, unused) = (bakery.add_numbering(`{n}`), bakery.add_numbering(`A{n}`))
    expect bakery.bookkeeper.post(path, body).status() == 409
    _ = bakery.submit([bakery.invoice("1", "2027-01-05")])
    expect bakery.bookkeeper.delete("{path}/{used}").status() == 409
    expect bakery.bookkeeper.delete("{path}/{unused}").status() == 204
    expect bakery.read("/numberings").body
      == `{"items":[{"id":1,"pattern":"{n}","restarts":"never"}]}`
  })
}

test "a count that runs on across months has its gaps requested" {
  with_server(() => {
    bakery = office.add_client("Bakery", first_month: "2026-07")
    _ = bakery.add_numbering(dated, restarts: "yearly")
    _ = bakery.sell_dated(["FV/15/07/2026", "FV/18/08/2026"])
    for month in ["2026-07", "2026-08"] {
      expect bakery.line_ids(month) == [`numbers-16-17-FV/{n}/{MM}/2026 missing`]
    }

    _ = bakery.sell_dated(["FV/16/07/2026"])
    for month in ["2026-07", "2026-08"] {
      expect bakery.line_ids(month)
        == [`numbers-16-16-FV/{n}/{MM}/2026 proposed`, `numbers-17-17-FV/{n}/{MM}/2026 missing`]
    }

    refusal = bakery.sell_dated(["FV/15/08/2026"])
    expect refusal.status() == 400 and refusal.text_at("field") == "documents[0].number"
    expect bakery.sell_dated(["FV/15/07/2026"]).text_at("results.0.outcome") == "duplicate"
  })
}

test "a count can restart on any date part that its pattern has, and by default on the shortest" {
  with_server(() => {
    bakery = office.add_client("Bakery")
    for at, (pattern, allowed) in [
      (dated, [true, true, true]),
      (`{n}/{MM}`, [true, false, true]),
      (`KA/{n}/{YYYY}`, [false, true, true]),
      (`KA/{n}/{YY}`, [false, true, true]),
      (`{n}`, [false, false, true]),
    ] {
      for choice, restarts in Restarts.all {
        body = json.object().put("pattern", "{restarts}/{pattern}").put("restarts", restarts)
        reply = bakery.bookkeeper.post("{bakery.path}/numberings", body.finish())
        expect reply.status() == if allowed[choice] { 201 } else { 400 }
        expect allowed[choice] or reply.text_at("field") == "restarts"
      }

      _ = bakery.add_numbering(pattern)
      listed = json.decode<Listed>(bakery.read("/numberings").body)
      expect listed.items.last()?.restarts
        == [Restarts.monthly, :monthly, :yearly, :yearly, :never][at]
    }
  })
}

test "of two numbers with one count, the second is refused, in one batch or in two at once" {
  with_server(() => {
    bakery = office.add_client("Bakery")
    _ = bakery.add_numbering(dated, restarts: "never")
    rivals: List<Str> = ["FV/7/12/2026", "FV/7/01/2027"]
    expect bakery.sell_dated([rivals[0], rivals[0], rivals[1]]).text_at("field")
      == "documents[2].number"
    expect bakery.read("/documents").int_at("items.size") == 0

    statuses = tasks.map_index(2, at => bakery.sell_dated([rivals[at]]).status())
    expect statuses.sorted() == [200, 400]

    // A withdrawal frees the count.
    expect bakery.withdraw(1).status() == 204
    expect bakery.sell_dated(["FV/7/02/2027"]).status() == 200
  })
}

test "a bookkeeper's change of restarts regroups just that numbering, even in a closed month" {
  with_server(() => {
    bakery = office.add_seller("Bakery")
    id = bakery.add_numbering(dated)
    _ = bakery.sell_dated(["FV/1/12/2026", "FV/3/01/2027"])
    bakery.sell([(1, "2027-02-01"), (3, "2027-02-02")])
    expect bakery.excuse("2027-02", office.gap(2, 2)).status() == 201
    expect bakery.close("2026-12").status() == 204

    for other in [bakery.owner, partner()] {
      expect Business { ..bakery, bookkeeper: other }.set_restarts(id, "never").status() == 403
    }

    expect bakery.set_restarts(1, "yearly").text_at("field") == "restarts"
    expect bakery.set_restarts(id + 1, "never").status() == 404
    expect bakery.set_restarts(id, "never").status() == 204

    expect bakery.read("/numberings").text_at("items.1.restarts") == "never"
    expect bakery.read("/documents").text_at("items.0.series") == dated
    expect bakery.list("2026-12").state == :closed
    expect bakery.line_ids("2026-12") == ["numbers-2-2-{dated} missing"]
    expect bakery.lines("2027-02") == ["Sales invoice FV/2: excused"]
  })
}

test "restarts can't change while a decision on the numbers stands" {
  with_server(() => {
    bakery = office.add_client("Bakery", first_month: "2026-07")
    id = bakery.add_numbering(dated)
    expect bakery.read("/numberings").text_at("items.0.restarts") == "monthly"
    _ = bakery.sell_dated(["FV/15/07/2026", "FV/18/08/2026"])
    expect bakery.line_ids("2026-07") == [`numbers-1-14-FV/{n}/07/2026 missing`]
    expect bakery.line_ids("2026-08") == [`numbers-1-17-FV/{n}/08/2026 missing`]

    excuse = office.created(bakery.excuse("2026-07", `numbers-1-14-FV/{n}/07/2026`))
    refusal = bakery.set_restarts(id, "yearly")
    expect refusal.status() == 409 and refusal.text_at("code") == "decided"
    expect bakery.set_restarts(id, "monthly").status() == 204

    expect bakery.undo(excuse).status() == 204
    expect bakery.set_restarts(id, "yearly").status() == 204
    for month in ["2026-07", "2026-08"] {
      expect bakery.line_ids(month) == [`numbers-16-17-FV/{n}/{MM}/2026 missing`]
    }
  })
}

test "a batch and a change of restarts that race never leave two invoices with one count" {
  with_server(() => {
    bakery = office.add_client("Bakery")
    id = bakery.add_numbering(dated)
    _ = bakery.sell_dated(["FV/1/11/2026"])
    statuses = simulate(only: [], () => tasks.map_index(2, i => {
      if i == 0 { return bakery.set_restarts(id, "yearly").status() }
      bakery.sell_dated(["FV/1/12/2026"]).status()
    }))

    expect statuses == [204, 400] or statuses == [409, 200]
  })
}
