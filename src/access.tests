import keys
import server/access_test { Customer }
import server/request_search
import server/scenarios
import server/test_db
import server/two_worlds
import ./office { Paper, bill, partner, with_server }

with scenarios
with keys.Keys, KeyChecks = office.secrets()

// Takes a client through every kind of line and decision.
fn set_up(name: Str) -> Customer {
  business = office.add_seller(name)
  for month in ["2026-10", "2026-11"] { _ = business.set_first_month(month) }
  _ = business.set_restarts(business.add_numbering(name + `/{n}/{YY}`), "never")
  line = "supplier-{business.add_supplier("{name}'s power")}"
  business.sell([(1, "2026-12-04"), (4, "2027-01-05")])
  business.sell([(2, "2026-12-05")])
  _ = business.excuse("2026-11", line, reason: "{name} was shut")
  _ = business.close("2026-11")

  receipt = business.submit([
    bill("{name}/1", "2026-11-05").covering("2026-11", "2026-12"),
    bill("{name}/2", "2027-01-05").as_advance(),
    bill("{name}/3", "2027-02-05").settling(["{name}/2"]),
    Paper { ..bill("{name}/4", "2027-02-06"), seller_tax_id: "DE123" },
  ])
  _ = business.confirm("2026-12", line, receipt.int_at("results.0.document_id"))
  _ = business.reject("2027-01", line, receipt.int_at("results.1.document_id"))
  cheaper = Paper { ..bill("{name}/1", "2026-11-05").covering("2026-11", "2026-12"), gross: 7 }
  _ = business.amend(receipt.int_at("results.0.document_id"), cheaper, reason: "{name} slipped")
  _ = business.submit([bill("{name}/1", "2027-01-08")])
  _ = business.undo(office.created(business.excuse("2027-02", line)))
  _ = business.withdraw(receipt.int_at("results.3.document_id"))
  business.set_last_month("2027-06")
  for path in ["/months/2027-01", "/documents?issued_in=2027-01", "/suppliers?limit=1"] {
    _ = business.read(path)
  }

  Customer {
    people: [business.owner],
    staff: [business.bookkeeper, partner()],
    staff_only: [
      "/accounts/*",
      "/clients",
      "PATCH /clients/:client",
      "/overview",
      "/late-documents",
      "/late-amendments",
      "POST /clients/:client/amendments/*",
      "/clients/:client/decisions/*",
      "POST PATCH DELETE /clients/:client/numberings/*",
      "POST PATCH /clients/:client/suppliers/*",
      "POST /clients/:client/documents/*",
      "POST /clients/:client/months/*",
    ],
    refused: [(business.bookkeeper, "PATCH /clients/:client")],
    never_changes: [
      (
        [business.owner, business.bookkeeper],
        "select id, first_month, last_month from client where last_month is not null",
      ),
      ([business.owner, partner()], "select id, verdict, undone_at from decision"),
      ([business.owner, partner()], "select id, before, after from amendment"),
    ],
  }
}

// This finds each route by itself, including any that's added later.
test "each route keeps clients apart" {
  set_time_limit(10m)
  access_test.run(with_server, set_up, read_rows: test_db.rows)
}

// Ids come from counters that all clients share, so both worlds add as many rows.
test "no reply to one client depends on what another's documents say" {
  set_time_limit(5m)
  two_worlds.run(with_server, worlds => {
    (bakery, garage) = (office.add_seller("Bakery"), office.add_seller("Garage"))
    _ = garage.add_supplier("Power")
    garage.sell([(1, "2027-01-04"), (3, "2027-01-06")])
    _ = garage.submit([bill("Z/1", "2027-01-05").as_advance()])

    // These would settle each of the garage's lines, if they were its own.
    alike: List<Paper> = [bill("E/1", "2027-01-05"), bill("K/1", "2027-01-07").settling(["Z/1"])]
    sales = [bakery.invoice("FV/2", "2027-01-05"), bakery.invoice("FV/9", "2027-01-09")]
    _ = worlds.secretly_either(
      owner: bakery.owner,
      outsiders: [garage.owner, scenarios.anonymous()],
      () => bakery.submit(alike + sales),
      () => bakery.submit(List.filled_by(4, at => bill("X/{at}", "2026-11-05"))),
    )

    _ = garage.submit(alike + [garage.invoice("FV/4", "2027-01-08")])
    worlds.also_get(["{garage.path}/months/2027-01", "{bakery.path}/months/2027-01"])
  })
}

// Each seed's search takes over half a minute.
type FewSeeds = u8 where it < 8

test "no run of requests panics or gets a 500" (seed: FewSeeds) {
  set_time_limit(10m)
  request_search.run(with_server, seed, set_up, requests: 150)
}
