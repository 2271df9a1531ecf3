import keys
import server/access_test { Customer }
import server/request_search
import server/scenarios
import server/test_db
import ./office { Paper, bill, partner, with_server }

with scenarios
with keys.Keys, KeyChecks = office.secrets()

// Takes a client through every kind of line and decision.
fn set_up(name: Str) -> Customer {
  business = office.add_seller(name)
  _ = business.add_numbering(name + `/{n}`)
  line = "supplier-{business.add_supplier("{name}'s power")}"
  business.sell([(1, "2026-12-04"), (4, "2027-01-05")])
  business.sell([(2, "2026-12-05")])
  _ = business.excuse("2026-11", line, reason: "{name} was shut")
  _ = business.close("2026-11")

  receipt = business.submit([
    bill("{name}/1", "2026-11-05").covering("2026-11", "2026-12"),
    bill("{name}/2", "2027-01-05").as_advance(),
    bill("{name}/3", "2027-02-05").settling(["{name}/2"]),
    Paper { ..bill("{name}/4", "2027-02-06"), seller_tax_id: "DE123" },
  ])
  _ = business.confirm("2026-12", line, receipt.int_at("results.0.document_id"))
  _ = business.reject("2027-01", line, receipt.int_at("results.1.document_id"))
  _ = business.withdraw(receipt.int_at("results.3.document_id"))
  for path in ["/months/2027-01", "/documents?issued_in=2027-01", "/suppliers?limit=1"] {
    _ = business.read(path)
  }

  Customer {
    people: [business.owner],
    staff: [business.bookkeeper, partner()],
    staff_only: [
      "/accounts/*",
      "/clients",
      "/overview",
      "/late-documents",
      "/clients/:client/decisions/*",
      "POST PATCH DELETE /clients/:client/numberings/*",
      "POST PATCH /clients/:client/suppliers/*",
      "POST /clients/:client/documents/*",
      "POST /clients/:client/months/*",
    ],
    never_changes: [([business.owner, partner()], "select id, verdict, undone_at from decision")],
  }
}

// This finds each route by itself, including any that's added later.
test "each route keeps clients apart" {
  set_time_limit(10m)
  access_test.run(with_server, set_up, read_rows: test_db.rows)
}

// Each seed's search takes over half a minute.
type FewSeeds = u8 where it < 8

test "no run of requests panics or gets a 500" (seed: FewSeeds) {
  set_time_limit(10m)
  request_search.run(with_server, seed, set_up, requests: 150)
}
