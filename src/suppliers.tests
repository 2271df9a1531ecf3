import keys
import server/scenarios
import ./office { Paper, bill, with_server }

with scenarios
with keys.Keys, KeyChecks = office.secrets()

test "a supplier's bill is requested each month, and proposed for each month that it covers" {
  with_server(() => {
    bakery = office.add_with_supplier("Bakery")
    expect bakery.lines("2026-12") == ["Bill from Power: missing"]

    _ = bakery.submit([
      bill("1", "2027-02-03").covering("2026-12", "2027-01"),
      Paper { ..bill("2", "2026-11-05"), seller_tax_id: "DE123" },
    ])
    for month in ["2026-12", "2027-01"] {
      expect bakery.lines(month) == ["Bill from Power: proposed [1]"]
    }

    for month in ["2026-11", "2027-02"] {
      expect bakery.lines(month) == ["Bill from Power: missing"]
    }

    expect bakery.read("/documents?id=1").int_at("items.size") == 1
    expect bakery.read("/months/2026-10").status() == 404
  })
}

test "a supplier's bills stop after its last month" {
  with_server(() => {
    bakery = office.add_client("Bakery")
    path = "{bakery.path}/suppliers/{bakery.add_supplier("Power")}"
    expect bakery.owner.patch(path, `{"last_month":"2026-12"}`).status() == 403
    expect bakery.bookkeeper.patch(path, `{}`).status() == 400
    expect bakery.bookkeeper.patch(path, `{"last_month":"2026-12"}`).status() == 204
    expect bakery.lines("2026-12").size == 1 and bakery.lines("2027-01").is_empty()

    expect bakery.bookkeeper.patch(path, `{"last_month":null}`).status() == 204
    expect bakery.lines("2027-01").size == 1
  })
}

test "a supplier isn't the client itself, and bills every 1 to 120 months" {
  with_server(() => {
    bakery = office.add_client("Bakery", first_month: "2026-10")
    for (tax_id, every_months, field) in [
      ("DEBakery", 1, "tax_id"),
      ("DE123", 0, "every_months"),
      ("DE123", 121, "every_months"),
    ] {
      body = json.object()
        .put("name", "Power")
        .put("tax_id", tax_id)
        .put("first_month", "2026-10")
        .put("every_months", every_months)
      reply = bakery.bookkeeper.post("{bakery.path}/suppliers", body.finish())
      expect office.refused_on(reply) == field
    }

    expect bakery.read("/suppliers").int_at("items.size") == 0
  })
}
