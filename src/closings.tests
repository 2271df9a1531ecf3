import json
import keys
import tasks
import time
import server/scenarios
import ./office { bill, partner, with_server }

with scenarios
with keys.Keys, KeyChecks = office.secrets()

test "a month closes once every required line is matched or excused, and not on a proposal" {
  with_server(() => {
    bakery = office.add_seller("Bakery")
    _ = bakery.add_supplier("Power")
    _ = bakery.add_supplier("Now and then", is_required: false)
    _ = bakery.submit([bill("1", "2027-01-30"), bill("Z/1", "2026-12-01").as_advance()])
    bakery.sell([(1, "2027-01-04"), (3, "2027-01-05")])

    expect bakery.close("2027-01").text_at("code") == "blocked"
    expect bakery.excuse("2027-01", "advance-2").status() == 201
    expect bakery.excuse("2027-01", office.gap(2, 2)).status() == 201
    expect bakery.close("2027-01").text_at("code") == "blocked"

    expect bakery.confirm("2027-01", "supplier-1", 1).status() == 204
    expect bakery.list("2027-01").state == :ready
    expect bakery.owner.post("{bakery.path}/months/2027-01/close", "").status() == 403
    expect partner().post("{bakery.path}/months/2027-01/close", "").status() == 204
    expect bakery.list("2027-01").state == :closed
    expect bakery.close("2027-01").text_at("code") == "already_closed"
  })
}

test "a month can't close before it has ended" {
  with_server(() => {
    bakery = office.add_client("Bakery")
    expect bakery.close("2027-03").text_at("code") == "not_ended"
    expect bakery.close("2026-10").status() == 404
    expect bakery.close("2027-02").status() == 204
  })
}

test "a month can close from midnight in Poland" {
  with_server(() => {
    bakery = office.add_client("Bakery")
    midnight = time.parse("2027-04-01T00:00:00+02:00") else panic("that's a timestamp")
    scenarios.move_clock(midnight - 1m - Clock.now())
    expect bakery.close("2027-03").text_at("code") == "not_ended"
    scenarios.move_clock(1m)
    expect bakery.close("2027-03").status() == 204
  })
}

test "one client's paperwork neither blocks nor closes another's month" {
  with_server(() => {
    (bakery, garage) = (office.add_client("Bakery"), office.add_client("Garage"))
    _ = bakery.add_supplier("Power")
    expect garage.close("2027-01").status() == 204
    expect bakery.close("2027-01").text_at("code") == "blocked"
  })
}

test "a change of suppliers can't rewrite a closed month's list" {
  with_server(() => {
    bakery = office.add_client("Bakery")
    path = "{bakery.path}/suppliers/{bakery.add_supplier("Power")}"
    expect bakery.excuse("2026-12", "supplier-1").status() == 201
    expect bakery.close("2026-12").status() == 204

    expect bakery.bookkeeper.patch(path, `{"last_month":"2026-11"}`).status() == 409
    expect bakery.bookkeeper.patch(path, `{"last_month":"2026-12"}`).status() == 204
    for (first_month, status) in [("2026-12", 409), ("2027-01", 201)] {
      body =
        json.object().put("name", "Gas").put("tax_id", "DE1234").put("first_month", first_month)
      expect bakery.bookkeeper.post("{bakery.path}/suppliers", body.finish()).status() == status
    }
  })
}

test "a month doesn't close past a supplier that's being added at the same time" {
  with_server(() => {
    bakery = office.add_client("Bakery")
    gas = `{"name":"Gas","tax_id":"DE1234","first_month":"2027-01"}`
    statuses = simulate(only: [], () => tasks.map_index(2, i => {
      if i == 0 { return bakery.close("2027-01").status() }
      bakery.bookkeeper.post("{bakery.path}/suppliers", gas).status()
    }))

    expect statuses == [204, 409] or statuses == [409, 201]
  })
}
