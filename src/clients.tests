import keys
import server/scenarios
import ./office { partner, with_server }

with scenarios
with keys.Keys, KeyChecks = office.secrets()

test "a client sees itself, and staff see every client" {
  with_server(() => {
    (bakery, garage) = (office.add_client("Bakery"), office.add_client("Garage"))
    expect bakery.owner.get(bakery.path).text_at("name") == "Bakery"
    expect bakery.owner.get(garage.path).status() == 404
    expect bakery.owner.get("/clients").status() == 403
    expect bakery.bookkeeper.get(garage.path).text_at("first_month") == "2026-11"
    expect partner().get("/clients").int_at("items.size") == 2
    expect partner().get("/clients/99").status() == 404
  })
}

fn add(tax_id: Str, first_month: Str = "2027-01") -> Int {
  body = json.object().put("name", "Bakery").put("tax_id", tax_id).put("first_month", first_month)
  partner().post("/clients", body.finish()).status()
}

test "a client is added once, however its tax id is spelled" {
  with_server(() => {
    expect add("5260250995") == 201 and add("PL 526-025-09-95") == 409
    expect add("5260250996") == 400 and add("DE123456789", first_month: "0207-01") == 400
  })
}

test "a client's account names a client, and no other account does" {
  with_server(() => {
    _ = office.add_client("Bakery")
    for body in [
      `{"name":"Ann","role":"client"}`,
      `{"name":"Ann","role":"client","client_id":99}`,
      `{"name":"Ann","role":"bookkeeper","client_id":1}`,
    ] {
      expect partner().post("/accounts", body).status() == 400
    }
  })
}
