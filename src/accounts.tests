import keys
import tasks
import server/scenarios { anonymous }
import ./office { add_bookkeeper, partner, with_server }

with scenarios
with Keys, keys.KeyChecks = office.secrets()

fn add_partner(name: Str) -> scenarios.TestClient {
  body = json.object().put("name", name).put("role", "partner").finish()
  office.sign_in(name, office.created(partner().post("/accounts", body)))
}

test "only a partner manages accounts" {
  with_server(() => {
    basia = add_bookkeeper("Basia")
    expect anonymous().get("/accounts").status() == 401
    expect basia.get("/accounts").status() == 403
    expect basia.post("/accounts", `{"name":"Me","role":"partner"}`).status() == 403
    expect basia.post("/accounts/1/token", "").status() == 403
    expect basia.delete("/accounts/1/token").status() == 403
    expect partner().get("/accounts").json_at("items.1")
      == `{"id":2,"name":"Basia","role":"bookkeeper"}`
  })
}

test "a token ends when it's replaced or revoked" {
  with_server(() => {
    id = office.created(partner().post("/accounts", `{"name":"Piotr","role":"partner"}`))
    (first, second) = (office.sign_in("first", id), office.sign_in("second", id))
    expect first.get("/accounts").status() == 401 and second.get("/accounts").status() == 200
    expect partner().delete("/accounts/{id}/token").status() == 204
    expect second.get("/accounts").status() == 401
  })
}

test "a request that's held open past its token's end can't get a new token" {
  with_server(() => {
    id = office.created(partner().post("/accounts", `{"name":"Piotr","role":"partner"}`))
    (piotr, path) = (office.sign_in("Piotr", id), "/accounts/{id}/token")
    statuses = tasks.map_index(2, i => {
      if i == 0 { return piotr.with_slow_body(2s).post(path, `{ }`).status() }
      scenarios.wait(1s)
      partner().delete(path).status()
    })

    expect statuses == [401, 204]
  })
}

test "a token that has been revoked or replaced changes no account, even in a request under way" {
  (method, path, body) = each(
    ("POST", "/accounts", `{"name":"Back door","role":"partner"}`),
    ("POST", "/accounts/2/token", `{ }`),
    ("POST", "/accounts/3/token", `{ }`),
    ("DELETE", "/accounts/3/token", `{ }`),
  )

  // Piotr's account is 2. If another's token ends, his request goes through.
  (ending, ended) = (each("DELETE", "POST"), each(2, 3))

  with_server(() => {
    piotr = add_partner("Piotr")
    _ = add_bookkeeper("Basia")
    statuses = tasks.map_index(2, i => {
      if i == 0 {
        return piotr.with_slow_body(2s).call(method, path, body).status()
      }

      scenarios.wait(1s)
      partner().call(ending, "/accounts/{ended}/token", "").status()
    })

    success = if method == "POST" { 201 } else { 204 }
    expect statuses[0] == if ended == 2 { 401 } else { success }
  })
}

test "of two partners who revoke each other at once, just one succeeds" {
  with_server(() => {
    partners = [add_partner("Piotr"), add_partner("Anna")]
    statuses = simulate(only: [], () => tasks.map_index(2, i => {
      partners[i].with_slow_body(1s).call("DELETE", "/accounts/{3 - i}/token", `{ }`).status()
    }))

    expect statuses.sorted() == [204, 401]
  })
}

test "any account's token stops working just when ending it succeeds" {
  (method, id) = (each("DELETE", "POST"), each(1..=4))
  with_server(() => {
    bakery = office.add_client("Bakery")
    holders = [partner(), bakery.owner, bakery.bookkeeper, add_partner("Piotr")]
    has_ended = holders[3].call(method, "/accounts/{id}/token", "").status() is 201 | 204
    for at, holder in holders {
      expect holder.get(bakery.path).status() == if has_ended and at + 1 == id { 401 } else { 200 }
    }

    expect has_ended or id == 1
  })
}

test "the admin's token is a setting, which no request can revoke or replace" {
  with_server(() => {
    expect partner().delete("/accounts/1/token").status() == 409
    expect partner().post("/accounts/1/token", "").status() == 409
  })
}
