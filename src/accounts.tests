import keys
import tasks
import server/scenarios { anonymous }
import ./office { add_bookkeeper, partner, with_server }

with scenarios
with Keys, keys.KeyChecks = office.secrets()

test "only a partner manages accounts" {
  with_server(() => {
    basia = add_bookkeeper("Basia")
    expect anonymous().get("/accounts").status() == 401
    expect basia.get("/accounts").status() == 403
    expect basia.post("/accounts", `{"name":"Me","role":"partner"}`).status() == 403
    expect basia.post("/accounts/1/token", "").status() == 403
    expect basia.delete("/accounts/1/token").status() == 403
    expect partner().get("/accounts").json_at("items.1")
      == `{"id":2,"name":"Basia","role":"bookkeeper"}`
  })
}

test "a token ends when it's replaced or revoked" {
  with_server(() => {
    id = office.created(partner().post("/accounts", `{"name":"Piotr","role":"partner"}`))
    (first, second) = (office.sign_in("first", id), office.sign_in("second", id))
    expect first.get("/accounts").status() == 401 and second.get("/accounts").status() == 200
    expect partner().delete("/accounts/{id}/token").status() == 204
    expect second.get("/accounts").status() == 401
  })
}

test "a request that's held open past its token's end can't get a new token" {
  with_server(() => {
    id = office.created(partner().post("/accounts", `{"name":"Piotr","role":"partner"}`))
    (piotr, path) = (office.sign_in("Piotr", id), "/accounts/{id}/token")
    statuses = tasks.map_index(2, i => {
      if i == 0 { return piotr.with_slow_body(2s).post(path, `{ }`).status() }
      scenarios.wait(1s)
      partner().delete(path).status()
    })

    expect statuses == [401, 204]
  })
}
