import keys
import server/scenarios
import ./office { partner, with_server }

with scenarios
with keys.Keys, KeyChecks = office.secrets()

test "a sales invoice has to fit one of its client's numberings" {
  with_server(() => {
    bakery = office.add_client("Bakery")
    invoice = bakery.invoice("FV/07/2027", "2027-01-05")
    expect bakery.submit([invoice]).text_at("field") == "documents[0].number"

    _ = bakery.add_numbering(`FV/{n}/{YYYY}`)
    _ = bakery.add_numbering(`FV/{MM}/{n}`)
    expect bakery.submit([invoice]).status() == 200
    listed = bakery.read("/documents")
    expect listed.text_at("items.0.series") == `FV/{n}/2027`
    expect listed.int_at("items.0.position") == 7
  })
}

test "a bookkeeper adds a numbering, and can remove it until it's used" {
  with_server(() => {
    bakery = office.add_client("Bakery")
    (path, body) = ("{bakery.path}/numberings", `{"pattern":"{n}"}`)
    expect bakery.owner.post(path, body).status() == 403
    expect partner().post(path, body).status() == 403

    (used, unused) = (bakery.add_numbering(`{n}`), bakery.add_numbering(`A{n}`))
    expect bakery.bookkeeper.post(path, body).status() == 409
    _ = bakery.submit([bakery.invoice("1", "2027-01-05")])
    expect bakery.bookkeeper.delete("{path}/{used}").status() == 409
    expect bakery.bookkeeper.delete("{path}/{unused}").status() == 204
    expect bakery.read("/numberings").body == `{"items":[{"id":1,"pattern":"{n}"}]}`
  })
}
