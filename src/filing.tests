// Stored keys have to stay valid. `printf %s TEXT | sha256sum` gives this one, from the text
// "DE123 K/1 final Z/1,Z/2 2027-01-05 2026-11 2026-12 -7.50 EUR".
test "a version's key has all of its details, and never changes" {
  details = `{"kind":"final","settles":["Z/1","Z/2"],"issued_on":"2027-01-05",`
    + `"covers_from":"2026-11","covers_to":"2026-12","gross":-7.5,"currency":"EUR"}`
  document = Content {
    identity: Identity { seller_tax_id: "DE123", number_key: "K/1" },
    number: "k-01",
    details: json.decode<Details>(details),
  }

  expect document.version_key()
    == "774a091e68c6bfacaf66c13a6a2d82af8dbd97dc223ca808cc3042ffd30c439c"
}
