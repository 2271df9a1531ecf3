fn spelled(text: Str) -> Text? { TaxId.read(text).map(id => "{id}") }

test "a NIP has one spelling" {
  expect spelled(each("5260250995", "526-025-09-95", "pl 526 025 09 95")) == "PL5260250995"
}

test "a foreign id keeps its country" {
  expect spelled("ie 6388047v") == "IE6388047V"
  expect spelled("CHE-116.281.710") == "CHE116281710"
}

test "a mistyped id is refused" {
  expect spelled(each("5260250996", "PL5206250995", "526025099", "52602509955", "", "DE", "DEŁ123"))
    is none
}

test "an id reads back as itself" (text: Text) {
  if TaxId.read(each(text, "DE{text}")) is some(id) { expect TaxId.read("{id}") == id }
}

test "two sellers keep different ids" (one: u32, other: u32) {
  (country, other_country) = (each("DE", "DK"), each("DE", "DK"))
  expect (spelled("{country} 0-{one}") == spelled("{other_country.lower_ascii()}0.{other}"))
    == (country == other_country and one == other)
  expect spelled("{country}10{one}") != spelled("{country}010{one}")
}
