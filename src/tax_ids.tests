fn spelled(text: Str) -> Text? { TaxId.read(text).map(id => "{id}") }

test "a NIP has one spelling" {
  expect spelled(each("5260250995", "526-025-09-95", "pl 526 025 09 95")) == "PL5260250995"
}

test "a foreign id keeps its country" {
  expect spelled("ie 6388047v") == "IE6388047V"
  expect spelled("CHE-116.281.710") == "CHE116281710"
}

test "a mistyped id is refused" {
  expect spelled(each("5260250996", "PL5206250995", "526025099", "52602509955", "", "DE", "DEŁ123"))
    is none
}

test "an id reads back as itself" (text: Text) {
  if TaxId.read(each(text, "DE{text}")) is some(id) { expect TaxId.read("{id}") == id }
}

test "two sellers keep different ids" (one: u32, other: u32) {
  (country, other_country) = (each("DE", "DK"), each("DE", "DK"))
  expect (spelled("{country} 0-{one}") == spelled("{other_country.lower_ascii()}0.{other}"))
    == (country == other_country and one == other)
  expect spelled("{country}10{one}") != spelled("{country}010{one}")
}

// What a request's tax id counts as, if it's accepted.
fn entered(text: Str) -> Text? { EnteredTaxId.of(try TaxId.read(text)).map(id => "{id}") }

type NineDigits = Int where 0 <= it <= 999_999_999

test "no word in front of a NIP makes it another seller's" (start: NineDigits, text: Text) {
  word = text.bytes.filter(byte => byte.is_letter()).utf8_lossy()
  nip = "{start.zero_pad(9)}{each(0..10)}"
  plain = entered(nip) else return
  for label in ["NIP", "NIP UE", "Nr NIP", "VAT ID", "Tax no.", "{word}NIP", "ID no. {word}"] {
    for country in ["", "PL"] {
      expect (entered("{label} {country}{nip}") else plain) == plain
    }
  }
}

test "a usual label makes no id another seller's, and lets no mistyped NIP through" {
  id = each("DE123456789", "ATU12345678", "IE6388047V", "5260250996")
  labeled = entered("{each("NIP", "nip ue", "VAT", "VAT no.", "Tax ID", "USt-IdNr.")} {id}")
  expect labeled is none or labeled == entered(id)
}

test "a foreign id is accepted, even if it begins with more letters or its digits would make a NIP" {
  id = each(
    "ATU12345678",
    "ESB12345678",
    "FRXX123456789",
    "GBGD001",
    "MXGODE561231GR8",
    "NIJ0310000000001",
    "US123456789",
    "SK5260250995",
    "MYC5260250995",
  )
  expect entered(id) == id
}
