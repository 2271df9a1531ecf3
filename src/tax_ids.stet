// Tax ids, in one spelling each, so that two can be compared.

// A country's two letters and then its own number, as in PL5260250995 or IE6388047V.
pub type TaxId { code: Text }

pub TaxId is Equal

pub TaxId is Shown {
  fn text(self) -> Text { @code }
}

pub TaxId is FromText {
  misfit = "must be a valid NIP, or a foreign tax id that begins with its country's two letters"

  fn read(text: Str) -> TaxId? {
    bare = text.upper_ascii().replace(" ", "").replace("-", "").replace(".", "")
    if not 4 <= bare.size <= 32 { return none }
    if not bare.bytes.all(byte => byte.is_digit() or byte.is_letter()) { return none }

    is_foreign = bare[0].is_letter() and bare[1].is_letter() and not bare.starts_with("PL")
    if is_foreign { return TaxId { code: bare } }

    nip = bare.trim_prefix("PL")
    if is_valid_nip(nip) { TaxId { code: "PL{nip}" } } else { none }
  }
}

// A label that's copied along with an id, as in NIP 5260250995, reads as a foreign country. Stored
// ids may have one and still have to load, so it's only refused in requests.
pub type EnteredTaxId = TaxId where not it.has_label(), "must have no label, such as NIP or VAT"

const labels: [Str; 4] = ["NIP", "VAT", "TAX", "USTID"]

pub fn TaxId.has_label(self) -> Bool {
  letters = @code.bytes.find_where(byte => byte.is_digit()) else @code.size

  // Some countries' own numbers are a letter and ten digits.
  labels.any(label => @code.starts_with(label))
    or (letters > 3 and is_valid_nip(@code.bytes[letters..]))
}

const nip_weights = [6, 5, 7, 2, 3, 4, 5, 6, 7]

// The last of a NIP's ten digits checks the others, which catches a slip in typing it.
fn is_valid_nip(nip: [u8]) -> Bool {
  digits = nip.filter_map(byte => byte.to_digit(10))
  if nip.size != 10 or digits.size != 10 { return false }

  var sum = 0
  for at, weight in nip_weights { sum += weight * digits[at] }

  sum % 11 == digits[9]
}
