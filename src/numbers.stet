// Invoice numbers, which people type in many ways: FV/007/2027 is also "fv 7-2027".
import unicode

pub type Number = Text
  where it.char_count() <= 100 and not groups(it).is_empty(),
    "must have a letter or a digit, and at most 100 characters",
    fits_key(it), "must be written with letters and the digits 0 to 9, with no loose accents",
    looks_like_its_key(it), "must have no invisible characters"

// Two numbers are the same if they have the same key.
pub fn key(number: Str) -> Text { groups(number).join("/") }

type Class = digit | letter | separator

fn class_of(char: Char) -> Class {
  if char.is_digit() { :digit } else if unicode.is_letter(char) { :letter } else { :separator }
}

fn normalized(number: Str) -> Text { unicode.upper(unicode.nfkc(number)) }

// A key takes other scripts' numerals and marks for separators, so two numbers that differed only
// in those would count as one. Stored keys can't change, so such a number is refused instead.
fn fits_key(number: Str) -> Bool {
  if number.is_ascii() { return true }

  var previous = Class.separator
  for char in normalized(number).chars {
    is_meaningful = match unicode.category(char) {
      :decimal_number | :letter_number | :other_number => true
      :nonspacing_mark | :spacing_mark =>
        previous != :separator and not unicode.is_default_ignorable(char)
      else => false
    }

    class = class_of(char)
    if is_meaningful and class == :separator { return false }
    previous = class
  }

  true
}

// A key takes a soft hyphen or the like for a separator, so a number that was pasted with one would
// differ from the same number typed.
fn looks_like_its_key(number: Str) -> Bool {
  var visible = ""
  for char in number.chars {
    is_control = unicode.category(char) == :control and not char.is_space()
    if not is_control and not unicode.is_default_ignorable(char) { visible.push_char(char) }
  }

  visible == number or key(visible) == key(number)
}

// Returns a number's runs of letters, in upper case, and of digits, without leading zeros.
pub fn groups(number: Str) -> List<Text> {
  var found = List<Text>(), previous = Class.separator
  for char in normalized(number).chars {
    class = class_of(char)
    if class != :separator {
      if class != previous { found.push("") }
      edit group = found[found.size - 1]
      if group == "0" { group.clear() }
      group.push_char(char)
    }

    previous = class
  }

  found
}
