// Invoice numbers, which people type in many ways: FV/007/2027 is also "fv 7-2027".
import unicode

pub type Number = Text
  where it.char_count() <= 100 and not groups(it).is_empty(),
    "must have a letter or a digit, and at most 100 characters"

// Two numbers are the same if they have the same key.
pub fn key(number: Str) -> Text { groups(number).join("/") }

type Class = digit | letter | separator

fn class_of(char: Char) -> Class {
  if char.is_digit() { :digit } else if unicode.is_letter(char) { :letter } else { :separator }
}

// Returns a number's runs of letters, in upper case, and of digits, without leading zeros.
pub fn groups(number: Str) -> List<Text> {
  var found = List<Text>(), previous = Class.separator
  for char in unicode.upper(unicode.nfkc(number)).chars {
    class = class_of(char)
    if class != :separator {
      if class != previous { found.push("") }
      edit group = found[found.size - 1]
      if group == "0" { group.clear() }
      group.push_char(char)
    }

    previous = class
  }

  found
}
