import sim

test "case, separators and leading zeros don't make another number" {
  expect key(each("FV/007/2027", " fv 7-2027 ", "FV7.2027", "ＦＶ/７/2027")) == "FV/7/2027"
  expect key("łódź/000/100") == "ŁÓDŹ/0/100"
}

expect key("1/23") != key("12/3")
expect key("FV/7") != key("FV/7A")
expect Number.of(" / ") is none

test "a key is its own key" (number: Text) { expect key(key(number)) == key(number) }

test "a number is refused if its key would leave out a numeral or a letter's mark" {
  expect Number.of(each("FV/٧", "FV/٨", "कि/1", "का/1", "二〇一", "FV/❶")) is none
}

test "a number is refused if a character that can't be seen would split it" {
  expect Number.of(each("FV/1\u{ad}23", "F\u{200b}V/123")) is none
}

test "an accent that's on no letter, or that joins its letter, is accepted" {
  expect Number.of(each("FV´7", "FV\u{fe0f}/7", "ło\u{301}dź/7", "ＦＶ/７", "СЧ-7")) is not none
}

// A number as its issuer means it. There are few letters, so that two numbers are often alike.
table Letter | upper: Str | lower: Str {
  a          | "A"        | "a"
  l          | "L"        | "l"
  barred_l   | "Ł"        | "ł"
  o          | "O"        | "o"
  acute_o    | "Ó"        | "o\u{301}"
}

type Word = List<Letter> where 1 <= it.size <= 3
type Group = word(Word) | figure(u64)

// Returns one of the ways in which someone might type the number.
fn typed(number: [Group]) -> Text {
  var text = ""
  for at, group in number {
    would_run_on = at > 0 and (group is :word(_)) == (number[at - 1] is :word(_))
    if would_run_on or Sim.below(2) == 0 { text.add(sim.one_of(["/", "-", ".", " ", "_", " – "])) }

    match group {
      :word(letters) => for letter in letters { text.add(sim.one_of([letter.upper, letter.lower])) }
      :figure(value) => text.add("{"0".repeat(Sim.below(3))}{value}")
    }
  }

  text
}

test "two numbers have one key just when they're one number" (one: [Group], other: [Group]) {
  expect key(typed(one)) == key(typed(one))
  expect (key(typed(one)) == key(typed(other))) == (one == other)
}

test "numbers that differ in one place have different keys" (
  before: [Group],
  one: Group,
  other: Group,
  after: [Group],
) {
  is_same = key(typed(before + [one] + after)) == key(typed(before + [other] + after))
  expect is_same == (one == other)
}

test "no two short numbers share a key" {
  var few: List<Group> = [:word([:o]), :word([:acute_o]), :word([:o, :o])]
  for value in [0, 1, 2, 10, 11, 12, 100, 101, 110] { few.push(:figure(u64(value))) }

  var all = List<List<Group>>()
  for first in few {
    all.push([first])
    for second in few {
      all.push([first, second])
      for third in few { all.push([first, second, third]) }
    }
  }

  expect Set.of(all.map(number => key(typed(number)))).size == all.size
}

test "no script's letter or numeral drops out of an accepted number's key" {
  for code in 0..0x20000 {
    char = Char.of(u32(code)) else continue
    if unicode.category(char).label[0] is not 'L' | 'N' { continue }

    // A variant of other characters, as ² is, counts as those do.
    if unicode.nfkc("{char}") != "{char}" { continue }
    if Number.of("FV/{char}") is some(number) { expect key(number) != "FV" }
  }
}

test "no invisible character changes an accepted number's key" {
  for code in 0..0xe1000 {
    char = Char.of(u32(code)) else continue
    is_control = (code < 32 or 127 <= code < 160) and not char.is_space()
    if not is_control and not unicode.is_default_ignorable(char) { continue }

    plain = "FV/123"
    for at in 0..=plain.size {
      pasted = Number.of("{plain[..at]}{char}{plain[at..]}") else continue
      expect key(pasted) == plain
    }
  }
}

test "an invisible character that changes nothing is accepted" {
  expect Number.of(each("\u{feff}FV/123", "FV/\u{200b}123", "\u{202a}FV/123\u{202c}", "FV/1\t23\n"))
    is not none
}
