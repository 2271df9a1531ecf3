fn place(pattern: Str, number: Str) -> Place? {
  (Pattern.read(pattern) else panic("that's a pattern")).place_of(number)
}

const monthly: Str = `FV/{n}/{MM}/{YYYY}`

test "a number has one place, however it's typed" {
  expect place(monthly, each("FV/12/03/2027", "fv 0012-3-2027"))
    == Place { series: `FV/{n}/03/2027`, position: 12 }
  expect place(`{YY}-A{n}`, "07/a/5") == Place { series: `07-A{n}`, position: 5 }
  expect place(`{n}`, "20270001") == Place { series: `{n}`, position: 20270001 }
}

test "a number of another shape has no place" {
  expect place(
    monthly,
    each("FZ/1/3/2027", "FV/1/13/2027", "FV/1/3/27", "FV/1/2027", "FV/A/3/2027", "FV/1/3/2027/A"),
  ) is none
  expect place(`{n}`, each("1000000000000000", "99999999999999999999999")) is none
}

test "a pattern that no number could fit is refused" {
  expect Pattern.read(
    each("FV", `{n}/{n}`, `{YYYY}{n}`, `2027{n}`, `{n}/{DD}`, `{n}}`, `{n}/{`, `{n}/{MM}/{MM}`)
  ) is none
}

test "a place's number has that place" (position: Position, prefix: Text) {
  pattern = Pattern.read(prefix + `/{n}/{YYYY}`) else return
  found = pattern.place_of("{prefix}/{position}/2027") else return
  expect found.position == position
  expect pattern.place_of(number_at(found.series, position)) == found
}
