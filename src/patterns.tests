fn place(pattern: Str, number: Str, restarts: Restarts? = none) -> Place? {
  read = Pattern.read(pattern) else panic("that's a pattern")
  read.place_of(number, restarts else read.default_restarts())
}

const monthly: Str = `FV/{n}/{MM}/{YYYY}`

test "a number has one place, however it's typed" {
  expect place(monthly, each("FV/12/03/2027", "fv 0012-3-2027"))
    == Place { series: `FV/{n}/03/2027`, position: 12, period: YearMonth { year: 2027, month: 3 } }
  expect place(`{YY}-A{n}`, "07/a/5")
    == Place { series: `07-A{n}`, position: 5, period: YearMonth { year: 2007, month: 1 } }
  expect place(`{n}`, "20270001") == Place { series: `{n}`, position: 20270001 }
}

test "a series' name has just the date parts that restart its count" {
  expect Restarts.all.filter_map(restarts => place(monthly, "FV/12/03/2027", restarts)?.series)
    == [`FV/{n}/03/2027`, `FV/{n}/{MM}/2027`, `FV/{n}/{MM}/{YYYY}`]
  expect place(`{n}/{MM}/{YY}`, "12/3/27", :yearly)?.series == `{n}/{MM}/27`
}

fn start(pattern: Str, number: Str, restarts: Restarts, first_month: Str) -> Text? {
  first = YearMonth.parse(first_month) else panic("that's a month")
  place(pattern, number, restarts)?.start(Term { first, last: none }).map(month => "{month}")
}

test "a series has a start if it restarts, names its year, and begins in the office's time" {
  expect start(monthly, "FV/4/03/2027", :monthly, "2027-03") == "2027-03"
  expect start(monthly, "FV/4/03/2027", :monthly, "2027-04") is none
  expect start(monthly, "FV/4/03/2027", :yearly, "2027-01") == "2027-01"
  expect start(monthly, "FV/4/03/2027", :yearly, "2027-02") is none
  expect start(monthly, "FV/4/03/2027", :never, "2000-01") is none
  expect start(`{n}/{MM}`, "4/03", :monthly, "2000-01") is none
  expect start(`{YY}/{MM}/{n}`, "99/12/4", :monthly, "2027-01") == "2099-12"
  expect start(`{n}/{YY}/{YYYY}`, "4/26/2027", :yearly, "2000-01") == "2027-01"
  expect start(`{n}/{YYYY}/{YY}`, "4/2027/26", :yearly, "2000-01") == "2027-01"
}

test "a number of another shape has no place" {
  expect place(
    monthly,
    each("FZ/1/3/2027", "FV/1/13/2027", "FV/1/3/27", "FV/1/2027", "FV/A/3/2027", "FV/1/3/2027/A"),
  ) is none
  expect place(`{n}`, each("1000000000000000", "99999999999999999999999")) is none
}

test "a pattern that no number could fit is refused" {
  expect Pattern.read(
    each("FV", `{n}/{n}`, `{YYYY}{n}`, `2027{n}`, `{n}/{DD}`, `{n}}`, `{n}/{`, `{n}/{MM}/{MM}`)
  ) is none
}

test "a place's number has that place" (position: Position, prefix: Text) {
  pattern = Pattern.read(prefix + `/{n}/{YYYY}`) else return
  found = pattern.place_of("{prefix}/{position}/2027", :yearly) else return
  expect found.position == position
  expect pattern.place_of(number_at(found.series, position), :yearly) == found
}

type Small = Int where 0 <= it <= 13

// If two keys had one place, the second would be refused, though each date part restarts the count.
test "two numbers have one place just when they have one key" (one: [Small; 3], other: [Small; 3]) {
  patterns = [`{n}/{MM}/{YY}`, `{MM}/{n}/{YY}`, `{n}/01/{YY}`, `{n}/{YY}/{MM}`]
  (pattern, other_pattern) = (patterns[each(0..4)], patterns[each(0..4)])
  number = "{one[0]}/{one[1]}/{one[2]}"
  found = place(pattern, number) else return

  for changed in 0..=3 {
    parts = List.filled_by(3, at => if at == changed { other[at] } else { one[at] })
    retyped = parts.map(part => "0{part}").join("-")
    is_same_key = numbers.key(retyped) == numbers.key(number)
    expect (place(pattern, retyped) == found) == is_same_key
    expect is_same_key or place(other_pattern, retyped) != found
  }
}
