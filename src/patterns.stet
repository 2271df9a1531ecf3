// The patterns of a client's sales invoice numbers, such as FV/{n}/{MM}/{YYYY}. A pattern says
// which part of a number counts up. The parts that restart the count name the series that it's in.
import json { Json }
import sql { Row }
import time { YearMonth }
import ./months { Term }
import ./numbers

// Up to 15 digits, which every JSON reader keeps exact.
pub type Position = Int where 0 <= it <= 999_999_999_999_999

pub type Restarts = monthly | yearly | never
pub Restarts is Json
pub Restarts is Row

// A series is named by its pattern, with the date parts that restart its count filled in. So a
// monthly one is like FV/{n}/03/2027, and a yearly one like FV/{n}/{MM}/2027.
pub data Place {
  series: Text,
  position: Position,
  period: YearMonth? = none,  // the first month of the series' month or year, if it names a year
}

// Returns the month in which the series' count began, if the office had the client's books then.
// Such a series is requested from 1, as if it had a number 0 from that month.
pub fn Place.start(self, term: Term) -> YearMonth? {
  period = try @period
  if term.has(period) { period } else { none }
}

const counter: Str = `{n}`

table Field  | placeholder: Str | least: Int | most: Int           | digits: Int {
  position   | `{n}`            | 0          | 999_999_999_999_999 | 1
  month      | `{MM}`           | 1          | 12                  | 2
  year       | `{YYYY}`         | 2000       | 2099                | 4
  short_year | `{YY}`           | 0          | 99                  | 2
}

table restarts_count(restarts: Restarts, field: Field) -> Bool {
  :monthly            | :month               => true
  :monthly or :yearly | :year or :short_year => true
  _                   | _                    => false
}

// Each part stands for one of a number's groups.
type Part = fixed(Text) | field(Field)

pub type Pattern { text: Text, parts: List<Part> }

pub Pattern is Shown {
  fn text(self) -> Text { @text }
}

pub Pattern is FromText {
  misfit = `must be like FV/{n}/{MM}/{YYYY}, with one {n}, and no two numbers side by side`

  fn read(text: Str) -> Pattern? {
    if text.char_count() > 100 or not text.contains(counter) { return none }
    if Field.all.any(field => text.count(field.placeholder) > 1) { return none }
    pattern = Pattern { text, parts: try parts_of(text) }

    // In {YYYY}{n}, two fields run together into one group, so no number would ever fit.
    var sample: Text = text
    for field in Field.all { sample = sample.replace(field.placeholder, "{field.most}") }

    if pattern.place_of(sample, :never) is none { none } else { pattern }
  }
}

fn parts_of(text: Str) -> List<Part>? {
  var parts = List<Part>(), rest = text
  loop {
    start = rest.find('{') else rest.size
    if rest[..start].has('}') { return none }
    for group in numbers.groups(rest[..start]) { parts.push(:fixed(group)) }

    if start == rest.size { return parts }
    field = try Field.all.first_where(field => rest[start..].starts_with(field.placeholder))
    parts.push(:field(field))
    rest = rest[start + field.placeholder.size..]
  }
}

fn Pattern.has(self, field: Field) -> Bool { @parts.has(:field(field)) }

// A count can only restart on a date part that its numbers show.
pub fn Pattern.allows(self, restarts: Restarts) -> Bool {
  match restarts {
    :monthly => @has(:month)
    :yearly => @has(:year) or @has(:short_year)
    :never => true
  }
}

pub fn Pattern.default_restarts(self) -> Restarts {
  if @allows(:monthly) { :monthly } else if @allows(:yearly) { :yearly } else { :never }
}

// Returns none if the number doesn't fit the pattern.
pub fn Pattern.place_of(self, number: Str, restarts: Restarts) -> Place? {
  groups = numbers.groups(number)
  if groups.size != @parts.size { return none }

  var series = copy @text, position: Position? = none
  var year: Int? = none, month = 1
  for at, part in @parts {
    match part {
      :fixed(group) => if group != groups[at] { return none }
      :field(field) => {
        value = try groups[at].to_int()
        if not field.least <= value <= field.most { return none }
        if field == :position {
          position = Position.of(value)
        } else if restarts_count(restarts, field) {
          series = series.replace(field.placeholder, value.zero_pad(field.digits))
          if field == :month { month = value }
          if field == :year { year = value }
          if field == :short_year { year = year else (2000 + value) }
        }
      }
    }
  }

  period = year.map(named => YearMonth { year: named, month })
  Place { series, position: try position, period }
}

pub fn number_at(series: Str, position: Int) -> Text { series.replace(counter, "{position}") }
