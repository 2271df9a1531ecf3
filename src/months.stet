// The office's calendar.
import json { Json }
import time { Date, YearMonth }
import tzdata

// The range catches a slip in the year, such as 0207.
pub type Month = YearMonth where 2000 <= it.year <= 2099, "must be in the years 2000 to 2099"

// A run of months, with both ends.
pub data Span is Json { first: YearMonth, last: YearMonth }

pub fn Span.has(self, month: YearMonth) -> Bool { @first <= month <= @last }

pub fn Span.includes(self, other: Span) -> Bool { @first <= other.first and other.last <= @last }

pub fn Span.overlaps(self, other: Span) -> Bool {
  max(@first, other.first) <= min(@last, other.last)
}

// When a document is from. It belongs to the month that it was issued in, and each that it covers.
pub data Dates { issued_in: YearMonth, covers: Span }

pub fn Dates.new(issued_on: Date, covers_from: YearMonth, covers_to: YearMonth) -> Dates {
  Dates { issued_in: issued_on.year_month(), covers: Span { first: covers_from, last: covers_to } }
}

pub fn Dates.has(self, month: YearMonth) -> Bool { @issued_in == month or @covers.has(month) }

// The office's time with a client, with both ends. It has no last month unless the client leaves.
pub data Term { first: YearMonth, last: YearMonth? } where first <= (last else first)

pub fn Term.has(self, month: YearMonth) -> Bool { @first <= month <= (@last else month) }

pub fn today() -> Date { date_in_poland(Clock.now()) }

pub fn current() -> YearMonth {
  claim any Clock.now() returned now { result == month_at(now) }

  today().year_month()
}

pub spec fn month_at(moment: Moment) -> YearMonth {
  date = date_in_poland(moment)
  YearMonth { year: date.year, month: date.month }
}

fn date_in_poland(moment: Moment) -> Date {
  poland = tzdata.load("Europe/Warsaw") else panic("the zone is built in")
  poland.to_local(moment).date
}
