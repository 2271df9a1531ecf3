// The gaps in a series of sales invoice numbers. A run of missing numbers is one line, so a slip
// such as 9000 for 90 doesn't make thousands.
import time { YearMonth }
import ../months { Term }
import ../patterns { Position }
import ./lines { Decision, Line, Range, Resolution }

pub data Invoice {
  document_id: Int?,  // The number 0 that stands for a series' start has none.
  position: Position,
  month: YearMonth,
  fills_gap: Bool,  // Its number was being requested when it came, so it needs confirming.
  confirmation: Decision?,
} where not fills_gap or document_id is not none

pub data Excuse { numbers: Range, decision: Decision }

pub data Series { name: Text, invoices: List<Invoice>, excuses: List<Excuse> }
  where every at in 1..invoices.size { invoices[at - 1].position < invoices[at].position }

// Gives a series that began in the month `start` a number 0 from then, unless it has a real one.
pub fn Series.counted_from(take self, start: YearMonth) -> Series {
  // Each number below the lowest invoice is owed, from the start up to that invoice's month.
  claim every number: Int {
    every term: Term {
      if (old self).invoices.first() is some(lowest)
          and 1 <= number < lowest.position
          and not (old self).is_excused(number) {
        result.owes(number, start, term) and result.owes(number, lowest.month, term)
      }
    }
  }

  // All that it can gain is that 0, which is never requested itself.
  claim result.name == (old self).name and result.excuses == (old self).excuses
  claim result.invoices == (old self).invoices
    or (not (old self).invoices.is_empty()
      and result.invoices[1..] == (old self).invoices
      and result.invoices[0].position == 0
      and not result.invoices[0].fills_gap)

  if @invoices.is_empty() or @invoices[0].position == 0 { return self }
  zero = Invoice {
    document_id: none,
    position: 0,
    month: start,
    fills_gap: false,
    confirmation: none,
  }

  Series { ..self, invoices: [zero] + @invoices }
}

pub spec fn Series.is_excused(self, number: Int) -> Bool {
  any excuse in @excuses { excuse.numbers.first <= number <= excuse.numbers.last }
}

// Whether it's open, or else has the decision of an excuse for that number.
pub spec fn Series.explains(self, number: Int, resolution: Resolution) -> Bool {
  resolution is :open or any excuse in @excuses {
    excuse.numbers.first <= number <= excuse.numbers.last
      and resolution == :excused(excuse.decision)
  }
}

pub spec fn mentions(line: Line, series: Text, number: Int) -> Bool {
  line.need is :numbers(name, range) and name == series and range.first <= number <= range.last
}

// Whether the line is an open request for that number.
pub spec fn requests(line: Line, series: Text, number: Int) -> Bool {
  line.is_required and line.resolution is :open and mentions(line, series, number)
}

// Whether the number is missing right after the invoice at `at`, and could be from that month.
pub spec fn Series.lacks(self, at: Int, number: Int, month: YearMonth, term: Term) -> Bool {
  if not 0 <= at < @invoices.size - 1 { return false }
  (one, other) = (@invoices[at], @invoices[at + 1])
  (earlier, later) = if one.month <= other.month { (one, other) } else { (other, one) }
  one.position < number < other.position
    and (earlier.month <= month or month == term.last)
    and (month <= later.month or month == term.first)
}

// Whether the invoice at `at` fills a gap that's on that month's list. That runs from the earliest
// to the latest of its own month and its neighbors'.
pub spec fn Series.fills(self, at: Int, month: YearMonth, term: Term) -> Bool {
  if not 0 <= at < @invoices.size { return false }
  previous = @invoices[max(at - 1, 0)].month
  own = @invoices[at].month
  next = @invoices[min(at + 1, @invoices.size - 1)].month
  @invoices[at].fills_gap
    and (previous <= month or own <= month or next <= month or month == term.last)
    and (month <= previous or month <= own or month <= next or month == term.first)
}

// Whether the invoice at `at` has that number, and fills a gap but hasn't been confirmed.
pub spec fn Series.awaits(self, at: Int, number: Int, month: YearMonth, term: Term) -> Bool {
  @fills(at, month, term)
    and @invoices[at].position == number
    and @invoices[at].confirmation is none
}

pub spec fn Series.owes(self, number: Int, month: YearMonth, term: Term) -> Bool {
  not @is_excused(number) and any at in 0..@invoices.size {
    @lacks(at, number, month, term) or @awaits(at, number, month, term)
  }
}

pub fn Series.lines(self, month: YearMonth, term: Term) -> List<Line> {
  claim every number: Int {
    if @owes(number, month, term) {
      any line in result { requests(line, @name, number) }
    }
  }

  // Nothing else is requested.
  claim every line in result {
    every number: Int {
      if requests(line, @name, number) { @owes(number, month, term) }
    }
  }

  claim every line in result {
    if line.resolution is :open {
      line.need is :numbers(_, range) and @owes(range.first, month, term)
    }
  }

  // A number that's been settled is listed with the decision that settled it.
  claim every at in 0..@invoices.size {
    every number: Int {
      if @lacks(at, number, month, term) or @awaits(at, number, month, term) {
        any line in result {
          mentions(line, @name, number) and @explains(number, line.resolution)
        }
      }
    }
  }

  claim every at, invoice in @invoices {
    if @fills(at, month, term) and invoice.confirmation is some(decision) {
      any line in result { line.resolution == :matched(decision) }
    }
  }

  // Nobody is asked for a number that's been excused.
  claim every number: Int {
    if @is_excused(number) {
      not any line in result { requests(line, @name, number) }
    }
  }

  var found = List<Line>()
  for at, invoice in @invoices {
    // No line so far asks for an excused number.
    invariant every number: Int {
      if @is_excused(number) {
        not any line in found { requests(line, @name, number) }
      }
    }

    previous = @invoices[max(at - 1, 0)]
    next = @invoices[min(at + 1, @invoices.size - 1)]
    is_after_previous = is_between(month, previous, invoice, term)
    is_before_next = is_between(month, invoice, next, term)

    if invoice.fills_gap and (is_after_previous or is_before_next) {
      found.push(@filled_line(invoice))
    }

    if is_before_next and next.position - invoice.position > 1 {
      found.append(@gap_lines(Range { first: invoice.position + 1, last: next.position - 1 }))
    }
  }

  found
}

// No gap falls between the lists. Whatever the invoices' dates, a number that's missing between any
// two of them is owed in one of the office's months, unless it's excused.
pub proof fn every_gap_is_owed(series: Series, below: Int, above: Int, number: Int, term: Term) {
  require 0 <= below < above < series.invoices.size
  require series.invoices[below].position < number < series.invoices[above].position
  require not series.is_excused(number)
  require every invoice in series.invoices { invoice.position != number }
  claim any month: YearMonth { term.has(month) and series.owes(number, month, term) }

  decreases above - below

  if series.invoices[below + 1].position < number {
    every_gap_is_owed(series, below + 1, above, number, term)
  } else {
    earliest = max(series.invoices[below].month, term.first)
    month = min(earliest, term.last else earliest)

    // It's owed in the month of the invoice just below it, or else in the nearest that the office
    // keeps.
    prove series.lacks(below, number, month, term)
  }
}

// A client isn't asked for an invoice that's on file, unless it fills a gap and isn't confirmed
// yet.
pub proof fn number_on_file_is_left_alone(series: Series, at: Int, month: YearMonth, term: Term) {
  require 0 <= at < series.invoices.size
  require not series.invoices[at].fills_gap or series.invoices[at].confirmation is not none
  claim not any line in series.lines(month, term) {
    requests(line, series.name, series.invoices[at].position)
  }
}

// Nor is it asked for a number below its lowest invoice, or above its highest.
pub proof fn number_outside_is_left_alone(
  series: Series,
  number: Int,
  month: YearMonth,
  term: Term,
) {
  require (every invoice in series.invoices { number < invoice.position })
    or (every invoice in series.invoices { number > invoice.position })
  claim not any line in series.lines(month, term) { requests(line, series.name, number) }
}

// A missing invoice could be from any month between its neighbors', so it's on all of their lists.
// If those are from before the office's time, it's on the first list, and if after, on the last.
fn is_between(month: YearMonth, one: Invoice, other: Invoice, term: Term) -> Bool {
  (one.month <= month or other.month <= month or month == term.last)
    and (month <= one.month or month <= other.month or month == term.first)
}

fn Series.filled_line(self, invoice: Invoice) -> Line {
  need: lines.Need = :numbers(@name, Range { first: invoice.position, last: invoice.position })
  if invoice.confirmation is some(decision) { return Line { need, resolution: :matched(decision) } }

  (resolution, _) = @run_from(invoice.position, invoice.position)
  document_id = invoice.document_id else panic("only a real invoice fills a gap")
  Line { need, resolution, proposals: [document_id] }
}

// Splits a gap into the runs that are excused and the runs that are still open.
fn Series.gap_lines(self, gap: Range) -> List<Line> {
  claim every number: Int {
    (any line in result { requests(line, @name, number) })
      == (gap.first <= number <= gap.last and not @is_excused(number))
  }

  claim every number in gap.first..=gap.last {
    any line in result {
      mentions(line, @name, number) and @explains(number, line.resolution)
    }
  }

  var found = List<Line>(), first: Int = gap.first
  while first <= gap.last {
    (resolution, last) = @run_from(first, gap.last)
    found.push(Line { need: :numbers(@name, Range { first, last }), resolution })
    first = last + 1
  }

  found
}

// Says whether `first` is excused, and how far that stays the same, up to `limit`.
fn Series.run_from(self, first: Int, limit: Int) -> (Resolution, Int) {
  require first <= limit
  claim first <= result.1 <= limit
  claim every number in first..=result.1 { (result.0 is :open) == not @is_excused(number) }
  claim every number in first..=result.1 { @explains(number, result.0) }

  var last = limit
  for excuse in @excuses {
    if excuse.numbers.has(first) {
      return (:excused(excuse.decision), min(excuse.numbers.last, limit))
    }

    if excuse.numbers.first > first { last = min(last, excuse.numbers.first - 1) }
  }

  (:open, last)
}
