// The gaps in a series of sales invoice numbers. A run of missing numbers is one line, so a slip
// such as 9000 for 90 doesn't make thousands.
import time { YearMonth }
import ../patterns { Position }
import ./lines { Decision, Line, Range, Resolution }

pub data Invoice {
  document_id: Int,
  position: Position,
  month: YearMonth,
  fills_gap: Bool,  // Its number was being requested when it came, so it needs confirming.
  confirmation: Decision?,
}

pub data Excuse { numbers: Range, decision: Decision }

pub data Series { name: Text, invoices: List<Invoice>, excuses: List<Excuse> }
  where every at in 1..invoices.size { invoices[at - 1].position < invoices[at].position }

// `first_month` is the first that the office keeps for the client.
pub fn Series.lines(self, month: YearMonth, first_month: YearMonth) -> List<Line> {
  var found = List<Line>()
  for at, invoice in @invoices {
    previous = @invoices[max(at - 1, 0)]
    next = @invoices[min(at + 1, @invoices.size - 1)]
    is_after_previous = is_between(month, previous, invoice, first_month)
    is_before_next = is_between(month, invoice, next, first_month)

    if invoice.fills_gap and (is_after_previous or is_before_next) {
      found.push(@filled_line(invoice))
    }

    if is_before_next and next.position - invoice.position > 1 {
      found.append(@gap_lines(Range { first: invoice.position + 1, last: next.position - 1 }))
    }
  }

  found
}

// A missing invoice could be from any month between its neighbors', so it's on all of their lists.
// If those are from before the office's time, it's on the first list.
fn is_between(month: YearMonth, one: Invoice, other: Invoice, first_month: YearMonth) -> Bool {
  (one.month <= month or other.month <= month)
    and (month <= one.month or month <= other.month or month == first_month)
}

fn Series.filled_line(self, invoice: Invoice) -> Line {
  need: lines.Need = :numbers(@name, Range { first: invoice.position, last: invoice.position })
  if invoice.confirmation is some(decision) { return Line { need, resolution: :matched(decision) } }

  (resolution, _) = @run_from(invoice.position, invoice.position)
  Line { need, resolution, proposals: [invoice.document_id] }
}

// Splits a gap into the runs that are excused and the runs that are still open.
fn Series.gap_lines(self, gap: Range) -> List<Line> {
  var found = List<Line>(), first: Int = gap.first
  while first <= gap.last {
    (resolution, last) = @run_from(first, gap.last)
    found.push(Line { need: :numbers(@name, Range { first, last }), resolution })
    first = last + 1
  }

  found
}

// Says whether `first` is excused, and how far that stays the same, up to `limit`.
fn Series.run_from(self, first: Int, limit: Int) -> (Resolution, Int) {
  var last = limit
  for excuse in @excuses {
    if excuse.numbers.has(first) {
      return (:excused(excuse.decision), min(excuse.numbers.last, limit))
    }

    if excuse.numbers.first > first { last = min(last, excuse.numbers.first - 1) }
  }

  (:open, last)
}
