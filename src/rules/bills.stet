// The bills that a client's recurring suppliers are expected to send.
import time { YearMonth }
import ../months { Span }
import ./lines { Decision, Line }

pub type Interval = Int where 1 <= it <= 120

pub data Schedule { first_month: YearMonth, last_month: YearMonth?, every_months: Interval }

pub fn Schedule.is_due(self, month: YearMonth) -> Bool {
  spec elapsed = (month.year - @first_month.year) * 12 + month.month - @first_month.month
  spec has_ended = @last_month is some(last) and month > last
  claim result == (elapsed >= 0 and elapsed % @every_months == 0 and not has_ended)

  if month < @first_month { return false }
  if @last_month is some(last) and month > last { return false }
  @first_month.months_until(month) % @every_months == 0
}

// A confirmation belongs to the bill and not to a month, so it counts in all that the bill covers.
pub data Bill { document_id: Int, covers: Span, confirmation: Decision? }

pub data Excuse { month: YearMonth, decision: Decision }

pub data Supplier {
  id: Int,
  name: Text,
  is_required: Bool,
  schedule: Schedule,
  bills: List<Bill>,
  excuses: List<Excuse>,
}

spec fn Bill.is_for(self, month: YearMonth) -> Bool { @covers.first <= month <= @covers.last }

pub spec fn Supplier.is_matched(self, month: YearMonth) -> Bool {
  any bill in @bills { bill.is_for(month) and bill.confirmation is not none }
}

pub spec fn Supplier.is_excused(self, month: YearMonth) -> Bool {
  any excuse in @excuses { excuse.month == month }
}

pub spec fn Supplier.owes(self, month: YearMonth) -> Bool {
  @is_required and @schedule.is_due(month) and not @is_matched(month) and not @is_excused(month)
}

// Returns none in a month when no bill is due.
pub fn Supplier.line(self, month: YearMonth) -> Line? {
  claim (result is not none) == @schedule.is_due(month)
  claim if result is some(line) {
    line.need == :bill(@id, @name) and line.is_required == @is_required
  }

  // A confirmed bill satisfies each month that it covers, and no other.
  claim if result is some(line) { (line.resolution is :matched(_)) == @is_matched(month) }
  claim if result is some(line) {
    (line.resolution is :open) == not (@is_matched(month) or @is_excused(month))
  }

  // The line shows the decision that settled it.
  claim if result is some(line) and line.resolution is :matched(decision) {
    any bill in @bills { bill.is_for(month) and bill.confirmation == decision }
  }

  claim if result is some(line) and line.resolution is :excused(decision) {
    any excuse in @excuses { excuse.month == month and excuse.decision == decision }
  }

  if not @schedule.is_due(month) { return none }
  var line = Line { need: :bill(@id, @name), is_required: @is_required, resolution: :open }

  for bill in @bills {
    if not bill.covers.has(month) { continue }
    if bill.confirmation is some(decision) {
      return Line { ..line, resolution: :matched(decision), proposals: [] }
    }

    line.proposals.push(bill.document_id)
  }

  if @excuses.first_where(excuse => excuse.month == month) is some(excuse) {
    line.resolution = :excused(excuse.decision)
  }

  line
}
