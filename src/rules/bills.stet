// The bills that a client's recurring suppliers are expected to send.
import time { YearMonth }
import ../months { Span }
import ./lines { Line }

pub type Interval = Int where 1 <= it <= 120

pub data Schedule { first_month: YearMonth, last_month: YearMonth?, every_months: Interval }

pub fn Schedule.is_due(self, month: YearMonth) -> Bool {
  if month < @first_month { return false }
  if @last_month is some(last) and month > last { return false }
  @first_month.months_until(month) % @every_months == 0
}

pub data Bill { document_id: Int, covers: Span }

pub data Supplier { id: Int, name: Text, is_required: Bool, schedule: Schedule, bills: List<Bill> }

// Returns none in a month when no bill is due.
pub fn Supplier.line(self, month: YearMonth) -> Line? {
  if not @schedule.is_due(month) { return none }
  Line {
    need: :bill(@id, @name),
    is_required: @is_required,
    proposals: @bills.filter(bill => bill.covers.has(month)).map(bill => bill.document_id),
  }
}
