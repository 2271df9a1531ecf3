// Advance invoices, each of which is requested every month until it has its final invoice.
import time { YearMonth }
import ./lines { Decision, Line }

// `through` is the last month whose list shows the match.
pub data Settlement { through: YearMonth, decision: Decision }

pub data Excuse { month: YearMonth, is_for_good: Bool, decision: Decision }

fn Excuse.is_shown_in(self, month: YearMonth) -> Bool {
  month == @month or (@is_for_good and month < @month)
}

pub data Advance {
  document_id: Int,
  label: Text,
  month: YearMonth,
  finals: List<Int>,  // the ids of the final invoices that name it
  settlement: Settlement?,
  excuses: List<Excuse>,
}

pub spec fn Advance.is_outstanding(self, month: YearMonth) -> Bool {
  @month <= month
    and @settlement is none
    and not any excuse in @excuses { excuse.is_for_good or excuse.month == month }
}

// Returns none before the advance's month, and once a bookkeeper has put an end to it.
pub fn Advance.line(self, month: YearMonth) -> Line? {
  claim (result is some(line) and line.is_required and line.resolution is :open)
    == @is_outstanding(month)
  claim if result is some(line) { line.need == :final_invoice(@document_id, @label) }

  if month < @month { return none }
  if @settlement is some(settled) and month <= settled.through {
    return Line { need: @need(), resolution: :matched(settled.decision) }
  }

  if @excuses.first_where(excuse => excuse.is_shown_in(month)) is some(excuse) {
    proposals: List<Int> = if @settlement is none { @finals } else { [] }
    return Line { need: @need(), resolution: :excused(excuse.decision), proposals }
  }

  if @ended_by() is not none { return none }
  Line { need: @need(), resolution: :open, proposals: @finals }
}

fn Advance.ended_by(self) -> Decision? {
  @settlement?.decision else @excuses.first_where(excuse => excuse.is_for_good)?.decision
}

// Returns the decision without which the advance would be on the month's list, if it isn't on it.
pub fn Advance.kept_off_list_by(self, month: YearMonth) -> Decision? {
  if @month <= month and @line(month) is none { @ended_by() } else { none }
}

fn Advance.need(self) -> lines.Need { :final_invoice(@document_id, @label) }
