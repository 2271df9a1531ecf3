// Versions that were sent of a document, which differ from what was on file.
import time { YearMonth }
import ../months { Dates }
import ./lines { Decision, Line }

// `filed` is of the version that was on file when the other was sent. The excuse is for all months.
pub data Conflict {
  id: Int,
  document_id: Int,
  label: Text,
  sent: Dates,
  filed: Dates,
  excuse: Decision?,
}

pub spec fn Conflict.touches(self, month: YearMonth) -> Bool {
  @sent.issued_in == month
    or @filed.issued_in == month
    or @sent.covers.first <= month <= @sent.covers.last
    or @filed.covers.first <= month <= @filed.covers.last
}

pub spec fn Conflict.is_unsettled(self, month: YearMonth) -> Bool {
  @touches(month) and @excuse is none
}

// Returns none in a month that neither version belongs to.
pub fn Conflict.line(self, month: YearMonth) -> Line? {
  claim (result is not none) == @touches(month)
  claim if result is some(line) {
    line.need == :conflict(@id, @document_id, @label)
      and line.is_required
      and line.proposals.is_empty()
  }

  claim if result is some(line) {
    if @excuse is some(decision) {
      line.resolution == :excused(decision)
    } else {
      line.resolution is :open
    }
  }

  if not @sent.has(month) and not @filed.has(month) { return none }
  resolution: lines.Resolution = if @excuse is some(decision) { :excused(decision) } else { :open }
  Line { need: :conflict(@id, @document_id, @label), resolution }
}
