// All that's known of one client, from which each month's request list is worked out.
import time { YearMonth }
import ./advances { Advance }
import ./bills { Supplier }
import ./gaps { Series }
import ./lines { Line }

pub data Books {
  first_month: YearMonth,
  closed_months: List<YearMonth>,
  suppliers: List<Supplier>,
  series: List<Series>,
  advances: List<Advance>,
}

pub fn Books.lines(self, month: YearMonth) -> List<Line> {
  @suppliers.filter_map(supplier => supplier.line(month))
    + @series.flat_map(series => series.lines(month, @first_month))
    + @advances.filter_map(advance => advance.line(month))
}

pub type State = in_progress | blocked | ready | closed

// A month's request list, and how the month stands.
pub data Sheet { state: State, lines: List<Line> }

pub fn Books.sheet(self, month: YearMonth, current: YearMonth) -> Sheet {
  lines = @lines(month)
  Sheet { state: @state(month, current, lines.any(line => line.blocks())), lines }
}

fn Books.state(self, month: YearMonth, current: YearMonth, has_blocker: Bool) -> State {
  if @closed_months.has(month) { return :closed }
  if month >= current { return :in_progress }
  if has_blocker { :blocked } else { :ready }
}
