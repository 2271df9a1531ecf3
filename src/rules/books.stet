// All that's known of one client, from which each month's request list is worked out.
import time { YearMonth }
import ./advances { Advance }
import ./bills { Supplier }
import ./gaps { Series }
import ./lines { Line }

pub data Books {
  first_month: YearMonth,
  closed_months: List<YearMonth>,
  suppliers: List<Supplier>,
  series: List<Series>,
  advances: List<Advance>,
}

pub fn Books.lines(self, month: YearMonth) -> List<Line> {
  @suppliers.filter_map(supplier => supplier.line(month))
    + @series.flat_map(series => series.lines(month, @first_month))
    + @advances.filter_map(advance => advance.line(month))
}

pub type State = in_progress | blocked | ready | closed

pub fn Books.state(self, month: YearMonth, current: YearMonth) -> State {
  if @closed_months.has(month) { return :closed }
  if month >= current { return :in_progress }
  if @lines(month).any(line => line.blocks()) { :blocked } else { :ready }
}
