// All that's known of one client, from which each month's request list is worked out.
import time { YearMonth }
import ./advances { Advance }
import ./bills { Supplier }
import ./gaps { Series }
import ./lines { Line }

pub data Books {
  first_month: YearMonth,
  suppliers: List<Supplier>,
  series: List<Series>,
  advances: List<Advance>,
}

pub fn Books.lines(self, month: YearMonth) -> List<Line> {
  @suppliers.filter_map(supplier => supplier.line(month))
    + @series.flat_map(series => series.lines(month, @first_month))
    + @advances.filter_map(advance => advance.line(month))
}
