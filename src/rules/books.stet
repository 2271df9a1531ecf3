// All that's known of one client, from which each month's request list is worked out.
import time { YearMonth }
import ./bills { Supplier }
import ./lines { Line }

pub data Books { first_month: YearMonth, suppliers: List<Supplier> }

pub fn Books.lines(self, month: YearMonth) -> List<Line> {
  @suppliers.filter_map(supplier => supplier.line(month))
}
