fn in_2027(month: time.Month) -> YearMonth { YearMonth { year: 2027, month } }

test "a quarterly bill is due every third month, across a new year, until its last month" {
  schedule = Schedule {
    first_month: YearMonth { year: 2026, month: 11 },
    last_month: in_2027(8),
    every_months: 3,
  }

  months = YearMonth { year: 2026, month: 1 }.through(in_2027(12))
  expect months.filter(month => schedule.is_due(month)).map(month => "{month}")
    == ["2026-11", "2027-02", "2027-05", "2027-08"]
}
