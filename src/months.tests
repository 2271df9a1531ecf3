fn day_at(timestamp: Str) -> Text {
  "{date_in_poland(time.parse(timestamp) else panic("that's a timestamp"))}"
}

test "a month ends at midnight in Poland, in winter and in summer" {
  expect day_at("2027-01-31T22:59:59Z") == "2027-01-31"
  expect day_at("2027-01-31T23:00:00Z") == "2027-02-01"
  expect day_at("2027-06-30T22:00:00Z") == "2027-07-01"
}
