import ./helpers { date }

fn end_of(period: Period, start: Str) -> Text {
  if period.last_day(date(start)) is some(day) { "{day}" } else { "off the calendar" }
}

test "a date jumps to the last day of its period, and stays if it's there" {
  expect end_of(:quarter, "2027-01-01") == "2027-03-31"
  expect end_of(:quarter, "2027-03-31") == "2027-03-31"
  expect end_of(:quarter, "2027-04-01") == "2027-06-30"
  expect end_of(:quarter, "2027-08-31") == "2027-09-30"
  expect end_of(:quarter, "9999-10-01") == "9999-12-31"
  expect end_of(:year, "0000-01-01") == "0000-12-31"
  expect end_of(:year, "9999-12-31") == "9999-12-31"
}
