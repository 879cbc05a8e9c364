import ./helpers { date }

fn end_of(period: Period, start: Str) -> Text {
  if period.last_day(date(start)) is some(day) { "{day}" } else { "off the calendar" }
}

test "a date jumps to the last day of its period, and stays if it's there" {
  expect end_of(:quarter, "2027-01-01") == "2027-03-31"
  expect end_of(:quarter, "2027-03-31") == "2027-03-31"
  expect end_of(:quarter, "2027-04-01") == "2027-06-30"
  expect end_of(:quarter, "2027-08-31") == "2027-09-30"
  expect end_of(:quarter, "9999-10-01") == "9999-12-31"
  expect end_of(:year, "0000-01-01") == "0000-12-31"
  expect end_of(:year, "9999-12-31") == "9999-12-31"
}

test "a fiscal period ends with the given month, whatever its length" {
  expect end_of(:fiscal_year(6), "2027-06-30") == "2027-06-30"
  expect end_of(:fiscal_year(6), "2027-07-01") == "2028-06-30"
  expect end_of(:fiscal_year(2), "2027-03-01") == "2028-02-29"
  expect end_of(:fiscal_year(2), "2028-02-28") == "2028-02-29"
  expect end_of(:fiscal_quarter(2), "2027-03-01") == "2027-05-31"
  expect end_of(:fiscal_quarter(11), "2027-12-01") == "2028-02-29"
}

test "the calendar may end before a fiscal period does" {
  expect end_of(:fiscal_year(6), "9999-06-30") == "9999-06-30"
  expect end_of(:fiscal_year(6), "9999-07-01") == "off the calendar"
  expect end_of(:fiscal_quarter(1), "9999-11-01") == "off the calendar"
}
