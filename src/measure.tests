import ./helpers { date }

fn measured(from: Str, to: Str, unit: Unit) -> Int {
  between(date(from), date(to), unit, Calendar([date("2027-01-01")]))
}

test "days are negative going back" {
  expect measured("2028-01-01", "2029-01-01", :days) == 366
  expect measured("2027-01-02", "2027-01-01", :days) == -1
}

test "working days count the second date and not the first" {
  expect measured("2026-12-31", "2027-01-04", :working_days) == 1
  expect measured("2027-01-08", "2027-01-09", :working_days) == 0
  expect measured("2027-01-09", "2027-01-08", :working_days) == -1
}

test "a second date that isn't a working day adds nothing, in either direction" {
  day_off = each("2027-01-01", "2027-01-02", "2027-01-03")
  expect measured("2026-12-29", day_off, :working_days) == 2
  expect measured("2027-01-06", day_off, :working_days) == -2
}

test "a month is whole once adding it doesn't pass the second date" {
  expect measured("2027-01-31", "2027-02-27", :months) == 0
  expect measured("2027-01-31", "2027-02-28", :months) == 1
  expect measured("2027-01-31", "2027-03-30", :months) == 1
  expect measured("2027-03-31", "2027-02-28", :months) == -1
  expect measured("2027-02-28", "2027-01-31", :months) == 0
}

test "a year is whole once adding it doesn't pass the second date" {
  expect measured("2028-02-29", "2029-02-27", :years) == 0
  expect measured("2028-02-29", "2029-02-28", :years) == 1
  expect measured("2028-02-29", "2032-02-28", :years) == 3
  expect measured("2028-02-29", "2027-03-01", :years) == 0
  expect measured("2028-02-29", "2027-02-28", :years) == -1
  expect measured("2029-02-28", "2028-02-29", :years) == 0
}
