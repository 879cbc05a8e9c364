import ./helpers { date }

fn after(start: Str, count: Int, holidays: [Str] = []) -> Text {
  landed = Calendar(holidays.map(text => date(text))).plus_working_days(date(start), count)
  if landed is some(day) { "{day}" } else { "off the calendar" }
}

// 2027-01-08 is a Friday.
test "weekends are skipped, and the start isn't counted" {
  expect after("2027-01-08", 1) == "2027-01-11"
  expect after("2027-01-09", 1) == "2027-01-11"
  expect after("2027-01-10", -1) == "2027-01-08"
  expect after("2027-01-11", -1) == "2027-01-08"
  expect after("2027-01-08", 10) == "2027-01-22"
  expect after("2027-01-09", 0) == "2027-01-09"
}

test "holidays may be unsorted, repeated or on a weekend" {
  holidays: List<Str> = ["2027-01-12", "2027-01-09", "2027-01-11", "2027-01-12"]
  expect after("2027-01-08", 1, holidays) == "2027-01-13"
  expect after("2027-01-12", -1, holidays) == "2027-01-08"
}

test "the calendar's first and last working days can be reached, but not passed" {
  expect after("0000-01-04", -1) == "0000-01-03"
  expect after("0000-01-04", -2) == "off the calendar"
  expect after("9999-12-30", 1) == "9999-12-31"
  expect after("9999-12-30", 1, ["9999-12-31"]) == "off the calendar"
  expect after("0000-01-01", 2_608_875) == "9999-12-31"
}

test "a holiday is named if it's the second date, but not if it's the first" {
  (monday, wednesday, friday) = (date("2027-01-04"), date("2027-01-06"), date("2027-01-08"))
  calendar = Calendar([friday, monday, wednesday, friday])
  expect calendar.holidays_passed(monday, friday) == [wednesday, friday]
  expect calendar.holidays_passed(friday, monday) == [monday, wednesday]
  expect calendar.holidays_passed(monday, monday).is_empty()
}
