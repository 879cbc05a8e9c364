import ./helpers { date }

fn after(start: Str, count: Int, holidays: [Str] = []) -> Text {
  landed = Calendar(holidays.map(text => date(text))).plus_working_days(date(start), count)
  if landed is some(day) { "{day}" } else { "off the calendar" }
}

// 2027-01-08 is a Friday.
test "weekends are skipped, and the start isn't counted" {
  expect after("2027-01-08", 1) == "2027-01-11"
  expect after("2027-01-09", 1) == "2027-01-11"
  expect after("2027-01-10", -1) == "2027-01-08"
  expect after("2027-01-11", -1) == "2027-01-08"
  expect after("2027-01-08", 10) == "2027-01-22"
  expect after("2027-01-09", 0) == "2027-01-09"
}

test "holidays may be unsorted, repeated or on a weekend" {
  holidays: List<Str> = ["2027-01-12", "2027-01-09", "2027-01-11", "2027-01-12"]
  expect after("2027-01-08", 1, holidays) == "2027-01-13"
  expect after("2027-01-12", -1, holidays) == "2027-01-08"
}

test "the calendar's first and last working days can be reached, but not passed" {
  expect after("0000-01-04", -1) == "0000-01-03"
  expect after("0000-01-04", -2) == "off the calendar"
  expect after("9999-12-30", 1) == "9999-12-31"
  expect after("9999-12-30", 1, ["9999-12-31"]) == "off the calendar"
  expect after("0000-01-01", 2_608_875) == "9999-12-31"
}

test "a holiday is named if it's the second date, but not if it's the first" {
  (monday, wednesday, friday) = (date("2027-01-04"), date("2027-01-06"), date("2027-01-08"))
  calendar = Calendar([friday, monday, wednesday, friday])
  expect calendar.holidays_passed(monday, friday) == [wednesday, friday]
  expect calendar.holidays_passed(friday, monday) == [monday, wednesday]
  expect calendar.holidays_passed(monday, monday).is_empty()
}

fn nearest(start: Str, direction: Direction, holidays: [Str] = []) -> Text {
  landed = Calendar(holidays.map(text => date(text))).nearest_working_day(date(start), direction)
  if landed is some(day) { "{day}" } else { "off the calendar" }
}

test "a working day stays, and a day off moves to the first working day in that direction" {
  holidays: List<Str> = ["2027-03-29", "2027-03-26"]
  working = each("2027-03-25", "2027-03-30")
  expect nearest(working, each(Direction.all), holidays) == working
  for day_off in ["2027-03-26", "2027-03-27", "2027-03-28", "2027-03-29"] {
    expect nearest(day_off, :next, holidays) == "2027-03-30"
    expect nearest(day_off, :previous, holidays) == "2027-03-25"
  }
}

test "the calendar may end before the nearest working day" {
  expect nearest("0000-01-01", :next) == "0000-01-03"
  expect nearest("0000-01-02", :previous) == "off the calendar"
  expect nearest("9999-12-31", :next) == "9999-12-31"
  expect nearest("9999-12-31", :next, ["9999-12-31"]) == "off the calendar"
}
