import ./helpers { date }

fn starts_for(first: Str, last: Str, taken: List<Step>, due: Str) -> Text {
  unknown = Unknown { first: date(first), last: date(last), steps: taken }
  starts(unknown, :lands_on(date(due)), Calendar([])).map(start => "{start}").join(" ")
}

test "a short month gives one result several starts, and another none" {
  expect starts_for("2027-01-01", "2027-12-31", [:add(1, :months)], "2027-02-28")
    == "2027-01-28 2027-01-29 2027-01-30 2027-01-31"
  expect starts_for("2027-01-01", "2027-12-31", [:add(1, :months)], "2027-03-30") == ""
}

test "both ends of the range are included, and nothing beyond them" {
  expect starts_for("2027-01-29", "2027-01-30", [:end_of(:month)], "2027-01-31")
    == "2027-01-29 2027-01-30"
  expect starts_for("2027-01-29", "2027-01-29", [], "2027-01-29") == "2027-01-29"
}

test "starts that leave the calendar don't hide those that fit" {
  there_and_back: List<Step> = [:add(3_000_000, :days), :add(-3_600_000, :days)]
  expect starts_for("0000-01-01", "9999-12-31", there_and_back, "0000-01-01") == "1642-09-29"
  expect starts_for("0000-01-01", "9999-12-31", [:add(-1, :days)], "9999-12-30") == "9999-12-31"
}
