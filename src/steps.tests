import ./helpers { date }

fn landing_from(start: Str, steps: [Step]) -> Landing { walk(date(start), steps, Calendar([])).end }

test "days cross months, years and leap days" {
  expect landing_from("2027-12-31", [:add(1, :days)]) == :on(date("2028-01-01"))
  expect landing_from("2028-03-01", [:add(-1, :days)]) == :on(date("2028-02-29"))
  expect landing_from("2100-03-01", [:add(-1, :days)]) == :on(date("2100-02-28"))
}

test "a short month pulls the day back, and the next step doesn't restore it" {
  twice = walk(date("2027-01-31"), [:add(1, :months), :add(1, :months)], Calendar([]))
  expect twice.end == :on(date("2027-03-28"))
  expect twice.moves.map(move => move.is_pulled_back()) == [true, false]
  expect landing_from("2027-01-31", [:add(2, :months)]) == :on(date("2027-03-31"))
  expect landing_from("2028-03-31", [:add(-1, :months)]) == :on(date("2028-02-29"))
}

test "years are one jump, so only the year that it lands in can pull a leap day back" {
  expect landing_from("2028-02-29", [:add(4, :years)]) == :on(date("2032-02-29"))
  expect landing_from("2028-02-29", [:add(1, :years), :add(3, :years)]) == :on(date("2032-02-28"))
  expect landing_from("2104-02-29", [:add(-4, :years)]) == :on(date("2100-02-28"))
}

test "a count of years whose months would wrap around leaves the calendar" {
  count = each(Int.max_value() / 12, Int.max_value() / 12 + 1, 1 << 62)
  expect landing_from("2027-01-01", [:add(count, :years)]) == :after_calendar
  expect landing_from("2027-01-01", [:add(-count, :years)]) == :before_calendar
}

test "the end of a month stays where it is" {
  expect landing_from("2028-02-03", [:end_of(:month), :end_of(:month)]) == :on(date("2028-02-29"))
}

test "the order of the steps matters" {
  expect landing_from("2027-01-30", [:add(1, :months), :add(2, :days)]) == :on(date("2027-03-02"))
  expect landing_from("2027-01-30", [:add(2, :days), :add(1, :months)]) == :on(date("2027-03-01"))
}

test "a walk that leaves the calendar doesn't come back" {
  unit = each(Unit.all)
  expect landing_from("9999-12-31", [:add(1, unit), :add(-1, unit)]) == :after_calendar
  expect landing_from("0000-01-01", [:add(-1, unit), :add(1, unit)]) == :before_calendar
  expect landing_from("2027-01-01", [:add(Int.max_value(), unit)]) == :after_calendar
  expect landing_from("2027-01-01", [:add(Int.min_value(), unit)]) == :before_calendar
}
