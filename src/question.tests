import ./helpers { date }

fn mistake_in(text: Str) -> Text {
  _ = parse(text) catch mistake { return mistake.message }
  "no mistake"
}

test "steps are read in order, whatever the spacing and case" {
  text = each(
    "2027-01-31 + 1 month - 20 working days end of month",
    " 2027-01-31+1Months-20Working DAY\tEnd  of\nMonth ",
  )

  steps: List<Step> = [:add(1, :months), :add(-20, :working_days), :end_of_month]
  expect parse(text) == :forward(Chain { start: date("2027-01-31"), steps })
}

test "a date has to exist, and to be written in full" {
  expect mistake_in("2027-02-29") == "there is no such date as 2027-02-29"
  expect mistake_in("2027-2-1") == `expected a date, written as YYYY-MM-DD, at "2027-2-1"`
  expect mistake_in("") == "expected a date, written as YYYY-MM-DD, at the end"
}

test "a step that isn't understood is refused" {
  expect mistake_in("2027-01-01 + days") == `expected a whole number, at "days"`
  expect mistake_in("2027-01-01 + -1 day") == `expected a whole number, at "-1 day"`
  expect mistake_in("2027-01-01 + 1.5 days")
    == `expected days, working days or months, at ".5 days"`
  expect mistake_in("2027-01-01 + 1") == "expected days, working days or months, at the end"
  expect mistake_in("2027-01-01 end of year")
    == `expected a step, such as + 3 days or end of month, at "end of year"`
  expect mistake_in("2027-01-01 + 9223372036854775808 days")
    == "the number 9223372036854775808 is too large"
}

test "damaged text is read or refused, and never panics" (position: u8, inserted: Text) {
  whole = "months from ? in 2026..2027-02 + 1 day to 2027-01-31 - 20 working days end of month = 3"
  at = Int(position) % whole.size
  _ = mistake_in(whole[..at] + inserted + whole[at..])
  _ = mistake_in(whole[..at] + inserted)
}

test "a list of dates may use commas, spaces or lines" {
  expect parse_dates("2027-12-25,2027-01-01, 2027-05-03\r\n2027-01-01\n").size == 4
  expect parse_dates("").is_empty()
  expect parse_dates("2027-12-25 Christmas") fails Mistake { .. }
}

test "a measure has a unit and two dates, each with its own steps" {
  from = Chain { start: date("2027-01-01"), steps: [:end_of_month] }
  to = Chain { start: date("2027-06-01"), steps: [:add(1, :days)] }
  expect parse("working days from 2027-01-01 end of month to 2027-06-01 + 1 day")
    == :measure(:working_days, from, to)
  expect mistake_in("days 2027-01-01") == `expected the word from, at "2027-01-01"`
  expect mistake_in("days from 2027-01-01") == "expected a step or the word to, at the end"
}

fn range_in(text: Str) -> Text {
  :find_start(unknown, _) = parse("? in {text} - 1 day = 2027-01-01") else panic("not backward")
  "{unknown.first} {unknown.last}"
}

test "a range is made of days, months or years" {
  expect range_in("2027-01-05..2027-02-07") == "2027-01-05 2027-02-07"
  expect range_in("2027-01-05") == "2027-01-05 2027-01-05"
  expect range_in("2028-02") == "2028-02-01 2028-02-29"
  expect range_in("2027") == "2027-01-01 2027-12-31"
  expect range_in("2026 .. 2027-04") == "2026-01-01 2027-04-30"
}

test "a question mark needs a range and a result, and a result needs a question mark" {
  expect mistake_in("? = 2027-01-01")
    == `expected a search range after ?, such as in 2027-01-01..2027-06-30, at "= 2027-01-01"`
  expect mistake_in("? in 27") == `expected YYYY, YYYY-MM or YYYY-MM-DD, at "27"`
  expect mistake_in("? in 2027-13") == "there is no such date as 2027-13"
  expect mistake_in("? in 2028..2027")
    == "the range from 2028-01-01 to 2027-12-31 ends before it begins"
  expect mistake_in("? in 2027 + 1 day") == "expected a step, or = and the result, at the end"
  expect mistake_in("? in 2027 = 2027-01-01 + 1 day")
    == `expected nothing after the result, at "+ 1 day"`
  expect mistake_in("2027-01-01 = 2027-01-01")
    == "a result after = needs a ? in place of a starting date"
}

test "a measure has at most one unknown, and a result in its own unit" {
  expect parse("days from ? in 2027 to 2027-01-01 = -3 days") is :find_from(:days, _, _, -3)
  expect parse("months from 2027-01-01 to ? in 2027 = 3") is :find_to(:months, _, _, 3)
  expect mistake_in("days from ? in 2027 to ? in 2027 = 3") == "only one of the dates can be a ?"
  expect mistake_in("days from ? in 2027 to 2027-01-01 = 3 working days")
    == "the measure is in days, but its result is in working days"
}

test "commas in a number have to group thousands" {
  expect parse("2027-01-01 + 1,000 days") == parse("2027-01-01 + 1000 days")
  expect mistake_in("2027-01-01 + 1,5 days") == `expected a whole number, at "1,5 days"`
}
