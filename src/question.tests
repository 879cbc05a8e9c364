import ./helpers { date }
import ./options

fn mistake_in(text: Str, year_end: Month? = none) -> Text {
  _ = parse(text, year_end) catch mistake { return mistake.message }
  "no mistake"
}

test "steps are read in order, whatever the spacing and case" {
  text = each(
    "2027-01-31 + 1 month - 20 working days end of month",
    " 2027-01-31+1Months-20Working DAY\tEnd  of\nMonth ",
  )

  steps: List<Step> = [:add(1, :months), :add(-20, :working_days), :end_of(:month)]
  expect parse(text) == :forward(Chain { start: date("2027-01-31"), steps })
}

test "a date has to exist, and to be written in full" {
  expect mistake_in("2027-02-29") == "there is no such date as 2027-02-29"
  expect mistake_in("2027-2-1") == `expected a date, written as YYYY-MM-DD, at "2027-2-1"`
  expect mistake_in("") == "expected a date, written as YYYY-MM-DD, at the end"
}

test "a step that isn't understood is refused" {
  expect mistake_in("2027-01-01 + days") == `expected a whole number, at "days"`
  expect mistake_in("2027-01-01 + -1 day") == `expected a whole number, at "-1 day"`
  expect mistake_in("2027-01-01 + 1.5 days")
    == `expected days, working days, months or years, at ".5 days"`
  expect mistake_in("2027-01-01 + 1") == "expected days, working days, months or years, at the end"
  expect mistake_in("2027-01-01 end of week")
    == `expected a step, such as + 3 days or end of month, at "end of week"`
  expect mistake_in("2027-01-01 + 9223372036854775808 days")
    == "the number 9223372036854775808 is too large"
}

test "damaged text is read or refused, and never panics" (position: u8, inserted: Text) {
  whole = "months from ? in 2026..2027-02 + 1 day to 2027-01-31 - 20 working days end of month = 3"
  at = Int(position) % whole.size
  _ = mistake_in(whole[..at] + inserted + whole[at..])
  _ = mistake_in(whole[..at] + inserted)
}

test "a measure has a unit and two dates, each with its own steps" {
  from = Chain { start: date("2027-01-01"), steps: [:end_of(:month)] }
  to = Chain { start: date("2027-06-01"), steps: [:add(1, :days)] }
  expect parse("working days from 2027-01-01 end of month to 2027-06-01 + 1 day")
    == :measure(:working_days, from, to)
  expect mistake_in("days 2027-01-01") == `expected the word from, at "2027-01-01"`
  expect mistake_in("days from 2027-01-01") == "expected a step or the word to, at the end"
}

fn range_in(text: Str) -> Text {
  :find_start(unknown, _) = parse("? in {text} - 1 day = 2027-01-01") else panic("not backward")
  "{unknown.first} {unknown.last}"
}

test "a range is made of days, months or years" {
  expect range_in("2027-01-05..2027-02-07") == "2027-01-05 2027-02-07"
  expect range_in("2027-01-05") == "2027-01-05 2027-01-05"
  expect range_in("2028-02") == "2028-02-01 2028-02-29"
  expect range_in("2027") == "2027-01-01 2027-12-31"
  expect range_in("2026 .. 2027-04") == "2026-01-01 2027-04-30"
}

test "a question mark needs a range and a result, and a result needs a question mark" {
  expect mistake_in("? = 2027-01-01")
    == `expected a search range after ?, such as in 2027-01-01..2027-06-30, at "= 2027-01-01"`
  expect mistake_in("? in 27") == `expected YYYY, YYYY-MM or YYYY-MM-DD, at "27"`
  expect mistake_in("? in 2027-13") == "there is no such date as 2027-13"
  expect mistake_in("? in 2028..2027")
    == "the range from 2028-01-01 to 2027-12-31 ends before it begins"
  expect mistake_in("? in 2027 + 1 day") == "expected a step, or = and the result, at the end"
  expect mistake_in("? in 2027 = 2027-01-01 + 1 day")
    == `expected nothing after the result, at "+ 1 day"`
  expect mistake_in("2027-01-01 = 2027-01-01")
    == "a result after = needs a ? in place of a starting date"
}

test "a measure has at most one unknown, and a result in its own unit" {
  expect parse("days from ? in 2027 to 2027-01-01 = -3 days") is :find_from(:days, _, _, -3)
  expect parse("months from 2027-01-01 to ? in 2027 = 3") is :find_to(:months, _, _, 3)
  expect mistake_in("days from ? in 2027 to ? in 2027 = 3") == "only one of the dates can be a ?"
  expect mistake_in("days from ? in 2027 to 2027-01-01 = 3 working days")
    == "the measure is in days, but its result is in working days"
}

test "whole months mean months in the result of a measure in months" {
  asking = each("months from ? in 2027 to 2027-01-01", "months from 2027-01-01 to ? in 2027")
  noun = each("whole months", "whole month", "WHOLE  Months")
  expect parse("{asking} = -1,200 {noun}") == parse("{asking} = -1,200 months")
}

test "the result of a measure in years may say years or whole years, and no other unit" {
  asking = each("years from ? in 2027 to 2034-01-01", "years from 2020-01-01 to ? in 2027")
  expect parse("{asking} = 7") is :find_from(:years, _, _, 7) | :find_to(:years, _, _, 7)
  expect parse("{asking} = 7 {each("years", "whole years", "Whole Year")}") == parse("{asking} = 7")
  expect mistake_in("{asking} = 84 months")
    == "the measure is in years, but its result is in months"
  expect mistake_in("months from ? in 2027 to 2034-01-01 = 7 years")
    == "the measure is in months, but its result is in years"
}

test "the word whole is refused anywhere else" {
  text = each(
    "whole months from 2027-01-01 to 2027-06-01",
    "months from ? in 2027 + 3 whole months to 2027-06-01 = 3",
    "days from ? in 2027 to 2027-06-01 = 3 whole days",
    "days from ? in 2027 to 2027-06-01 = 3 whole months",
    "working days from 2027-06-01 to ? in 2027 = 3 whole months",
    "working days from 2027-06-01 to ? in 2027 = 3 whole working days",
    "months from ? in 2027 to 2027-06-01 = 3 whole",
    "months from ? in 2027 to 2027-06-01 = 3 whole days",
    "months from ? in 2027 to 2027-06-01 = 3 whole whole months",
    "months from ? in 2027 to 2027-06-01 = 3 whole months months",
    "2027-01-01 + 7 whole years",
    "whole years from 2027-01-01 to 2034-01-01",
    "days from ? in 2027 to 2034-01-01 = 7 whole years",
    "months from ? in 2027 to 2034-01-01 = 7 whole years",
    "years from ? in 2027 to 2034-01-01 = 84 whole months",
  )

  expect mistake_in(text).starts_with("expected")
}

test "commas in a number have to group thousands" {
  expect parse("2027-01-01 + 1,000 days") == parse("2027-01-01 + 1000 days")
  expect mistake_in("2027-01-01 + 1,5 days") == `expected a whole number, at "1,5 days"`
}

fn written_steps(taken: [Step]) -> Text {
  var text = ""
  for step in taken {
    text.add(match step {
      :add(count, unit) =>
        " {if count < 0 { "" } else { "+ " }}{signed(count)} {written_unit(unit)}"
      :end_of(period) => " end of {period.noun()}"
      :or_working_day(direction) => " or {direction.name} working day"
    })
  }

  text
}

fn signed(count: Int) -> Text { "{count}".replace("-", "- ") }
fn written_unit(unit: Unit) -> Text { unit.name.replace("_", " ") }
fn written_chain(chain: Chain) -> Text { "{chain.start}{written_steps(chain.steps)}" }

fn written_unknown(unknown: Unknown) -> Text {
  "? in {unknown.first} .. {unknown.last}{written_steps(unknown.steps)}"
}

// Writes a question in full, with one space between its words.
fn written(question: Question) -> Text {
  match question {
    :forward(chain) => written_chain(chain)
    :measure(unit, from, to) =>
      "{written_unit(unit)} from {written_chain(from)} to {written_chain(to)}"
    :find_start(unknown, due) => "{written_unknown(unknown)} = {due}"
    :find_from(unit, from, to, count) =>
      "{written_unit(unit)} from {written_unknown(from)} to {written_chain(to)} = {signed(count)}"
    :find_to(unit, from, to, count) =>
      "{written_unit(unit)} from {written_chain(from)} to {written_unknown(to)} = {signed(count)}"
  }
}

// A question has only one fiscal year, so this gives all of its fiscal steps the same month.
fn Question.with_year_end(take self, month: Month) -> Question {
  var question = self
  match edit question {
    :forward(chain) => set_year_end(edit chain.steps, month)
    :find_start(unknown, _) => set_year_end(edit unknown.steps, month)
    :measure(_, from, to) => {
      set_year_end(edit from.steps, month)
      set_year_end(edit to.steps, month)
    }
    :find_from(_, unknown, chain, _) | :find_to(_, chain, unknown, _) => {
      set_year_end(edit unknown.steps, month)
      set_year_end(edit chain.steps, month)
    }
  }

  question
}

fn set_year_end(edit taken: List<Step>, month: Month) {
  for edit step in taken {
    if step is :end_of(:fiscal_quarter(_)) { step = :end_of(:fiscal_quarter(month)) }
    if step is :end_of(:fiscal_year(_)) { step = :end_of(:fiscal_year(month)) }
  }
}

test "any question reads back as it was written" (drawn: Question, year_end: Month) {
  question = drawn.with_year_end(year_end)
  text = written(question)

  // A number is read without its sign, so the lowest Int is one too many.
  if text.contains("9223372036854775808") {
    expect mistake_in(text, year_end) == "the number 9223372036854775808 is too large"
  } else {
    expect parse(text, year_end) == question
    expect parse(text.upper_ascii(), year_end) == question

    // Only a fiscal step needs the month.
    if text.contains("fiscal") {
      expect mistake_in(text).contains("--fiscal-year-end")
    } else {
      expect parse(text) == question
    }
  }
}

// If `words` are accepted, the question that was read has to account for every one of them.
fn expect_no_guess(words: [Str]) {
  text = words.join(" ")
  question = parse(text, 6) catch Mistake(_) { return }
  repeated_unit = match question {
    :find_from(unit, ..) | :find_to(unit, ..) if text.ends_with("s") => " {written_unit(unit)}"
    else => ""
  }

  expect written(question) + repeated_unit == text
}

test "a word that's missing, extra or wrong is never guessed at" {
  words = each(
    "2027-01-31 + 2 months - 20 working days end of month",
    "working days from 2027-01-04 + 3 days to 2027-03-01 end of month",
    "? in 2027-01-01 .. 2027-06-30 + 2 months = 2027-04-30",
    "months from ? in 2027-01-01 .. 2027-06-30 - 3 days to 2028-03-01 = - 10",
    "days from 2027-03-01 to ? in 2027-01-01 .. 2027-06-30 end of month = 30",
    "years from ? in 2027-01-01 .. 2027-06-30 end of year + 7 years to 2040-03-01 end of quarter = 5",
    "2027-05-15 end of fiscal quarter + 2 years end of fiscal year",
    "days from 2027-05-15 or previous working day to 2027-06-01 + 30 days or next working day",
  )
    .words()
    .list()

  others = "+ - = ? .. , # // 7 2027-05-05 in from to end of working days whole months years fiscal or next weeks"
  for at in 0..=words.size {
    before = words[..at]
    after = words[min(at + 1, words.size)..]
    expect_no_guess(before)
    expect_no_guess(before + after)
    for other in others.words() {
      expect_no_guess(before + [other] + words[at..])
      expect_no_guess(before + [other] + after)
    }
  }
}

test "wherever a date is read, it's accepted exactly if it exists" {
  (year, february) = each(("0000", 29), ("1900", 28), ("2000", 29), ("2028", 29), ("9999", 28))
  for month, length in [0, 31, february, 31, 30, 31, 30, 31, 31, 30, 31, 30, 31, 0] {
    for day in 0..=32 {
      text = "{year}-{month.zero_pad(2)}-{day.zero_pad(2)}"
      exists = 1 <= day <= length
      wanted = if exists { "no mistake" } else { "there is no such date as {text}" }
      expect mistake_in(text) == wanted
      expect mistake_in("days from 2027-01-01 to {text}") == wanted
      expect mistake_in("? in {text}..9999 = 2027-01-01") == wanted
      expect mistake_in("? in 0000..{text} = 2027-01-01") == wanted
      expect mistake_in("? in 2027 = {text}") == wanted
      if exists {
        expect options.parse_dates("2027-01-01,{text}") == [date("2027-01-01"), date(text)]
      } else {
        expect options.parse_dates("2027-01-01,{text}") fails Mistake { message: wanted }
      }
    }
  }
}
