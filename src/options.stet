// Reads the values of the two options, --fiscal-year-end and --holidays.
import scan { Scanner }
import time { Date, Month }
import ./reading { Mistake, date_form, expected, read_date }

const separators = ascii_set_where(c => c == ',' or c.is_space())

// Reads the month in which the fiscal year ends, from each use of its option.
pub fn parse_year_end(values: [Text]) -> Month? {
  claim if values.is_empty() { succeeds and result is none }
  claim if succeeds and not values.is_empty() {
    values is [value] and result is some(month) and value.parse_digits(10) == month
  }

  if values.size > 1 {
    fail Mistake { message: "--fiscal-year-end was given twice" }
  }

  value = try values.first()
  if value.size <= 2
      and value.parse_digits(10) is some(number)
      and Month.of(number) is some(month) {
    return month
  }

  fail Mistake { message: "--fiscal-year-end: expected a month from 1 to 12, at \"{value}\"" }
}

// Reads each list by itself, so that the dates in one can't hide that another has none.
pub fn parse_holidays(lists: [Text]) -> List<Date> {
  claim if succeeds {
    every list in lists {
      parse_dates(list) returns dates and every date in dates { result.has(date) }
    }
  }

  claim if succeeds {
    every date in result {
      any list in lists { parse_dates(list) returns dates and dates.has(date) }
    }
  }

  var holidays = List<Date>()
  for list in lists { holidays.append(parse_dates(list)) }
  holidays
}

// Reads one or more dates that are separated by commas or whitespace.
pub fn parse_dates(text: Str) -> List<Date> {
  claim if succeeds { not result.is_empty() }

  if text.is_blank() {
    fail Mistake { message: "no dates were given; leave the option out if there are no holidays" }
  }

  // The text may come from several files, and each may begin with a byte-order mark.
  unmarked = text.replace("\u{feff}", " ")
  var input = scan.new(unmarked), dates = List<Date>()
  loop {
    dates.push(read_entry(edit input))
    _ = input.eat_token(",")
    if input.skip_to_token() is none { return dates }
  }
}

// Reads one date of a list. It's scanned apart from the rest, so a mistake quotes only this entry.
fn read_entry(edit list: Scanner) -> Date {
  text = if list.skip_to_token() == ',' { "," } else { list.eat_until_one_of(separators) }
  var entry = scan.new(text)
  before = entry
  date = read_date(edit entry)
  if not entry.is_at_end() { fail expected(before, date_form) }
  date
}
