test "a list of dates may use commas, spaces or lines" {
  expect parse_dates("2027-12-25,2027-01-01, 2027-05-03\r\n2027-01-01\n").size == 4
  expect parse_dates("2027-12-25 Christmas") fails Mistake { .. }
  expect parse_dates("2027-12\u{feff}-25") fails Mistake { .. }
}

const no_dates = "no dates were given; leave the option out if there are no holidays"

test "a blank list is refused, but there needn't be a list" {
  blank = each("", " \t\r\n\u{c}", "\u{feff}\u{feff}", "\u{b}\u{a0}\u{3000}")
  expect parse_holidays([blank]) fails Mistake { message: no_dates }
  expect parse_holidays([]).is_empty()
}

// The ways in which editors and spreadsheets save a list of dates.
data SavedList { dates: List<Date>, has_byte_order_mark: Bool, gap: Gap, ends_with_gap: Bool }

table Gap    | spelling: Str {
  lf         | "\n"
  cr_lf      | "\r\n"
  cr         | "\r"
  blank_line | "\r\n\r\n"
  space      | " "
  form_feed  | "\u{c}"
  tab        | "\t"
  comma      | ","
  comma_line | ",\r\n"
}

fn SavedList.contents(self) -> Text {
  mark = if @has_byte_order_mark { "\u{feff}" } else { "" }
  ending = if @ends_with_gap and not @dates.is_empty() { @gap.spelling } else { "" }
  "{mark}{@dates.map(day => "{day}").join(@gap.spelling)}{ending}"
}

test "files of holidays read back, however they were saved" (files: List<SavedList>) {
  lists = files.map(file => file.contents())
  dates = files.flat_map(file => file.dates)
  if files.any(file => file.dates.is_empty()) {
    expect parse_holidays(lists) fails Mistake { message: no_dates }
  } else {
    expect parse_holidays(lists) == dates
  }

  // Once they're joined, an empty file can't be noticed beside one that has dates.
  if dates.is_empty() {
    expect parse_dates(lists.join(" ")) fails Mistake { message: no_dates }
  } else {
    expect parse_dates(lists.join(" ")) == dates
  }
}

// The ways in which an entry fails to be written as a date.
type Slip = slashes | cut_short | extra_digit | time_of_day | semicolon | quoted | label(Text)

fn Slip.entry(self, day: Date) -> Text {
  match self {
    :slashes => "{day.day}/{day.month}/{day.year}"
    :cut_short => "{day}"[..9]
    :extra_digit => "{day}0"
    :time_of_day => "{day}T00:00"
    :semicolon => "{day};{day}"
    :quoted => "\"{day}\""
    :label(text) => "Noël{text.replace(",", "").replace("\u{feff}", "").words().list().join("")}"
  }
}

test "the first bad entry is quoted whole, and alone" (
  good: List<Date>,
  gap: Gap,
  slip: Slip,
  day: Date,
  rest: Text?,
) {
  before = good.map(holiday => "{holiday}{gap.spelling}").join("")
  after = rest.map(text => "{gap.spelling}{text}") else ""
  message = "expected a date, written as YYYY-MM-DD, at \"{slip.entry(day)}\""
  expect parse_dates("{before}{slip.entry(day)}{after}") fails Mistake { message: message }
}

test "a stray comma is quoted alone" (good: List<Date>, is_spaced: Bool, rest: Text) {
  before = good.map(holiday => "{holiday},").join("") + if is_spaced { "\n" } else { "" }
  expect parse_dates("{before},{rest}") fails Mistake {
    message: `expected a date, written as YYYY-MM-DD, at ","`,
  }
}

test "a holiday that doesn't exist is named, whatever follows it" {
  expect parse_dates("2027-02-30{each("", "T00:00", " Easter", ",,")}") fails Mistake {
    message: "there is no such date as 2027-02-30",
  }
}

test "the fiscal year's end is a month's number, which may have a 0 before it" {
  month = each(1..=12)
  expect parse_year_end(["{month}"]) == month
  expect parse_year_end([month.zero_pad(2)]) == month
  expect parse_year_end([]) is none
}

test "any other end of the fiscal year is refused" {
  value =
    each("", " ", "0", "00", "13", "006", "+6", "-6", " 6", "6 ", "6.0", "6,7", "June", "06-30")
  message = "--fiscal-year-end: expected a month from 1 to 12, at \"{value}\""
  expect parse_year_end([value]) fails Mistake { message: message }
}
