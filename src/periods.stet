// The periods that have a cut-off date, and where each one ends.
import time { Date, Month }

// A fiscal period can't be made without the month in which the fiscal year ends.
pub type Period =
  | month
  | quarter
  | year
  | fiscal_quarter(year_end: Month)
  | fiscal_year(year_end: Month)

pub fn Period.noun(self) -> Str {
  match self {
    :month => "month"
    :quarter => "quarter"
    :year => "year"
    :fiscal_quarter(_) => "fiscal quarter"
    :fiscal_year(_) => "fiscal year"
  }
}

// Whether `date` is the last day of such a period.
pub spec fn Period.ends_on(self, date: Date) -> Bool {
  date.day == time.month_length(date.year, date.month) and match self {
    :month => true
    :quarter => date.month is 3 | 6 | 9 | 12
    :year => date.month == 12
    :fiscal_quarter(year_end) => (date.month - year_end).abs() is 0 | 3 | 6 | 9
    :fiscal_year(year_end) => date.month == year_end
  }
}

// Returns the last day of the period that holds `date`, or none if the calendar ends first.
pub fn Period.last_day(self, date: Date) -> Date? {
  claim never panics

  // It's the earliest end on or after the date, and is only none if there's no such end.
  claim if result is some(end) { date <= end and @ends_on(end) }
  claim every other: Date {
    if date <= other and @ends_on(other) { result is some(end) and end <= other }
  }

  (months, last_month): (Int, Int) = match self {
    :month => (1, 12)
    :quarter => (3, 12)
    :year => (12, 12)
    :fiscal_quarter(year_end) => (3, year_end)
    :fiscal_year(year_end) => (12, year_end)
  }

  within = try date.plus_months((last_month - date.month).floor_mod(months))
  within.with_day(time.days_in_month(within.year, within.month))
}
