// Which days are working days, and counting by them without visiting each one. It also finds the
// working days in an unlisted year, which is one that's missing from the holidays that were given.
//
// A name that begins with `spec_` is the plain definition, which only claims use. The function with
// the rest of that name is the one that runs, and is proved to agree with it.
import time { Date, DayNumber, Year }
import ./days { Boundary, first_day, last_day }

// Working days are Monday to Friday, less the holidays. A holiday on a weekend changes no count, so
// it isn't kept. If any holidays were given, `unlisted_years` has the years for which none was.
pub type Calendar { holidays: List<DayNumber> = [], unlisted_years: List<Year> = [] }
  claim every day in @holidays { is_weekday(day) }
  claim every i in 0..@holidays.size {
    every j in 0..i { @holidays[j] < @holidays[i] }
  }
  claim every i in 0..@unlisted_years.size {
    every j in 0..i { @unlisted_years[j] < @unlisted_years[i] }
  }

// Which way to move off a day off.
pub type Direction = next | previous

// Adding this to a day's number counts it from the Monday before the calendar's first day.
const monday_offset = 719_533

spec fn is_weekday(day: Int) -> Bool { (day + monday_offset) % 7 < 5 }

pub spec fn Calendar.spec_is_working_day(self, day: Int) -> Bool {
  is_weekday(day) and not @holidays.any(holiday => holiday == day)
}

// Whether this is taken as a working day, in an unlisted year.
pub spec fn Calendar.spec_is_unlisted_working_day(self, date: Date) -> Bool {
  @spec_is_working_day(time.epoch_day(date)) and @unlisted_years.has(date.year)
}

// The number of working days up to and including `day`, counted one at a time.
pub spec fn Calendar.spec_count_through(self, day: Int) -> Int {
  decreases day - first_day + 1
  claim result >= 0

  if day < first_day { return 0 }
  @spec_count_through(day - 1) + if @spec_is_working_day(day) { 1 } else { 0 }
}

// Whether `date` is on the way from one date to another, in either direction: `to` is, and `from`
// isn't.
pub spec fn is_passed(date: Date, from: Date, to: Date) -> Bool {
  from < date <= to or to <= date < from
}

// The same days, as a list that a claim can count.
pub spec fn days_passed(from: Date, to: Date) -> [Int] {
  start = time.epoch_day(from)
  end = time.epoch_day(to)
  if start <= end { range_list(start + 1, end + 1) } else { range_list(end, start) }
}

pub fn Calendar.new(holidays: [Date]) -> Calendar {
  claim every date: Date {
    result.spec_is_working_day(date.day_number())
      == (date.weekday() <= 5 and not holidays.has(date))
  }

  claim every date: Date {
    result.spec_is_unlisted_working_day(date)
      == (date.weekday() <= 5
        and not holidays.is_empty()
        and every holiday in holidays { holiday.year != date.year })
  }

  var kept = holidays.filter(date => date.weekday() <= 5).map(date => date.day_number())
  kept.sort()
  kept.dedup()
  prove every date in holidays {
    if date.weekday() <= 5 { kept.has(date.day_number()) }
  }

  Calendar {
    holidays: kept,
    unlisted_years: if holidays.is_empty() { [] } else { years_without(holidays) },
  }
}

// The years of the calendar that hold none of these dates, earliest first.
fn years_without(dates: [Date]) -> List<Year> {
  claim every year: Year {
    result.has(year) == every date in dates { date.year != year }
  }

  claim every i in 0..result.size {
    every j in 0..i { result[j] < result[i] }
  }

  listed = Set.of(dates.map(date => date.year))
  var years = List<Year>()
  for year in days.first_date.year..=days.last_date.year {
    if not listed.has(year) { years.push(year) }
  }

  years
}

pub fn Calendar.is_working_day(self, date: Date) -> Bool {
  claim result == @spec_is_working_day(time.epoch_day(date))

  day = date.day_number()
  @count_through(day) > @count_through(day - 1)
}

// Returns the date `count` working days later, or earlier if `count` is negative. The date itself
// is never counted. Returns none if the calendar ends first.
pub fn Calendar.plus_working_days(self, date: Date, count: Int) -> Date? {
  claim never panics
  claim if count == 0 { result == date }
  claim if count != 0 {
    spec day = time.epoch_day(date)
    spec place = count
      + if count > 0 { @spec_count_through(day) } else { @spec_count_through(day - 1) + 1 }
    match result {
      some(landed) => @spec_is_working_day(time.epoch_day(landed))
        and @spec_count_through(time.epoch_day(landed)) == place
      none => place < 1 or place > @spec_count_through(last_day)
    }
  }

  if count == 0 { return date }
  day = date.day_number()
  from = if count > 0 { @count_through(day) } else { @count_through(day - 1) + 1 }
  if count < 1 - from or count > @count_through(last_day) - from { return none }
  place = from + count
  Date.from_day_number(days.first_where(first_day, last_day, each => @count_through(each) >= place))
}

// Returns `date` if it's a working day, and otherwise the first one in that direction. Returns none
// if the calendar ends first.
pub fn Calendar.nearest_working_day(self, date: Date, direction: Direction) -> Date? {
  claim never panics

  // It ends on a working day, and never moves one.
  claim if result is some(landed) {
    @spec_is_working_day(time.epoch_day(landed)) and direction.leads(date, landed)
  }

  claim if @spec_is_working_day(time.epoch_day(date)) { result == date }

  // It never passes one, and is only none if there's none to find.
  claim every other: Date {
    if @spec_is_working_day(time.epoch_day(other)) and direction.leads(date, other) {
      result is some(landed) and direction.leads(landed, other)
    }
  } by {
    spec at = time.epoch_day(other)
    count_never_falls(self, at, time.epoch_day(date))
    count_never_falls(self, time.epoch_day(date), at - 1)
    count_never_falls(self, at, last_day)
    if result is some(landed) {
      count_never_falls(self, at, time.epoch_day(landed) - 1)
      count_never_falls(self, time.epoch_day(landed), at - 1)
    }
  }

  if @is_working_day(date) { return date }
  @plus_working_days(date, if direction is :next { 1 } else { -1 })
}

// Whether `to` is `from` itself, or lies in this direction from it.
pub spec fn Direction.leads(self, from: Date, to: Date) -> Bool {
  if self is :next { from <= to } else { to <= from }
}

// Returns the days that are passed on the way from `from` to `to`, as the range `first..until`. In
// either direction, that includes `to` and not `from`.
fn range_passed(from: Date, to: Date) -> (Boundary, Boundary) {
  claim every date: Date {
    (result.0 <= time.epoch_day(date) < result.1) == is_passed(date, from, to)
  }

  start = from.day_number()
  end = to.day_number()
  if start <= end { (start + 1, end + 1) } else { (end, start) }
}

// Counts the working days that are passed on the way from `from` to `to`. The count is negative if
// `to` is earlier.
pub fn Calendar.working_days_between(self, from: Date, to: Date) -> Int {
  claim never panics
  spec start = time.epoch_day(from)
  spec end = time.epoch_day(to)
  claim if start <= end {
    result == @spec_count_through(end) - @spec_count_through(start)
  }

  claim if end < start {
    result == @spec_count_through(end - 1) - @spec_count_through(start - 1)
  }

  (first, until) = range_passed(from, to)
  count = @count_through(until - 1) - @count_through(first - 1)
  if to.is_before(from) { -count } else { count }
}

// Lists the weekday holidays that are passed on the way from `from` to `to`, in order of date.
pub fn Calendar.holidays_passed(self, from: Date, to: Date) -> List<Date> {
  claim every date: Date {
    result.has(date)
      == (is_passed(date, from, to)
        and date.weekday() <= 5
        and not @spec_is_working_day(time.epoch_day(date)))
  }

  claim every at in 1..result.size { result[at - 1] < result[at] }

  // Each weekday on the way is either counted or named, so a reader's own count will add up.
  claim @working_days_between(from, to).abs() + result.size
    == days_passed(from, to).count(day => is_weekday(day))

  (first, until) = range_passed(from, to)

  // An answer may have millions of rows, so each one searches the holidays and doesn't scan them.
  low = @holidays.partition_point(day => day < first)
  high = @holidays.partition_point(day => day < until)
  passed = @holidays[low..high]
  proof counts_each_day(self, from, to)
  proof splits_the_weekdays(self, first, until)
  proof counts_a_prefix(@holidays, first - 1, low)
  proof counts_a_prefix(@holidays, until - 1, high)
  passed.map(day => Date.from_day_number(day))
}

pub fn Calendar.is_unlisted_working_day(self, date: Date) -> Bool {
  claim result == @spec_is_unlisted_working_day(date)

  at = @unlisted_years.partition_point(year => year < date.year)
  @unlisted_years.get(at) == date.year and @is_working_day(date)
}

// Returns the earliest working day of an unlisted year that's passed on the way from `from` to
// `to`.
pub fn Calendar.first_unlisted_working_day(self, from: Date, to: Date) -> Date? {
  claim if result is some(found) {
    is_passed(found, from, to) and @spec_is_unlisted_working_day(found)
  }

  claim every date: Date {
    if is_passed(date, from, to) and @spec_is_unlisted_working_day(date) {
      result is some(found) and found <= date
    }
  }

  (first, until) = range_passed(from, to)
  if first == until { return none }
  earliest = Date.from_day_number(first)
  last_year = max(from.year, to.year)

  // Only the years at the two ends can lack a working day in range, so this loop is short.
  low = @unlisted_years.partition_point(year => year < earliest.year)
  for year in @unlisted_years[low..] {
    if year > last_year { return none }
    start = if year == earliest.year { earliest } else { Date { year, month: 1, day: 1 } }
    found = try @nearest_working_day(start, :next)
    if found.year == year and found.day_number() < until { return found }
  }

  none
}

fn Calendar.count_through(self, day: Int) -> Size {
  require first_day - 1 <= day <= last_day
  claim result == @spec_count_through(day)

  since_monday = day + monday_offset

  // The first week's Monday to Friday are before the calendar begins.
  weekdays = since_monday / 7 * 5 + min(since_monday % 7 + 1, 5) - 5
  holidays = @holidays.partition_point(holiday => holiday <= day)
  proof counts_by_weeks(self, day)
  proof counts_a_prefix(@holidays, day, holidays)
  weekdays - holidays
}

proof fn counts_a_prefix(holidays: [DayNumber], day: Int, size: Int) {
  require 0 <= size <= holidays.size
  require every at, holiday in holidays { (holiday <= day) == (at < size) }
  claim holidays.count(holiday => holiday <= day) == size

  if holidays.size > 0 {
    counts_a_prefix(holidays[..holidays.size - 1], day, min(size, holidays.size - 1))
  }
}

proof fn counts_by_weeks(calendar: Calendar, day: Int) {
  require first_day - 1 <= day
  claim calendar.spec_count_through(day) + calendar.holidays.count(holiday => holiday <= day)
    == (day + monday_offset) / 7 * 5 + min((day + monday_offset) % 7 + 1, 5) - 5
  decreases day - first_day + 1

  if day >= first_day { counts_by_weeks(calendar, day - 1) }
}

// A count of working days is the same as looking at each day on the way.
pub proof fn counts_each_day(calendar: Calendar, from: Date, to: Date) {
  spec working = days_passed(from, to).count(day => calendar.spec_is_working_day(day))
  claim calendar.working_days_between(from, to) == if from <= to { working } else { -working }

  counts_a_range(calendar, time.epoch_day(from) + 1, time.epoch_day(to) + 1)
  counts_a_range(calendar, time.epoch_day(to), time.epoch_day(from))
}

proof fn counts_a_range(calendar: Calendar, from: Int, until: Int) {
  require first_day <= from
  claim if from <= until {
    range_list(from, until).count(day => calendar.spec_is_working_day(day))
      == calendar.spec_count_through(until - 1) - calendar.spec_count_through(from - 1)
  }

  decreases until - from

  if from < until { counts_a_range(calendar, from, until - 1) }
}

proof fn splits_the_weekdays(calendar: Calendar, from: Int, until: Int) {
  claim range_list(from, until).count(day => calendar.spec_is_working_day(day))
      + calendar.holidays.count(day => from <= day < until)
    == range_list(from, until).count(day => is_weekday(day))
  decreases until - from

  if from < until { splits_the_weekdays(calendar, from, until - 1) }
}

proof fn count_never_falls(calendar: Calendar, early: Int, late: Int) {
  claim if early <= late {
    calendar.spec_count_through(early) <= calendar.spec_count_through(late)
  }

  decreases late - early

  if early < late { count_never_falls(calendar, early, late - 1) }
}

pub proof fn adding_keeps_order(calendar: Calendar, early: Date, late: Date, count: Int) {
  require early <= late

  spec a = calendar.plus_working_days(early, count)
  spec b = calendar.plus_working_days(late, count)
  claim if a is some(first) and b is some(second) { first <= second }
  claim if count >= 0 and a is none { b is none }
  claim if count <= 0 and b is none { a is none }

  count_never_falls(calendar, time.epoch_day(early), time.epoch_day(late))
  count_never_falls(calendar, time.epoch_day(early) - 1, time.epoch_day(late) - 1)
}
