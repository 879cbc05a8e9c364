// A slow model of the calculator. It turns a calendar's pages a day or a month at a time, and tries
// every start. It imports nothing from the program, so that one slip can't change both.
import time

pub data Page { year: Int, month: Int, day: Int, weekday: Int }

pub type Month = Int where 1 <= it <= 12
pub type Count = Int where -14 <= it <= 14
pub type Kind = days | working_days | months | years
pub type Period = month | quarter | year | fiscal_quarter | fiscal_year
pub type Turn = add(Count, Kind) | end_of(Period) | or_next | or_previous

pub data Refusal { message: Text }
pub data Office { holidays: List<Page>, year_end: Month }

// The lines of a working, with single spaces, and what it comes to.
pub data Worked<T> { lines: List<Text>, value: T }

// The calendar begins on a Saturday. The model's pages go on past both of its ends.
pub const first_page = Page { year: 0, month: 1, day: 1, weekday: 5 }

pub fn first_of(year: Int, month: Int) -> Page {
  // 400 years are a whole number of weeks.
  var page = Page { ..first_page, year: year - year % 400 }
  while page.year < year {
    year_length = 337 + Page { ..page, month: 2 }.month_length()
    page = Page { ..page, year: page.year + 1, weekday: (page.weekday + year_length) % 7 }
  }

  page.plus_months(month - 1)
}

expect first_of(2027, 12).with_weekday() == "Wed 2027-12-01"

pub fn Page.is_on_calendar(self) -> Bool { 0 <= @year <= 9999 }

pub fn Page.month_length(self) -> Int {
  is_leap = @year % 4 == 0 and (@year % 100 != 0 or @year % 400 == 0)
  [31, if is_leap { 29 } else { 28 }, 31, 30, 31, 30, 31, 31, 30, 31, 30, 31][@month - 1]
}

pub fn Page.moved(self, count: Int) -> Page {
  var page = self
  for _ in 0..count.abs() {
    page.day += count.sign()
    page.weekday = (page.weekday + count.sign() + 7) % 7
    if 1 <= page.day <= page.month_length() { continue }
    page.month += count.sign()
    if page.month is 0 | 13 {
      page = Page { ..page, year: page.year + count.sign(), month: (page.month - 12).abs() }
    }

    page.day = if count > 0 { 1 } else { page.month_length() }
  }

  page
}

// From the first of one month to the first of the next, or of the one before.
fn Page.turned(self, direction: Int) -> Page {
  if direction > 0 {
    length = @month_length()
    Page { ..self, day: length, weekday: (@weekday + length - 1) % 7 }.moved(1)
  } else {
    last = @moved(-1)
    Page { ..last, day: 1, weekday: (last.weekday + 35 - (last.day - 1)) % 7 }
  }
}

fn Page.plus_months(self, count: Int) -> Page {
  var page = @moved(1 - @day)
  for _ in 0..count.abs() { page = page.turned(count.sign()) }
  page.moved(min(@day, page.month_length()) - 1)
}

fn Page.order(self) -> Int { @year * 10_000 + @month * 100 + @day }

pub fn Page.iso(self) -> Text {
  "{@year.zero_pad(4)}-{@month.zero_pad(2)}-{@day.zero_pad(2)}"
}

pub fn Page.with_weekday(self) -> Text {
  "{"MonTueWedThuFriSatSun"[@weekday * 3..@weekday * 3 + 3]} {@iso()}"
}

fn Kind.counted(self, count: Int) -> Text {
  "{count.abs().with_commas()} {@name.replace("_", " ").trim_suffix(if count.abs() == 1 { "s" } else { "" })}"
}

pub fn Kind.amount(self, count: Int) -> Text {
  whole = @counted(count).replace("month", "whole month").replace("year", "whole year")
  (if count < 0 { "-" } else { "" }) + whole
}

fn Kind.in_months(self, count: Int) -> Int {
  if self is :years { 12 * count } else { count }
}

pub fn turn_text(count: Int, kind: Kind) -> Text {
  (if count < 0 { "- " } else { "+ " }) + kind.counted(count)
}

fn Turn.label(self) -> Text {
  match self {
    :add(count, kind) => turn_text(count, kind)
    :end_of(period) => "end of {period.name.replace("_", " ")}"
    :or_next => "or next working day"
    :or_previous => "or previous working day"
  }
}

pub fn written(turns: [Turn]) -> Text { turns.map(turn => turn.label()).join(" ") }

// Joins the remarks that a row has, with the space that comes before them.
fn remarked(remarks: [Text]) -> Text {
  made = remarks.filter(remark => not remark.is_empty())
  if made.is_empty() { "" } else { " {made.join("; ")}" }
}

fn skips_remark(skipped: [Text]) -> Text {
  if skipped.is_empty() { return "" }
  "skips {skipped.size.with_noun("holiday")}: {skipped.sorted().join(", ")}"
}

// `taken` has the days that a row takes as working days.
fn Office.year_remark(self, taken: [Page]) -> Text {
  if @holidays.is_empty() { return "" }
  unlisted = taken.map(page => page.year).filter(year => @holidays.all(page => page.year != year))
  if unlisted.min() is some(year) { "no holidays given for {year.zero_pad(4)}" } else { "" }
}

// Walks in one direction until `is_done`, which is told how many working days have been counted.
fn Office.pace(
  self,
  from: Page,
  direction: Int,
  is_done: fn(Page, Int) -> Bool,
) -> (Page, Int, Text) {
  var page = from, taken = List<Page>(), skipped = List<Text>()
  while not is_done(page, direction * taken.size) {
    page = page.moved(direction)
    if page.weekday >= 5 { continue }
    if @holidays.has(page) { skipped.push(page.iso()) } else { taken.push(page) }
  }

  (page, direction * taken.size, remarked([skips_remark(skipped), @year_remark(taken)]))
}

fn Office.add(self, from: Page, count: Int, kind: Kind) -> Worked<Page> {
  (to, remark) = match kind {
    :days => (from.moved(count), "")
    :working_days => {
      (page, _, remarks) = @pace(from, count.sign(), (_, counted) => counted == count)
      is_day_off = page.weekday >= 5 or @holidays.has(page)
      (page, if is_day_off { " not a working day" } else { remarks })
    }
    :months | :years => {
      page = from.plus_months(kind.in_months(count))
      month = "{time.month_names[page.month - 1]} {page.year.zero_pad(4)}"
      pulled = " pulled back from day {from.day}: {month} has only {page.month_length()} days"
      (page, if from.day > page.month_length() { pulled } else { "" })
    }
  }

  Worked { lines: ["{turn_text(count, kind)} {to.with_weekday()}{remark}"], value: to }
}

fn Office.end_period(self, from: Page, period: Period) -> Worked<Page> {
  last_months: List<Int> = match period {
    :month => List.filled_by(12, at => at + 1)
    :quarter => [3, 6, 9, 12]
    :year => [12]
    :fiscal_quarter => List.filled_by(4, at => (@year_end + 3 * at - 1) % 12 + 1)
    :fiscal_year => [@year_end]
  }

  var page = from
  while not (page.day == page.month_length() and last_months.has(page.month)) {
    page = page.moved(1)
  }

  Worked { lines: ["{Turn.end_of(period).label()} {page.with_weekday()}"], value: page }
}

fn Office.move_off(self, from: Page, turn: Turn) -> Worked<Page> {
  (direction, way) = if turn is :or_next { (1, "later") } else { (-1, "earlier") }
  var page = from, distance = 0, skipped = List<Text>()
  while page.weekday >= 5 or @holidays.has(page) {
    if page.weekday < 5 { skipped.push(page.iso()) }
    page = page.moved(direction)
    distance += 1
  }

  moved: Text = if distance > 0 { "moved {Kind.days.counted(distance)} {way}" } else { "" }
  remarks = remarked([moved, skips_remark(skipped), @year_remark([page])])
  Worked { lines: ["{turn.label()} {page.with_weekday()}{remarks}"], value: page }
}

pub fn Office.follow(self, label: Str, start: Page, turns: [Turn]) -> Worked<Page> {
  var lines: List<Text> = ["{label} {start.with_weekday()}"], page = start
  for at, turn in turns {
    taken = match turn {
      :add(count, kind) => @add(page, count, kind)
      :end_of(period) => @end_period(page, period)
      :or_next | :or_previous => @move_off(page, turn)
    }

    lines.extend(taken.lines)
    page = taken.value
    if not page.is_on_calendar() {
      edge = if page.year < 0 { "0000-01-01" } else { "9999-12-31" }
      whose = if label == "start" { "" } else { " of the \"{label}\" date" }
      step = "step {at + 1} ({turn.label()}){whose}"
      fail Refusal { message: "{step} goes past {edge}, where the calendar stops" }
    }
  }

  Worked { lines, value: page }
}

pub fn Office.measure(self, kind: Kind, first: Worked<Page>, second: Worked<Page>) -> Worked<Int> {
  from = first.value
  to = second.value
  direction = if to.order() < from.order() { -1 } else { 1 }
  var count = 0, remark = "", check = List<Text>()
  match kind {
    :days => { count = days_from(from, to) }
    :working_days => {
      (_, counted, remarks) = @pace(from, direction, (page, _) => page == to)
      count = counted
      remark = remarks
    }
    :months | :years => {
      loop {
        further = from.plus_months(kind.in_months(count + direction))
        if (to.order() - further.order()) * direction < 0 { break }
        count += direction
      }

      whole = @add(from, count, kind)
      check.push("check {from.with_weekday()}")
      check.extend(whole.lines)
      if whole.value != to {
        check.extend(@add(whole.value, days_from(whole.value, to), :days).lines)
      }
    }
  }

  Worked {
    lines: first.lines + second.lines + ["measure {kind.amount(count)}{remark}"] + check,
    value: count,
  }
}

fn days_from(from: Page, to: Page) -> Int {
  direction = (to.order() - from.order()).sign()
  var page = from, count = 0
  while page != to {
    page = page.moved(direction)
    count += direction
  }

  count
}

// What's printed, and whether an answer was found.
pub type Reply = Worked<Bool>

// Of more than ten workings, those between the first and the last are only counted, unless they
// say that a day was pulled back, in a line that no earlier working has in that place.
fn shortened(workings: [List<Text>]) -> List<Text> {
  var lines = List<Text>(), left_out = 0
  for at, working in workings {
    is_new = List.filled_by(working.size, row => row).any(row => {
      working[row].contains("pulled back")
        and workings[..at].all(earlier => earlier.get(row) != working[row])
    })

    if workings.size > 10 and 0 < at < workings.size - 1 and not is_new {
      left_out += 1
      continue
    }

    if left_out > 0 {
      lines.extend(["... {left_out.with_noun("working")} left out", ""])
    }

    lines.extend(working + [""])
    left_out = 0
  }

  lines
}

// Tries every start in the range, and lists those for which `work` comes to `wanted`.
pub fn backward(
  first: Page,
  last: Page,
  wanted: Str,
  work: fn(Page) -> Worked<Text> fails Refusal,
) -> Reply {
  var workings = List<List<Text>>(), found = List<Text>(), start = first.moved(-1)
  while start != last {
    start = start.moved(1)
    worked = work(start) catch Refusal(_) { continue }
    if worked.value == wanted {
      workings.push(worked.lines)
      found.push(start.with_weekday())
    }
  }

  count = if found.is_empty() { "no start" } else { found.size.with_noun("start") }
  verb = if found.size < 2 { "gives" } else { "give" }
  heading = "Answer: {count} from {first.iso()} to {last.iso()} {verb} {wanted}"
  Worked { lines: shortened(workings) + [heading] + found, value: found.size > 0 }
}

// These two write what a working comes to as it stands after "Answer:".
pub fn as_date(worked: Worked<Page>) -> Worked<Text> {
  Worked { lines: worked.lines, value: worked.value.with_weekday() }
}

pub fn Kind.as_amount(self, worked: Worked<Int>) -> Worked<Text> {
  Worked { lines: worked.lines, value: @amount(worked.value) }
}
