// Compares whole answers, from the text of a question, with a slow model. The model turns a
// calendar's pages a day or a month at a time, and tries every start. It shares no arithmetic with
// the code.
import ./question
import ./wording

data Page { year: Int, month: Int, day: Int, weekday: Int }

// A question's dates are drawn from the days after an origin, so that they often meet.
type Offset = Int where 0 <= it <= 130
type Year = Int where 0 <= it <= 9998
type Month = Int where 1 <= it <= 12
type Count = Int where -14 <= it <= 14
type Nudge = Int where -1 <= it <= 1
type Kind = days | working_days | months | years
type Cutoff = month | quarter | year | fiscal_quarter | fiscal_year
type Turn = add(Count, Kind) | end_of(Cutoff) | or_next | or_previous
type Turns = List<Turn> where it.size <= 4

// The parts from which one question of each kind is made.
data Case {
  kind: Kind,
  from: (Offset, Turns),
  to: (Offset, Turns),
  holidays: List<Offset>,
  range: (Offset, Offset),
  nudge: Nudge,
  year_end: Month = 6,
}

data Refusal { message: Text }
data Office { holidays: List<Page>, year_end: Month }

// The lines of a working, with single spaces, and what it comes to.
data Worked<T> { lines: List<Text>, value: T }

// The calendar begins on a Saturday. The model's pages go on past both of its ends.
const first_page = Page { year: 0, month: 1, day: 1, weekday: 5 }

fn first_of(year: Int, month: Int) -> Page {
  // 400 years are a whole number of weeks.
  var page = Page { ..first_page, year: year - year % 400 }
  while page.year < year {
    year_length = 337 + Page { ..page, month: 2 }.month_length()
    page = Page { ..page, year: page.year + 1, weekday: (page.weekday + year_length) % 7 }
  }

  page.plus_months(month - 1)
}

expect first_of(2027, 12).named() == "Wed 2027-12-01"

fn Page.is_on_calendar(self) -> Bool { 0 <= @year <= 9999 }

fn Page.month_length(self) -> Int {
  is_leap = @year % 4 == 0 and (@year % 100 != 0 or @year % 400 == 0)
  [31, if is_leap { 29 } else { 28 }, 31, 30, 31, 30, 31, 31, 30, 31, 30, 31][@month - 1]
}

fn Page.moved(self, count: Int) -> Page {
  var page = self
  for _ in 0..count.abs() {
    page.day += count.sign()
    page.weekday = (page.weekday + count.sign() + 7) % 7
    if 1 <= page.day <= page.month_length() { continue }
    page.month += count.sign()
    if page.month is 0 | 13 {
      page = Page { ..page, year: page.year + count.sign(), month: (page.month - 12).abs() }
    }

    page.day = if count > 0 { 1 } else { page.month_length() }
  }

  page
}

// From the first of one month to the first of the next, or of the one before.
fn Page.turned(self, direction: Int) -> Page {
  if direction > 0 {
    length = @month_length()
    Page { ..self, day: length, weekday: (@weekday + length - 1) % 7 }.moved(1)
  } else {
    last = @moved(-1)
    Page { ..last, day: 1, weekday: (last.weekday + 35 - (last.day - 1)) % 7 }
  }
}

fn Page.plus_months(self, count: Int) -> Page {
  var page = @moved(1 - @day)
  for _ in 0..count.abs() { page = page.turned(count.sign()) }
  page.moved(min(@day, page.month_length()) - 1)
}

fn Page.order(self) -> Int { @year * 10_000 + @month * 100 + @day }

fn Page.iso(self) -> Text {
  "{@year.zero_pad(4)}-{@month.zero_pad(2)}-{@day.zero_pad(2)}"
}

fn Page.named(self) -> Text {
  "{"MonTueWedThuFriSatSun"[@weekday * 3..@weekday * 3 + 3]} {@iso()}"
}

fn Kind.counted(self, count: Int) -> Text {
  "{count.abs().with_commas()} {@name.replace("_", " ").trim_suffix(if count.abs() == 1 { "s" } else { "" })}"
}

fn Kind.amount(self, count: Int) -> Text {
  whole = @counted(count).replace("month", "whole month").replace("year", "whole year")
  (if count < 0 { "-" } else { "" }) + whole
}

fn Kind.in_months(self, count: Int) -> Int {
  if self is :years { 12 * count } else { count }
}

fn turn_text(count: Int, kind: Kind) -> Text {
  (if count < 0 { "- " } else { "+ " }) + kind.counted(count)
}

fn Turn.label(self) -> Text {
  match self {
    :add(count, kind) => turn_text(count, kind)
    :end_of(cutoff) => "end of {cutoff.name.replace("_", " ")}"
    :or_next => "or next working day"
    :or_previous => "or previous working day"
  }
}

fn written(turns: [Turn]) -> Text { turns.map(turn => turn.label()).join(" ") }

// Joins the remarks that a row has, with the space that comes before them.
fn remarked(remarks: [Text]) -> Text {
  made = remarks.filter(remark => not remark.is_empty())
  if made.is_empty() { "" } else { " {made.join("; ")}" }
}

fn skips_remark(skipped: [Text]) -> Text {
  if skipped.is_empty() { return "" }
  "skips {skipped.size.with_noun("holiday")}: {skipped.sorted().join(", ")}"
}

// `taken` has the days that a row takes as working days.
fn Office.year_remark(self, taken: [Page]) -> Text {
  if @holidays.is_empty() { return "" }
  unlisted = taken.map(page => page.year).filter(year => @holidays.all(page => page.year != year))
  if unlisted.min() is some(year) { "no holidays given for {year.zero_pad(4)}" } else { "" }
}

// Walks in one direction until `is_done`, which is told how many working days have been counted.
fn Office.pace(
  self,
  from: Page,
  direction: Int,
  is_done: fn(Page, Int) -> Bool,
) -> (Page, Int, Text) {
  var page = from, taken = List<Page>(), skipped = List<Text>()
  while not is_done(page, direction * taken.size) {
    page = page.moved(direction)
    if page.weekday >= 5 { continue }
    if @holidays.has(page) { skipped.push(page.iso()) } else { taken.push(page) }
  }

  (page, direction * taken.size, remarked([skips_remark(skipped), @year_remark(taken)]))
}

fn Office.add(self, from: Page, count: Int, kind: Kind) -> Worked<Page> {
  (to, remark) = match kind {
    :days => (from.moved(count), "")
    :working_days => {
      (page, _, remarks) = @pace(from, count.sign(), (_, counted) => counted == count)
      is_day_off = page.weekday >= 5 or @holidays.has(page)
      (page, if is_day_off { " not a working day" } else { remarks })
    }
    :months | :years => {
      page = from.plus_months(kind.in_months(count))
      month = "{time.month_names[page.month - 1]} {page.year.zero_pad(4)}"
      pulled = " pulled back from day {from.day}: {month} has only {page.month_length()} days"
      (page, if from.day > page.month_length() { pulled } else { "" })
    }
  }

  Worked { lines: ["{turn_text(count, kind)} {to.named()}{remark}"], value: to }
}

fn Office.cut_off(self, from: Page, cutoff: Cutoff) -> Worked<Page> {
  last_months: List<Int> = match cutoff {
    :month => List.filled_by(12, at => at + 1)
    :quarter => [3, 6, 9, 12]
    :year => [12]
    :fiscal_quarter => List.filled_by(4, at => (@year_end + 3 * at - 1) % 12 + 1)
    :fiscal_year => [@year_end]
  }

  var page = from
  while not (page.day == page.month_length() and last_months.has(page.month)) {
    page = page.moved(1)
  }

  Worked { lines: ["{Turn.end_of(cutoff).label()} {page.named()}"], value: page }
}

fn Office.move_off(self, from: Page, turn: Turn) -> Worked<Page> {
  (direction, way) = if turn is :or_next { (1, "later") } else { (-1, "earlier") }
  var page = from, distance = 0, skipped = List<Text>()
  while page.weekday >= 5 or @holidays.has(page) {
    if page.weekday < 5 { skipped.push(page.iso()) }
    page = page.moved(direction)
    distance += 1
  }

  moved: Text = if distance > 0 { "moved {Kind.days.counted(distance)} {way}" } else { "" }
  remarks = remarked([moved, skips_remark(skipped), @year_remark([page])])
  Worked { lines: ["{turn.label()} {page.named()}{remarks}"], value: page }
}

fn Office.follow(self, label: Str, start: Page, turns: [Turn]) -> Worked<Page> {
  var lines: List<Text> = ["{label} {start.named()}"], page = start
  for at, turn in turns {
    taken = match turn {
      :add(count, kind) => @add(page, count, kind)
      :end_of(cutoff) => @cut_off(page, cutoff)
      :or_next | :or_previous => @move_off(page, turn)
    }

    lines.extend(taken.lines)
    page = taken.value
    if not page.is_on_calendar() {
      edge = if page.year < 0 { "0000-01-01" } else { "9999-12-31" }
      whose = if label == "start" { "" } else { " of the \"{label}\" date" }
      step = "step {at + 1} ({turn.label()}){whose}"
      fail Refusal { message: "{step} goes past {edge}, where the calendar stops" }
    }
  }

  Worked { lines, value: page }
}

fn Office.measure(self, kind: Kind, first: Worked<Page>, second: Worked<Page>) -> Worked<Int> {
  from = first.value
  to = second.value
  direction = if to.order() < from.order() { -1 } else { 1 }
  var count = 0, remark = "", check = List<Text>()
  match kind {
    :days => { count = days_from(from, to) }
    :working_days => {
      (_, counted, remarks) = @pace(from, direction, (page, _) => page == to)
      count = counted
      remark = remarks
    }
    :months | :years => {
      loop {
        further = from.plus_months(kind.in_months(count + direction))
        if (to.order() - further.order()) * direction < 0 { break }
        count += direction
      }

      whole = @add(from, count, kind)
      check.push("check {from.named()}")
      check.extend(whole.lines)
      if whole.value != to {
        check.extend(@add(whole.value, days_from(whole.value, to), :days).lines)
      }
    }
  }

  Worked {
    lines: first.lines + second.lines + ["measure {kind.amount(count)}{remark}"] + check,
    value: count,
  }
}

fn days_from(from: Page, to: Page) -> Int {
  direction = (to.order() - from.order()).sign()
  var page = from, count = 0
  while page != to {
    page = page.moved(direction)
    count += direction
  }

  count
}

// What's printed, and whether an answer was found.
type Reply = Worked<Bool>

// The program's reply, with single spaces.
fn Office.reply_to(self, text: Str) -> Reply {
  calendar = Calendar(question.parse_holidays(@holidays.map(page => page.iso())))
  asked = question.parse(text, question.parse_year_end(["{@year_end}"]))
  reply = answer(asked, calendar) catch e { fail Refusal { message: wording.refusal_text(e) } }
  lines = wording.answer_text(reply, calendar).lines().map(line => line.words().list().join(" "))
  Worked { lines, value: reply.is_found() }
}

// Expects the same reply to `text` as the model gives, or the same refusal.
fn Office.expect_reply(self, text: Str, model: fn() -> Reply fails Refusal) {
  wanted = model() catch refusal {
    expect @reply_to(text) fails Refusal { message: refusal.message }
    return
  }

  expect @reply_to(text) == wanted
}

fn Office.expect_forward(self, text: Str, work: fn() -> Worked<Text> fails Refusal) {
  @expect_reply(text, () => {
    worked = work()
    Worked { lines: worked.lines + ["", "Answer: {worked.value}"], value: true }
  })
}

// Of more than ten workings, those between the first and the last are only counted, unless they
// say that a day was pulled back, in a line that no earlier working has in that place.
fn shortened(workings: [List<Text>]) -> List<Text> {
  var lines = List<Text>(), left_out = 0
  for at, working in workings {
    is_new = List.filled_by(working.size, row => row).any(row => {
      working[row].contains("pulled back")
        and workings[..at].all(earlier => earlier.get(row) != working[row])
    })

    if workings.size > 10 and 0 < at < workings.size - 1 and not is_new {
      left_out += 1
      continue
    }

    if left_out > 0 {
      lines.extend(["... {left_out.with_noun("working")} left out", ""])
    }

    lines.extend(working + [""])
    left_out = 0
  }

  lines
}

// Tries every start in the range, and lists those for which `work` comes to `wanted`.
fn backward(
  first: Page,
  last: Page,
  wanted: Str,
  work: fn(Page) -> Worked<Text> fails Refusal,
) -> Reply {
  var workings = List<List<Text>>(), found = List<Text>(), start = first.moved(-1)
  while start != last {
    start = start.moved(1)
    worked = work(start) catch Refusal(_) { continue }
    if worked.value == wanted {
      workings.push(worked.lines)
      found.push(start.named())
    }
  }

  count = if found.is_empty() { "no start" } else { found.size.with_noun("start") }
  verb = if found.size < 2 { "gives" } else { "give" }
  heading = "Answer: {count} from {first.iso()} to {last.iso()} {verb} {wanted}"
  Worked { lines: shortened(workings) + [heading] + found, value: found.size > 0 }
}

fn named(worked: Worked<Page>) -> Worked<Text> {
  Worked { lines: worked.lines, value: worked.value.named() }
}

fn Kind.named(self, worked: Worked<Int>) -> Worked<Text> {
  Worked { lines: worked.lines, value: @amount(worked.value) }
}

fn Case.office(self, origin: Page) -> Office {
  Office { holidays: @holidays.map(offset => origin.moved(offset)), year_end: @year_end }
}

fn Case.ends(self, origin: Page) -> (Page, Page) {
  (origin.moved(min(@range.0, @range.1)), origin.moved(max(@range.0, @range.1)))
}

// These ask backward for the forward result or one beside it, so that some have no start.
fn Case.compare_dates(self, origin: Page) {
  office = @office(origin)
  start = origin.moved(@from.0)
  turns = @from.1
  office.expect_forward("{start.iso()} {written(turns)}", () => {
    named(office.follow("start", start, turns))
  })

  end = (office.follow("start", start, turns).value) catch Refusal(_) { start }
  due = if end.moved(@nudge).is_on_calendar() { end.moved(@nudge) } else { end }
  (first, last) = @ends(origin)
  office.expect_reply("? in {first.iso()}..{last.iso()} {written(turns)} = {due.iso()}", () => {
    backward(first, last, due.named(), page => named(office.follow("start", page, turns)))
  })
}

fn Case.compare_measures(self, origin: Page) {
  office = @office(origin)
  from = origin.moved(@from.0)
  to = origin.moved(@to.0)
  unit = @kind.name.replace("_", " ")
  from_text = "{from.iso()} {written(@from.1)}"
  to_text = "{to.iso()} {written(@to.1)}"
  var count: Int = @nudge
  office.expect_forward("{unit} from {from_text} to {to_text}", () => {
    worked =
      office.measure(@kind, office.follow("from", from, @from.1), office.follow("to", to, @to.1))
    count += worked.value
    @kind.named(worked)
  })

  (first, last) = @ends(origin)
  unknown = "? in {first.iso()}..{last.iso()}"
  office.expect_reply("{unit} from {unknown} {written(@from.1)} to {to_text} = {count}", () => {
    known = office.follow("to", to, @to.1)
    backward(first, last, @kind.amount(count), page => {
      @kind.named(office.measure(@kind, office.follow("from", page, @from.1), known))
    })
  })

  office.expect_reply("{unit} from {from_text} to {unknown} {written(@to.1)} = {count}", () => {
    known = office.follow("from", from, @from.1)
    backward(first, last, @kind.amount(count), page => {
      @kind.named(office.measure(@kind, known, office.follow("to", page, @to.1)))
    })
  })
}

fn Case.compare(self, origin: Page) {
  @compare_dates(origin)
  @compare_measures(origin)
}

test "answers match the model around a new year and a leap day" (case: Case) {
  case.compare(first_of(2027, 12))
}

test "answers match the model where a century ends" (case: Case, has_leap_day: Bool) {
  case.compare(first_of(if has_leap_day { 1999 } else { 2099 }, 12))
}

test "answers match the model where the calendar begins" (case: Case) { case.compare(first_page) }

test "answers match the model where the calendar ends" (case: Case) {
  case.compare(first_of(10_000, 1).moved(-131))
}

test "answers match the model in any month" (case: Case, year: Year, month: Month) {
  case.compare(first_of(year, month))
}

test "every short step at either end of the calendar matches the model" {
  (origin, edge, inward) = each((first_page, 0, 1), (first_of(10_000, 1).moved(-131), 130, -1))
  kind = each(Kind.all)
  holidays: List<Offset> = if each(false, true) { [2, 130] } else { [] }
  for distance in 0..=4 {
    for count in -3..=3 {
      side: (Offset, Turns) = (edge + inward * distance, [:add(count, kind)])
      range: (Offset, Offset) = (edge, edge + inward * 6)
      Case { kind, from: side, to: (edge, []), holidays, range, nudge: 0 }.compare(origin)
      Case { kind, from: (edge, []), to: side, holidays, range, nudge: 0 }.compare(origin)
    }
  }
}

test "years from the days around a leap day match the model" {
  origin = first_of(each(2028, 2096), 2)
  count = each(-4..=4)
  for from in 26..=29 {
    for to in 26..=29 {
      Case {
        kind: :years,
        from: (from, []),
        to: (to, [:add(count, :years)]),
        holidays: [],
        range: (25, 31),
        nudge: 0,
      }.compare(origin)
    }
  }
}

test "every cut-off date from every month matches the model, whichever month ends the year" {
  office = Office { holidays: [], year_end: each(1..=12) }
  year = each(2027, 9999)
  for month in 1..=12 {
    first = first_of(year, month)
    for start in [first, first.moved(first.month_length() - 1)] {
      for cutoff in Cutoff.all {
        turns: Turns = [:end_of(cutoff)]
        office.expect_forward("{start.iso()} {written(turns)}", () => {
          named(office.follow("start", start, turns))
        })
      }
    }
  }
}

test "moving off any run of days off matches the model, even at the calendar's ends" {
  origin = each(first_page, first_of(2027, 3).moved(23), first_of(10_000, 1).moved(-7))
  turns: Turns = [each(Turn.or_next, :or_previous)]
  for first in 0..7 {
    for size in 0..=7 - first {
      holidays = List.filled_by(size, at => Offset(first + at))
      for start in 0..7 {
        Case {
          kind: :days,
          from: (start, turns),
          to: (0, []),
          holidays,
          range: (0, 6),
          nudge: 0,
        }.compare_dates(origin)
      }
    }
  }
}

test "working days across a new year match the model, whichever years have holidays" {
  // Between them, these years begin on every day of the week. The offset 7 is January 1.
  origin = first_of(each(2027, 2028, 2029, 2030, 2031, 2032, 2034), 1).moved(-7)
  holidays = each<List<Offset>>([0], [6], [7], [14], [6, 7], [5, 6], [7, 8])
  turns: List<Turn> =
    [:or_next, :or_previous] + List.filled_by(5, at => Turn.add(at - 2, :working_days))
  for from in 3..=10 {
    case = Case {
      kind: :working_days,
      from: (from, []),
      to: (0, []),
      holidays,
      range: (3, 10),
      nudge: 0,
    }

    for turn in turns { Case { ..case, from: (from, [turn]) }.compare_dates(origin) }
    for to in 3..=10 { Case { ..case, to: (to, []) }.compare_measures(origin) }
  }
}

test "a measure over several years matches the model, whichever of them have holidays" {
  // The year 0005 ends on a Saturday, and 0011 begins on one, so they may have no day that's
  // counted.
  (early, late) = (first_of(6, 1).moved(each(-3, -2)), first_of(11, 1).moved(each(1, 2, 3)))
  (from, to) = each((early, late), (late, early))
  for listed in 0..128 {
    years = [5, 6, 7, 8, 9, 10, 11].filter(year => ((listed >> (year - 5)) & 1) == 1)
    office = Office { holidays: years.map(year => first_of(year, 7)), year_end: 6 }
    office.expect_forward("working days from {from.iso()} to {to.iso()}", () => {
      (first, second) = (office.follow("from", from, []), office.follow("to", to, []))
      Kind.working_days.named(office.measure(:working_days, first, second))
    })
  }
}

test "long answers match the model, wherever a day is pulled back" {
  kind = each(Kind.all)
  pulled: Turns = [:add(1, :months), :end_of(:quarter)]
  plain: Turns = []

  // The offsets 30 and 90 are January 31 and March 31.
  from: (Offset, Turns) = (each(20, 30), each(plain, pulled))
  to: (Offset, Turns) = (each(70, 90), each(plain, pulled))
  Case { kind, from, to, holidays: [], range: (0, 130), nudge: 0 }.compare(first_of(2028, 1))
}

test "long answers match the model when the same pull-back comes in several rows" {
  // These steps bring a quarter of starts together, at a date that some of them were pulled back
  // from.
  there: List<Turn> = [:add(each(1, -1, 13), :months), :end_of(:quarter)]
  again: List<Turn> = [:add(-3, :months), :end_of(:month), :add(1, :months)]
  turns = there + again
  office = Office { holidays: [], year_end: 6 }
  first = first_of(2027, 1)
  last = first_of(2028, 1)
  due = office.follow("start", first_of(2027, each(1, 3, 5, 8)), turns).value
  office.expect_reply("? in {first.iso()}..{last.iso()} {written(turns)} = {due.iso()}", () => {
    backward(first, last, due.named(), page => named(office.follow("start", page, turns)))
  })
}

// What follows "Answer: " in the reply to `text`.
fn conclusion_of(text: Str, calendar: Calendar) -> Text {
  reply = wording.answer_text(answer(question.parse(text), calendar), calendar)
  (reply.cut_text("Answer: ").1 else panic("every reply has an answer")).trim()
}

test "any measure's answer can follow = as it was printed" (unit: Unit, start: Date, far: Date) {
  calendar = Calendar([])
  asking = "{unit.noun}s from"

  // Dates that are near each other give the counts 0, 1 and -1.
  near = [-366, -31, -1, 0, 1, 31, 366].filter_map(distance => start.plus_days(distance))
  for end in near + [far] {
    printed = conclusion_of("{asking} {start} to {end}", calendar)
    count = measure.between(start, end, unit, calendar)
    for (dates, found) in [("? in {start} to {end}", start), ("{start} to ? in {end}", end)] {
      reply = answer(question.parse("{asking} {dates} = {printed}"), calendar)
      expect reply.conclusion == :backward([found], found, found, :amount(count, unit))
    }
  }
}

// Expects `count` units to lead from one date to another, however that's asked.
fn expect_span(from: Page, count: Int, kind: Kind, to: Page, calendar: Calendar) {
  unit = kind.name.replace("_", " ")
  turn = turn_text(count, kind)
  expect conclusion_of("{from.iso()} {turn}", calendar) == to.named()
  expect conclusion_of("{unit} from {from.iso()} to {to.iso()}", calendar) == kind.amount(count)
  expect conclusion_of("? in 0000..9999 {turn} = {to.iso()}", calendar)
    .contains("\n  {from.named()}")
}

test "counts of every length match a walk through the whole calendar" {
  set_time_limit(120s)

  // The walk stops on the 28th of a month: before and after February in the first year of each
  // century, and at the end of its last. Every March 1 is a holiday.
  origin = first_page.moved(27)
  var page = origin, day_count = 0, working_count = 0, month_count = 0
  var holidays = "", stops = List<(Page, Int, Kind)>(), year_stops = List<Page>()
  while page.is_on_calendar() {
    if (page.year % 100, page.month, page.day) is (0, 2 | 3, 28) | (99, 12, 28) {
      stops.extend([(page, day_count, :days), (page, month_count, :months)])
      if page.month == 2 { year_stops.push(page) }
      if page.weekday < 5 { stops.push((page, working_count, :working_days)) }
    }

    page = page.moved(1)
    day_count += 1
    if page.day == 28 { month_count += 1 }
    if page.month == 3 and page.day == 1 {
      holidays.add("{page.iso()},")
    } else if page.weekday < 5 {
      working_count += 1
    }
  }

  calendar = Calendar(question.parse_dates(holidays))
  for (stop, count, kind) in stops {
    expect_span(origin, count, kind, stop, calendar)
    expect_span(stop, -count, kind, origin, calendar)
  }

  for stop in year_stops {
    expect_span(year_stops[0], stop.year, :years, stop, calendar)
    expect_span(stop, -stop.year, :years, year_stops[0], calendar)
  }
}
