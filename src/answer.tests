// Compares whole answers, from the text of a question, with a slow model. The model turns a
// calendar's pages one day at a time, and tries every start. It shares no arithmetic with the code.
import ./question

data Page { year: Int, month: Int, day: Int, weekday: Int }

// Dates are drawn from the months around a new year and a leap day.
type Offset = Int where 0 <= it <= 130
type Count = Int where -14 <= it <= 14
type Nudge = Int where -1 <= it <= 1
type Kind = days | working_days | months
type Turn = add(Count, Kind) | end_of_month
type Turns = List<Turn> where it.size <= 4

data Office { holidays: List<Page> }

// The lines of a working, with single spaces, and what it comes to.
data Worked<T> { lines: List<Text>, value: T }

fn page_at(offset: Int) -> Page {
  Page { year: 2027, month: 12, day: 1, weekday: 2 }.moved(offset)
}

fn Page.month_length(self) -> Int {
  is_leap = @year % 4 == 0 and (@year % 100 != 0 or @year % 400 == 0)
  [31, if is_leap { 29 } else { 28 }, 31, 30, 31, 30, 31, 31, 30, 31, 30, 31][@month - 1]
}

fn Page.moved(self, count: Int) -> Page {
  var page = self
  for _ in 0..count.abs() {
    page.day += count.sign()
    page.weekday = (page.weekday + count.sign() + 7) % 7
    if 1 <= page.day <= page.month_length() { continue }
    page.month += count.sign()
    if page.month is 0 | 13 {
      page = Page { ..page, year: page.year + count.sign(), month: (page.month - 12).abs() }
    }

    page.day = if count > 0 { 1 } else { page.month_length() }
  }

  page
}

fn Page.plus_months(self, count: Int) -> Page {
  var page = @moved(1 - @day)
  for _ in 0..count.abs() {
    page = page.moved(if count > 0 { page.month_length() } else { -page.moved(-1).day })
  }

  page.moved(min(@day, page.month_length()) - 1)
}

fn Page.order(self) -> Int { @year * 10_000 + @month * 100 + @day }
fn Page.iso(self) -> Text { "{@year}-{@month.zero_pad(2)}-{@day.zero_pad(2)}" }

fn Page.named(self) -> Text {
  "{"MonTueWedThuFriSatSun"[@weekday * 3..@weekday * 3 + 3]} {@iso()}"
}

fn Kind.counted(self, count: Int) -> Text {
  "{count.abs().with_commas()} {@name.replace("_", " ").trim_suffix(if count.abs() == 1 { "s" } else { "" })}"
}

fn Kind.amount(self, count: Int) -> Text {
  (if count < 0 { "-" } else { "" }) + @counted(count).replace("month", "whole month")
}

fn turn_text(count: Int, kind: Kind) -> Text {
  (if count < 0 { "- " } else { "+ " }) + kind.counted(count)
}

fn written(turns: [Turn]) -> Text {
  turns
    .map(turn => if turn is :add(count, kind) { turn_text(count, kind) } else { "end of month" })
    .join(" ")
}

// Walks in one direction until `is_done`, which is told how many working days have been counted.
fn Office.pace(
  self,
  from: Page,
  direction: Int,
  is_done: fn(Page, Int) -> Bool,
) -> (Page, Int, Text) {
  var page = from, counted = 0, skipped = List<Text>()
  while not is_done(page, counted) {
    page = page.moved(direction)
    if page.weekday >= 5 { continue }
    if @holidays.has(page) { skipped.push(page.iso()) } else { counted += direction }
  }

  remark = " skips {skipped.size.with_noun("holiday")}: {skipped.sorted().join(", ")}"
  (page, counted, if skipped.is_empty() { "" } else { remark })
}

fn Office.add(self, from: Page, count: Int, kind: Kind) -> Worked<Page> {
  (to, remark) = match kind {
    :days => (from.moved(count), "")
    :working_days => {
      (page, _, skips) = @pace(from, count.sign(), (_, counted) => counted == count)
      (page, skips)
    }
    :months => {
      page = from.plus_months(count)
      month = "{time.month_names[page.month - 1]} {page.year}"
      pulled = " pulled back from day {from.day}: {month} has only {page.month_length()} days"
      (page, if from.day > page.month_length() { pulled } else { "" })
    }
  }

  Worked { lines: ["{turn_text(count, kind)} {to.named()}{remark}"], value: to }
}

fn Office.follow(self, label: Str, start: Page, turns: [Turn]) -> Worked<Page> {
  var lines: List<Text> = ["{label} {start.named()}"], page = start
  for turn in turns {
    if turn is :add(count, kind) {
      added = @add(page, count, kind)
      lines.extend(added.lines)
      page = added.value
    } else {
      while page.moved(1).day != 1 { page = page.moved(1) }
      lines.push("end of month {page.named()}")
    }
  }

  Worked { lines, value: page }
}

fn Office.measure(self, kind: Kind, first: Worked<Page>, second: Worked<Page>) -> Worked<Int> {
  from = first.value
  to = second.value
  direction = if to.order() < from.order() { -1 } else { 1 }
  var count = 0, remark = "", check = List<Text>()
  match kind {
    :days => { count = days_from(from, to) }
    :working_days => {
      (_, counted, skips) = @pace(from, direction, (page, _) => page == to)
      count = counted
      remark = skips
    }
    :months => {
      while (to.order() - from.plus_months(count + direction).order()) * direction >= 0 {
        count += direction
      }

      whole = @add(from, count, :months)
      check.push("check {from.named()}")
      check.extend(whole.lines)
      if whole.value != to {
        check.extend(@add(whole.value, days_from(whole.value, to), :days).lines)
      }
    }
  }

  Worked {
    lines: first.lines + second.lines + ["measure {kind.amount(count)}{remark}"] + check,
    value: count,
  }
}

fn days_from(from: Page, to: Page) -> Int {
  direction = (to.order() - from.order()).sign()
  var page = from, count = 0
  while page != to {
    page = page.moved(direction)
    count += direction
  }

  count
}

fn Office.expect_lines(self, text: Str, lines: [Text], is_found: Bool = true) {
  calendar = Calendar(question.parse_dates(@holidays.map(page => page.iso()).join(",")))
  reply = answer(question.parse(text), calendar)
  expect reply.text.lines().map(line => line.words().list().join(" ")) == lines
  expect reply.is_found == is_found
}

// Asks `text` with a range after its question mark, and expects the starts for which `work` comes
// to `wanted`.
fn Office.expect_backward(
  self,
  text: Str,
  range: (Int, Int),
  wanted: Str,
  work: fn(Page) -> Worked<Text>,
) {
  first = page_at(min(range.0, range.1))
  last = page_at(max(range.0, range.1))
  var lines = List<Text>(), found = List<Text>(), start = first
  while start.order() <= last.order() {
    worked = work(start)
    if worked.value == wanted {
      lines.extend(worked.lines + [""])
      found.push(start.named())
    }

    start = start.moved(1)
  }

  count = if found.is_empty() { "no start" } else { found.size.with_noun("start") }
  verb = if found.size < 2 { "gives" } else { "give" }
  lines.push("Answer: {count} from {first.iso()} to {last.iso()} {verb} {wanted}")
  @expect_lines(
    text.replace("?", "? in {first.iso()}..{last.iso()}"),
    lines + found,
    found.size > 0,
  )
}

fn office_with(holidays: [Offset]) -> Office {
  Office { holidays: holidays.map(offset => page_at(offset)) }
}

// These ask backward for the forward result or one beside it, so that some have no start.
test "dates match the model, forward and backward" (
  start: Offset,
  turns: Turns,
  holidays: List<Offset>,
  range: (Offset, Offset),
  nudge: Nudge,
) {
  office = office_with(holidays)
  forward = office.follow("start", page_at(start), turns)
  office.expect_lines(
    "{page_at(start).iso()} {written(turns)}",
    forward.lines + ["", "Answer: {forward.value.named()}"],
  )

  due = forward.value.moved(nudge)
  office.expect_backward("? {written(turns)} = {due.iso()}", range, due.named(), page => {
    worked = office.follow("start", page, turns)
    Worked { lines: worked.lines, value: worked.value.named() }
  })
}

test "measures match the model, forward and backward" (
  kind: Kind,
  from: (Offset, Turns),
  to: (Offset, Turns),
  holidays: List<Offset>,
  range: (Offset, Offset),
  nudge: Nudge,
) {
  office = office_with(holidays)
  first = office.follow("from", page_at(from.0), from.1)
  second = office.follow("to", page_at(to.0), to.1)
  forward = office.measure(kind, first, second)
  unit = kind.name.replace("_", " ")
  from_text = "{page_at(from.0).iso()} {written(from.1)}"
  to_text = "{page_at(to.0).iso()} {written(to.1)}"
  office.expect_lines(
    "{unit} from {from_text} to {to_text}",
    forward.lines + ["", "Answer: {kind.amount(forward.value)}"],
  )

  count = forward.value + nudge
  office.expect_backward(
    "{unit} from ? {written(from.1)} to {to_text} = {count}",
    range,
    kind.amount(count),
    page => {
      worked = office.measure(kind, office.follow("from", page, from.1), second)
      Worked { lines: worked.lines, value: kind.amount(worked.value) }
    },
  )
  office.expect_backward(
    "{unit} from {from_text} to ? {written(to.1)} = {count}",
    range,
    kind.amount(count),
    page => {
      worked = office.measure(kind, first, office.follow("to", page, to.1))
      Worked { lines: worked.lines, value: kind.amount(worked.value) }
    },
  )
}
