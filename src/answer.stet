// Answers a question in words, with the working.
import time { Date }
import unicode
import ./days
import ./measure
import ./question { Chain, Question }
import ./search { Unknown }
import ./steps { Move, Step, Unit }
import ./workdays { Calendar }

// `is_found` is false if the question was a backward one, and no start fits.
pub data Answer { text: Text, is_found: Bool }

// A step went past one end of the calendar, so there's no answer.
pub data OffCalendar { message: Text }

// The lines of the working. Each has a label, a date, and perhaps a remark.
type Working { calendar: read Calendar, rows: List<List<Text>> = [] }

const weekday_names = ["Mon", "Tue", "Wed", "Thu", "Fri", "Sat", "Sun"]

pub fn answer(question: Question, calendar: Calendar) -> Answer {
  match question {
    :forward(chain) => {
      var working = Working { calendar }
      end = working.follow("start", chain)
      working.conclude(dated(end))
    }
    :measure(unit, from, to) => {
      var working = Working { calendar }
      amount = working.measure(unit, from, to)
      working.conclude(amount)
    }
    :find_start(unknown, due) => {
      starts = search.starts(unknown, :lands_on(due), calendar)
      list_starts(starts, unknown, dated(due), calendar, (edit working, chain) => {
        _ = working.follow("start", chain)
      })
    }
    :find_from(unit, unknown, to, count) => {
      starts = search.starts(unknown, :measures_to(end_of(to, calendar), unit, count), calendar)
      list_starts(starts, unknown, amount_text(count, unit), calendar, (edit working, chain) => {
        _ = working.measure(unit, chain, to)
      })
    }
    :find_to(unit, from, unknown, count) => {
      starts = search.starts(unknown, :measures_from(end_of(from, calendar), unit, count), calendar)
      list_starts(starts, unknown, amount_text(count, unit), calendar, (edit working, chain) => {
        _ = working.measure(unit, from, chain)
      })
    }
  }
}

fn end_of(chain: Chain, calendar: Calendar) -> Date {
  var working = Working { calendar }
  working.follow("start", chain)
}

fn Working.conclude(self, conclusion: Str) -> Answer {
  Answer { text: "{@text()}\nAnswer: {conclusion}\n", is_found: true }
}

// Shows the forward working of each start, which `show` adds, and then lists them.
fn list_starts(
  starts: [Date],
  unknown: Unknown,
  wanted: Str,
  calendar: Calendar,
  show: fn(edit Working, Chain) fails OffCalendar,
) -> Answer {
  var text = ""
  for start in starts {
    var working = Working { calendar }
    show(edit working, Chain { start, steps: unknown.steps })
    text.add("{working.text()}\n")
  }

  count = if starts.is_empty() { "no start" } else { starts.size.with_noun("start") }
  verb = if starts.size > 1 { "give" } else { "gives" }
  text.add("Answer: {count} from {unknown.first} to {unknown.last} {verb} {wanted}\n")
  for start in starts { text.add("  {dated(start)}\n") }
  Answer { text, is_found: not starts.is_empty() }
}

// Adds the lines for both dates and for the measure between them, which it returns in words.
fn Working.measure(edit self, unit: Unit, from_chain: Chain, to_chain: Chain) -> Text {
  from = @follow("from", from_chain)
  to = @follow("to", to_chain)
  count = measure.between(from, to, unit, @calendar)
  amount = amount_text(count, unit)
  var row: List<Text> = ["measure", amount]
  if unit is :working_days { row.append(@holiday_remark(from, to)) }
  @rows.push(row)
  if unit is :months { @account_for_months(from, count, to) }
  amount
}

// Shows how the whole months, and any days left over, lead from one date to the other. A short
// month can decide a measure too, and this is where it's seen.
fn Working.account_for_months(edit self, from: Date, months: Int, to: Date) {
  reached = from.plus_months(months) else panic("whole months end between the two dates")
  @rows.push(["check", dated(from)])
  @add_move(Move { step: :add(months, :months), from, to: reached })
  if reached != to {
    @add_move(Move { step: :add(time.days_between(reached, to), :days), from: reached, to })
  }
}

// Adds a line for the start and for each step, and returns the date that they end on.
fn Working.follow(edit self, label: Str, chain: Chain) -> Date {
  walk = steps.walk(chain.start, chain.steps, @calendar)
  :on(end) = walk.end else {
    edge = if walk.end is :before_calendar { days.first_date } else { days.last_date }
    taken = walk.moves.size
    step = step_text(chain.steps[taken])
    fail OffCalendar {
      message: "step {taken + 1} ({step}) goes past {edge}, where the calendar stops",
    }
  }

  @rows.push([label, dated(chain.start)])
  for move in walk.moves { @add_move(move) }
  end
}

fn Working.add_move(edit self, move: Move) {
  var row: List<Text> = ["  {step_text(move.step)}", dated(move.to)]
  if move.is_pulled_back() { row.push(pull_back_text(move)) }
  if move.step is :add(_, :working_days) { row.append(@holiday_remark(move.from, move.to)) }
  @rows.push(row)
}

// The cell that names the holidays between two dates, or no cell if there are none.
fn Working.holiday_remark(self, from: Date, to: Date) -> List<Text> {
  passed = @calendar.holidays_passed(from, to)
  if passed.is_empty() { return [] }
  ["skips {passed.size.with_noun("holiday")}: {passed.map(date => "{date}").join(", ")}"]
}

fn Working.text(self) -> Text { unicode.format_table(@rows, []) }

fn pull_back_text(move: Move) -> Text {
  month = "{time.month_names[move.to.month - 1]} {move.to.year.zero_pad(4)}"
  "pulled back from day {move.from.day}: {month} has only {move.to.day} days"
}

fn step_text(step: Step) -> Text {
  match step {
    :add(count, unit) => "{if count < 0 { "-" } else { "+" }} {count.abs().with_noun(unit.noun)}"
    :end_of_month => "end of month"
  }
}

fn amount_text(count: Int, unit: Unit) -> Text {
  noun = if unit is :months { "whole month" } else { unit.noun }
  "{if count < 0 { "-" } else { "" }}{count.abs().with_noun(noun)}"
}

fn dated(date: Date) -> Text { "{weekday_names[date.weekday() - 1]} {date}" }
