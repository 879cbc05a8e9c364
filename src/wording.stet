// Puts an answer into words. What it says is decided elsewhere: excerpts.stet chooses the workings,
// rows.stet their rows, and remarks.stet each row's remarks.
import time { Date }
import unicode
import ./answer { Answer, Conclusion, OffCalendar, Outcome, Working }
import ./days
import ./excerpts { Excerpt }
import ./remarks { Remark }
import ./rows { Row }
import ./steps { PullBack, Step }
import ./workdays { Calendar }

const weekday_names = ["Mon", "Tue", "Wed", "Thu", "Fri", "Sat", "Sun"]

pub fn answer_text(reply: Answer, calendar: Calendar) -> Text {
  // The workings that were chosen are printed, in order, and then the conclusion.
  claim result
    == excerpts.choose(reply.workings)
        .flat_map(shown => excerpt_text(shown, reply.workings, calendar).bytes)
      + conclusion_text(reply.conclusion).bytes

  var text = ""
  for shown in excerpts.choose(reply.workings) {
    text.add(excerpt_text(shown, reply.workings, calendar))
  }

  text.add(conclusion_text(reply.conclusion))
  text
}

pub fn refusal_text(refusal: OffCalendar) -> Text {
  edge = if refusal.is_too_early { days.first_date } else { days.last_date }
  step = step_text(refusal.step)
  whose = match refusal.role {
    :start => ""
    :from => ` of the "from" date`
    :to => ` of the "to" date`
  }

  "step {refusal.taken + 1} ({step}){whose} goes past {edge}, where the calendar stops"
}

fn conclusion_text(conclusion: Conclusion) -> Text {
  claim if conclusion is :forward(outcome) { result == "Answer: {outcome_text(outcome)}\n" }
  claim if conclusion is :backward(starts, first, last, wanted) {
    result == summary(starts.size, first, last, wanted) + listed(starts)
  }

  match conclusion {
    :forward(outcome) => "Answer: {outcome_text(outcome)}\n"
    :backward(starts, first, last, wanted) =>
      summary(starts.size, first, last, wanted) + listed(starts)
  }
}

fn summary(found: Size, first: Date, last: Date, wanted: Outcome) -> Text {
  claim result.starts_with("Answer: no start") == (found == 0)

  count = if found == 0 { "no start" } else { found.with_noun("start") }
  verb = if found > 1 { "give" } else { "gives" }
  "Answer: {count} from {first} to {last} {verb} {outcome_text(wanted)}\n"
}

fn listed(starts: [Date]) -> Text {
  claim result == starts.flat_map(start => "  {dated(start)}\n".bytes)

  var text = ""
  for start in starts { text.add("  {dated(start)}\n") }
  text
}

fn excerpt_text(shown: Excerpt, workings: [Working], calendar: Calendar) -> Text {
  claim result == left_out_text(shown.left_out) + working_text(workings[shown.at], calendar)

  left_out_text(shown.left_out) + working_text(workings[shown.at], calendar)
}

fn left_out_text(count: Size) -> Text {
  claim result.is_empty() == (count == 0)

  if count == 0 { "" } else { "... {count.with_noun("working")} left out\n\n" }
}

expect left_out_text(1094) == "... 1,094 workings left out\n\n"

fn working_text(working: Working, calendar: Calendar) -> Text {
  claim result.trim_suffix("\n") == table_text(rows.of(working), calendar)

  "{table_text(rows.of(working), calendar)}\n"
}

fn table_text(lines: [Row], calendar: Calendar) -> Text {
  claim result == unicode.format_table(lines.map(row => cells(row, calendar)), [])

  unicode.format_table(lines.map(row => cells(row, calendar)), [])
}

// A row's remarks share its last cell.
fn cells(row: Row, calendar: Calendar) -> List<Text> {
  claim result.size == if remarks.of(row, calendar).is_empty() { 2 } else { 3 }
  claim result[0] == label_text(row) and result[1] == value_text(row)
  claim if result.size == 3 {
    result[2] == remarks.of(row, calendar).map(remark => remark_text(remark)).join("; ")
  }

  made = remarks.of(row, calendar)
  if made.is_empty() { return [label_text(row), value_text(row)] }
  [label_text(row), value_text(row), made.map(remark => remark_text(remark)).join("; ")]
}

fn label_text(row: Row) -> Text {
  claim if row is :date(heading, _) { result == heading.name }
  claim if row is :step(move) { result.ends_with(step_text(move.step)) }

  match row {
    :date(heading, _) => heading.name
    :step(move) => "  {step_text(move.step)}"
    :measure(..) => "measure"
  }
}

fn value_text(row: Row) -> Text {
  claim if row is :date(_, date) { result == dated(date) }
  claim if row is :step(move) { result == dated(move.to) }
  claim if row is :measure(count, unit, ..) { result == outcome_text(:amount(count, unit)) }

  match row {
    :date(_, date) => dated(date)
    :step(move) => dated(move.to)
    :measure(count, unit, ..) => outcome_text(:amount(count, unit))
  }
}

fn remark_text(remark: Remark) -> Text {
  claim result.starts_with("pulled back") == (remark is :pulled_back(_))
  claim if remark is :not_a_working_day { result == "not a working day" }
  claim if remark is :no_holidays_given(year) {
    result == "no holidays given for {year.zero_pad(4)}"
  }

  claim if remark is :moved(_) { result.starts_with("moved") }
  claim if remark is :skips(holidays) {
    result.starts_with("skips") and result.ends_with(comma_separated(holidays))
  }

  match remark {
    :pulled_back(PullBack { from_day, to }) => {
      month = "{time.month_names[to.month - 1]} {to.year.zero_pad(4)}"
      "pulled back from day {from_day}: {month} has only {to.day} days"
    }
    :moved(distance) =>
      "moved {distance.abs().with_noun("day")} {if distance < 0 { "earlier" } else { "later" }}"
    :skips(holidays) => "skips {holidays.size.with_noun("holiday")}: {comma_separated(holidays)}"
    :no_holidays_given(year) => "no holidays given for {year.zero_pad(4)}"
    :not_a_working_day => "not a working day"
  }
}

fn comma_separated(dates: [Date]) -> Text { dates.map(date => "{date}").join(", ") }

fn step_text(step: Step) -> Text {
  match step {
    :add(count, unit) => "{if count < 0 { "-" } else { "+" }} {count.abs().with_noun(unit.noun)}"
    :end_of(period) => "end of {period.noun()}"
    :or_working_day(direction) => "or {direction.name} working day"
  }
}

fn outcome_text(outcome: Outcome) -> Text {
  claim if outcome is :date(date) { result == dated(date) }

  match outcome {
    :date(date) => dated(date)
    :amount(count, unit) => {
      noun = if unit.varies { "whole {unit.noun}" } else { unit.noun }
      "{if count < 0 { "-" } else { "" }}{count.abs().with_noun(noun)}"
    }
  }
}

fn dated(date: Date) -> Text {
  claim result.size == 14 and Date.parse(result.bytes[4..]) == date

  "{weekday_names[date.weekday() - 1]} {date}"
}
