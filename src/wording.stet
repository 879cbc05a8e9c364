// Puts an answer into words.
import time { Date, Day, Year }
import unicode
import ./answer { Answer, Conclusion, Measurement, OffCalendar, Outcome, Trail, Working }
import ./days
import ./excerpts { Excerpt, PullBack }
import ./steps { Move, Step }
import ./workdays { Calendar }

// A line of the working. Its value is a date or an amount.
data Row { label: Text, value: Text, remarks: List<Remark> = [] }

type Remark =
  | pulled_back(from_day: Day, to: Date)
  | moved(distance: Int)  // This is in calendar days, and is negative if it moved earlier.
  | skips(holidays: List<Date>)
  | no_holidays_given(Year)
  | not_a_working_day

const weekday_names = ["Mon", "Tue", "Wed", "Thu", "Fri", "Sat", "Sun"]

pub fn answer_text(reply: Answer, calendar: Calendar) -> Text {
  // The workings that were chosen are printed, in order, and then the conclusion.
  claim result
    == excerpts.choose(reply.workings)
        .flat_map(shown => excerpt_text(shown, reply.workings, calendar).bytes)
      + conclusion_text(reply.conclusion).bytes

  var text = ""
  for shown in excerpts.choose(reply.workings) {
    text.add(excerpt_text(shown, reply.workings, calendar))
  }

  text.add(conclusion_text(reply.conclusion))
  text
}

pub fn refusal_text(refusal: OffCalendar) -> Text {
  edge = if refusal.is_too_early { days.first_date } else { days.last_date }
  step = step_text(refusal.step)
  whose = match refusal.role {
    :start => ""
    :from => ` of the "from" date`
    :to => ` of the "to" date`
  }

  "step {refusal.taken + 1} ({step}){whose} goes past {edge}, where the calendar stops"
}

fn conclusion_text(conclusion: Conclusion) -> Text {
  claim if conclusion is :forward(outcome) { result == "Answer: {outcome_text(outcome)}\n" }
  claim if conclusion is :backward(starts, first, last, wanted) {
    result == summary(starts.size, first, last, wanted) + listed(starts)
  }

  match conclusion {
    :forward(outcome) => "Answer: {outcome_text(outcome)}\n"
    :backward(starts, first, last, wanted) =>
      summary(starts.size, first, last, wanted) + listed(starts)
  }
}

fn summary(found: Size, first: Date, last: Date, wanted: Outcome) -> Text {
  claim result.starts_with("Answer: no start") == (found == 0)

  count = if found == 0 { "no start" } else { found.with_noun("start") }
  verb = if found > 1 { "give" } else { "gives" }
  "Answer: {count} from {first} to {last} {verb} {outcome_text(wanted)}\n"
}

fn listed(starts: [Date]) -> Text {
  claim result == starts.flat_map(start => "  {dated(start)}\n".bytes)

  var text = ""
  for start in starts { text.add("  {dated(start)}\n") }
  text
}

fn excerpt_text(shown: Excerpt, workings: [Working], calendar: Calendar) -> Text {
  claim result == left_out_text(shown.left_out) + working_text(workings[shown.at], calendar)

  left_out_text(shown.left_out) + working_text(workings[shown.at], calendar)
}

fn left_out_text(count: Size) -> Text {
  claim result.is_empty() == (count == 0)

  if count == 0 { "" } else { "... {count.with_noun("working")} left out\n\n" }
}

expect left_out_text(1094) == "... 1,094 workings left out\n\n"

fn working_text(working: Working, calendar: Calendar) -> Text {
  claim result.trim_suffix("\n") == table_text(working_rows(working, calendar))

  "{table_text(working_rows(working, calendar))}\n"
}

fn table_text(rows: [Row]) -> Text {
  claim result == unicode.format_table(rows.map(row => row.cells()), [])

  unicode.format_table(rows.map(row => row.cells()), [])
}

// A row's remarks share its last cell.
fn Row.cells(self) -> List<Text> {
  claim result.size == if @remarks.is_empty() { 2 } else { 3 }
  claim result[0] == @label and result[1] == @value
  claim if result.size == 3 {
    result[2] == @remarks.map(remark => remark_text(remark)).join("; ")
  }

  if @remarks.is_empty() { return [@label, @value] }
  [@label, @value, @remarks.map(remark => remark_text(remark)).join("; ")]
}

fn working_rows(working: Working, calendar: Calendar) -> List<Row> {
  claim if working is :trail(trail) { result == trail_rows("start", trail, calendar) }
  claim if working is :measurement(measured) {
    result
      == trail_rows("from", measured.from, calendar)
        + trail_rows("to", measured.to, calendar)
        + [measure_row(measured, calendar)]
        + if measured.check is some(check) { trail_rows("check", check, calendar) } else { [] }
  }

  // What keeps a working in a long answer is just what its reader would see.
  claim every pull_back: PullBack {
    shows(result, pull_back) == excerpts.has_pull_back(working, pull_back)
  } by {
    prove every at, row in result { row.reports_pull_back(excerpts.move_in_row(working, at)) }
    shows_what_it_reports(result, working, pull_back)
  }

  match working {
    :trail(trail) => trail_rows("start", trail, calendar)
    :measurement(measured) => {
      var rows = trail_rows("from", measured.from, calendar)
      rows.append(trail_rows("to", measured.to, calendar))
      rows.push(measure_row(measured, calendar))
      if measured.check is some(check) { rows.append(trail_rows("check", check, calendar)) }
      rows
    }
  }
}

fn measure_row(measured: Measurement, calendar: Calendar) -> Row {
  claim result.value == outcome_text(:amount(measured.count, measured.unit))
  claim result.remarks
    == if measured.unit is :working_days {
      count_remarks(measured.from.end, measured.to.end, calendar)
    } else {
      []
    }

  // It names a year with no holidays given on the same terms as a step's row does.
  claim every date: Date {
    if measure_relies_on(measured, date) and calendar.spec_is_unlisted_working_day(date) {
      result.warns_by(date.year)
    }
  }

  claim every remark in result.remarks {
    if remark is :no_holidays_given(year) {
      any date: Date {
        measure_relies_on(measured, date)
          and calendar.spec_is_unlisted_working_day(date)
          and date.year == year
      }
    }
  }

  var row = Row { label: "measure", value: outcome_text(:amount(measured.count, measured.unit)) }
  if measured.unit is :working_days {
    row.remarks = count_remarks(measured.from.end, measured.to.end, calendar)
  }

  row
}

fn trail_rows(label: Str, trail: Trail, calendar: Calendar) -> List<Row> {
  // The start has a row, and then each step has one, in order.
  claim result.size == 1 + trail.moves.size
    and result[0] == Row { label, value: dated(trail.start) }
  claim every at, move in trail.moves { result[1 + at] == move_row(move, calendar) }
  claim every at, move in trail.moves { result[1 + at].reports_pull_back(move) }

  var rows: List<Row> = [Row { label, value: dated(trail.start) }]
  for move in trail.moves { rows.push(move_row(move, calendar)) }
  rows
}

fn move_row(move: Move, calendar: Calendar) -> Row {
  claim result.label.ends_with(step_text(move.step)) and result.value == dated(move.to)
  claim result.reports_pull_back(move)

  // A step in working days either ends on a working day or says that it doesn't.
  claim if move.step is :add(_, :working_days)
      and move.step.apply(move.from, calendar) == :on(move.to) {
    if calendar.spec_is_working_day(time.epoch_day(move.to)) {
      result.remarks == count_remarks(move.from, move.to, calendar)
    } else {
      result.remarks == [:not_a_working_day]
    }
  }

  // If it takes a day as a working day in a year with no holidays given, it ends by naming the
  // earliest such year. Otherwise it names none.
  claim if move.step.apply(move.from, calendar) == :on(move.to) {
    every date: Date {
      if relies_on(move, date) and calendar.spec_is_unlisted_working_day(date) {
        result.warns_by(date.year)
      }
    }
  }

  claim every remark in result.remarks {
    if remark is :no_holidays_given(year) {
      any date: Date {
        relies_on(move, date) and calendar.spec_is_unlisted_working_day(date) and date.year == year
      }
    }
  }

  claim if move.step is :end_of(_) { result.remarks.is_empty() }
  claim if move.step is :or_working_day(_) {
    result.remarks
      == moved_remark(move)
        + holiday_remark(move.to, move.from, calendar)
        + year_remark(if calendar.is_unlisted_working_day(move.to) { move.to } else { none })
  }

  remarks: List<Remark> = match move.step {
    :add(0, :working_days) if not calendar.is_working_day(move.to) => [:not_a_working_day]
    :add(_, :working_days) => count_remarks(move.from, move.to, calendar)

    // The dates are swapped so that the one that it moved from is named too, if it's a holiday.
    :or_working_day(_) => moved_remark(move)
      + holiday_remark(move.to, move.from, calendar)
      + year_remark(if calendar.is_unlisted_working_day(move.to) { move.to } else { none })
    else => if move.is_pulled_back() { [:pulled_back(move.from.day, move.to)] } else { [] }
  }

  Row { label: "  {step_text(move.step)}", value: dated(move.to), remarks }
}

// The remarks on a count of working days, whether it's a step or a measure.
fn count_remarks(from: Date, to: Date, calendar: Calendar) -> List<Remark> {
  claim result
    == holiday_remark(from, to, calendar)
      + year_remark(calendar.first_unlisted_working_day(from, to))

  holiday_remark(from, to, calendar) + year_remark(calendar.first_unlisted_working_day(from, to))
}

// The remark that names the year of a working day in an unlisted year, if there is one.
fn year_remark(unlisted: Date?) -> List<Remark> {
  claim every remark in result { remark is :no_holidays_given(_) }

  if unlisted is some(date) { [:no_holidays_given(date.year)] } else { [] }
}

// The remark that says how far a date moved off a day off, or no remark if it stayed.
fn moved_remark(move: Move) -> List<Remark> {
  claim result.is_empty() == (move.to == move.from)
  claim every remark in result { remark is :moved(_) }

  if move.to == move.from { [] } else { [:moved(time.days_between(move.from, move.to))] }
}

// The remark that names the holidays between two dates, or no remark if there are none.
fn holiday_remark(from: Date, to: Date, calendar: Calendar) -> List<Remark> {
  claim result.is_empty() == calendar.holidays_passed(from, to).is_empty()
  claim every remark in result { remark == :skips(calendar.holidays_passed(from, to)) }

  passed = calendar.holidays_passed(from, to)
  if passed.is_empty() { [] } else { [:skips(passed)] }
}

fn remark_text(remark: Remark) -> Text {
  claim result.starts_with("pulled back") == (remark is :pulled_back(..))
  claim if remark is :not_a_working_day { result == "not a working day" }
  claim if remark is :no_holidays_given(year) {
    result == "no holidays given for {year.zero_pad(4)}"
  }

  claim if remark is :moved(_) { result.starts_with("moved") }
  claim if remark is :skips(holidays) {
    result.starts_with("skips") and result.ends_with(comma_separated(holidays))
  }

  match remark {
    :pulled_back(from_day, to) => {
      month = "{time.month_names[to.month - 1]} {to.year.zero_pad(4)}"
      "pulled back from day {from_day}: {month} has only {to.day} days"
    }
    :moved(distance) =>
      "moved {distance.abs().with_noun("day")} {if distance < 0 { "earlier" } else { "later" }}"
    :skips(holidays) => "skips {holidays.size.with_noun("holiday")}: {comma_separated(holidays)}"
    :no_holidays_given(year) => "no holidays given for {year.zero_pad(4)}"
    :not_a_working_day => "not a working day"
  }
}

fn comma_separated(dates: [Date]) -> Text { dates.map(date => "{date}").join(", ") }

fn step_text(step: Step) -> Text {
  match step {
    :add(count, unit) => "{if count < 0 { "-" } else { "+" }} {count.abs().with_noun(unit.noun)}"
    :end_of(period) => "end of {period.noun()}"
    :or_working_day(direction) => "or {direction.name} working day"
  }
}

fn outcome_text(outcome: Outcome) -> Text {
  claim if outcome is :date(date) { result == dated(date) }

  match outcome {
    :date(date) => dated(date)
    :amount(count, unit) => {
      noun = if unit.varies { "whole {unit.noun}" } else { unit.noun }
      "{if count < 0 { "-" } else { "" }}{count.abs().with_noun(noun)}"
    }
  }
}

fn dated(date: Date) -> Text {
  claim result.size == 14 and Date.parse(result.bytes[4..]) == date

  "{weekday_names[date.weekday() - 1]} {date}"
}

// Whether this step counts `date`, or ends on it, provided that it's a working day.
spec fn relies_on(move: Move, date: Date) -> Bool {
  match move.step {
    :add(_, :working_days) => workdays.is_passed(date, move.from, move.to)
    :or_working_day(_) => date == move.to
    else => false
  }
}

spec fn measure_relies_on(measured: Measurement, date: Date) -> Bool {
  measured.unit is :working_days and workdays.is_passed(date, measured.from.end, measured.to.end)
}

// Whether this row's last remark is that no holidays were given for this year, or an earlier one.
spec fn Row.warns_by(self, year: Int) -> Bool {
  @remarks.last() is some(:no_holidays_given(named)) and named <= year
}

// Whether this row says "pulled back" just if its step did that, with the right day and date.
spec fn Row.reports_pull_back(self, taken: Move?) -> Bool {
  opaque
  @remarks.filter(remark => remark is :pulled_back(..))
    == if taken is some(move) and move.is_pulled_back() {
      [:pulled_back(move.from.day, move.to)]
    } else {
      []
    }
}

// Whether the row in that place says "pulled back", from that day and to that date.
spec fn shows(rows: [Row], pull_back: PullBack) -> Bool {
  0 <= pull_back.row < rows.size
    and rows[pull_back.row].remarks.has(:pulled_back(pull_back.from_day, pull_back.to))
}

proof fn shows_what_it_reports(rows: [Row], working: Working, pull_back: PullBack) {
  spec taken = excerpts.move_in_row(working, pull_back.row)

  require if 0 <= pull_back.row < rows.size {
    rows[pull_back.row].reports_pull_back(taken)
  } else {
    taken is none
  }

  claim shows(rows, pull_back) == excerpts.has_pull_back(working, pull_back)
}

// Whatever pull-back any start's working shows, a working that's printed shows it too.
pub proof fn no_pull_back_is_hidden(
  workings: [Working],
  at: Size,
  pull_back: PullBack,
  calendar: Calendar,
) {
  require at < workings.size
  require every working in workings { working_rows(working, calendar) returns _ }
  claim if shows(working_rows(workings[at], calendar), pull_back) {
    excerpts.choose(workings)
      .any(shown => { shows(working_rows(workings[shown.at], calendar), pull_back) })
  }
}
