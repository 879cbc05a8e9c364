// Answers a question in words, with the working.
import time { Date }
import unicode
import ./days
import ./question { Chain, Question }
import ./steps { Move, Step }
import ./workdays { Calendar }

// A step went past one end of the calendar, so there's no answer.
pub data OffCalendar { message: Text }

// The lines of the working. Each has a label, a date, and perhaps a remark.
type Working { calendar: read Calendar, rows: List<List<Text>> = [] }

const weekday_names = ["Mon", "Tue", "Wed", "Thu", "Fri", "Sat", "Sun"]

pub fn answer(question: Question, calendar: Calendar) -> Text {
  :forward(chain) = question
  var working = Working { calendar }
  end = working.follow("start", chain)
  "{working.text()}\nAnswer: {dated(end)}\n"
}

// Adds a line for the start and for each step, and returns the date that they end on.
fn Working.follow(edit self, label: Str, chain: Chain) -> Date {
  walk = steps.walk(chain.start, chain.steps, @calendar)
  :on(end) = walk.end else {
    edge = if walk.end is :before_calendar { days.first_date } else { days.last_date }
    taken = walk.moves.size
    step = step_text(chain.steps[taken])
    fail OffCalendar {
      message: "step {taken + 1} ({step}) goes past {edge}, where the calendar stops",
    }
  }

  @rows.push([label, dated(chain.start)])
  for move in walk.moves { @add_move(move) }
  end
}

fn Working.add_move(edit self, move: Move) {
  var row: List<Text> = ["  {step_text(move.step)}", dated(move.to)]
  if move.is_pulled_back() { row.push(pull_back_text(move)) }
  if move.step is :add(_, :working_days) { row.append(@holiday_remark(move.from, move.to)) }
  @rows.push(row)
}

// The cell that names the holidays between two dates, or no cell if there are none.
fn Working.holiday_remark(self, from: Date, to: Date) -> List<Text> {
  passed = @calendar.holidays_passed(from, to)
  if passed.is_empty() { return [] }
  ["skips {passed.size.with_noun("holiday")}: {passed.map(date => "{date}").join(", ")}"]
}

fn Working.text(self) -> Text { unicode.format_table(@rows, []) }

fn pull_back_text(move: Move) -> Text {
  month = "{time.month_names[move.to.month - 1]} {move.to.year.zero_pad(4)}"
  "pulled back from day {move.from.day}: {month} has only {move.to.day} days"
}

fn step_text(step: Step) -> Text {
  match step {
    :add(count, unit) => "{if count < 0 { "-" } else { "+" }} {count.abs().with_noun(unit.noun)}"
    :end_of_month => "end of month"
  }
}

fn dated(date: Date) -> Text { "{weekday_names[date.weekday() - 1]} {date}" }
