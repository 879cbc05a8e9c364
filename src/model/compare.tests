// Puts the text of a question to the program, and compares its whole answer with the model's.
import /src/answer
import /src/options
import /src/question
import /src/wording
import /src/workdays { Calendar }
import ./model { Kind, Month, Office, Page, Refusal, Reply, Turn, Worked }
import ./model { as_date, backward, written }

// A question's dates are drawn from the days after an origin, so that they often meet.
pub const max_offset = 130

pub type Offset = Int where 0 <= it <= max_offset
pub type Nudge = Int where -1 <= it <= 1
pub type Turns = List<Turn> where it.size <= 4

// The parts from which one question of each kind is made.
pub data Case {
  kind: Kind,
  from: (Offset, Turns),
  to: (Offset, Turns),
  holidays: List<Offset>,
  range: (Offset, Offset),
  nudge: Nudge,
  year_end: Month = 6,
}

// The program's reply, with single spaces.
fn reply_to(office: Office, text: Str) -> Reply {
  calendar = Calendar(options.parse_holidays(office.holidays.map(page => page.iso())))
  asked = question.parse(text, options.parse_year_end(["{office.year_end}"]))
  reply = answer.answer(asked, calendar) catch e {
    fail Refusal { message: wording.refusal_text(e) }
  }

  lines = wording.answer_text(reply, calendar).lines().map(line => line.words().list().join(" "))
  Worked { lines, value: reply.is_found() }
}

// Expects the same reply to `text` as the model gives, or the same refusal.
pub fn expect_reply(office: Office, text: Str, model: fn() -> Reply fails Refusal) {
  wanted = model() catch refusal {
    expect reply_to(office, text) fails Refusal { message: refusal.message }
    return
  }

  expect reply_to(office, text) == wanted
}

pub fn expect_forward(office: Office, text: Str, work: fn() -> Worked<Text> fails Refusal) {
  expect_reply(office, text, () => {
    worked = work()
    Worked { lines: worked.lines + ["", "Answer: {worked.value}"], value: true }
  })
}

fn Case.office(self, origin: Page) -> Office {
  Office { holidays: @holidays.map(offset => origin.moved(offset)), year_end: @year_end }
}

fn Case.ends(self, origin: Page) -> (Page, Page) {
  (origin.moved(min(@range.0, @range.1)), origin.moved(max(@range.0, @range.1)))
}

// These ask backward for the forward result or one beside it, so that some have no start.
pub fn Case.compare_dates(self, origin: Page) {
  office = @office(origin)
  start = origin.moved(@from.0)
  turns = @from.1
  expect_forward(office, "{start.iso()} {written(turns)}", () => {
    as_date(office.follow("start", start, turns))
  })

  end = (office.follow("start", start, turns).value) catch Refusal(_) { start }
  due = if end.moved(@nudge).is_on_calendar() { end.moved(@nudge) } else { end }
  (first, last) = @ends(origin)
  expect_reply(office, "? in {first.iso()}..{last.iso()} {written(turns)} = {due.iso()}", () => {
    backward(first, last, due.with_weekday(), page => as_date(office.follow("start", page, turns)))
  })
}

pub fn Case.compare_measures(self, origin: Page) {
  office = @office(origin)
  from = origin.moved(@from.0)
  to = origin.moved(@to.0)
  unit = @kind.name.replace("_", " ")
  from_text = "{from.iso()} {written(@from.1)}"
  to_text = "{to.iso()} {written(@to.1)}"
  var count: Int = @nudge
  expect_forward(office, "{unit} from {from_text} to {to_text}", () => {
    worked =
      office.measure(@kind, office.follow("from", from, @from.1), office.follow("to", to, @to.1))
    count += worked.value
    @kind.as_amount(worked)
  })

  (first, last) = @ends(origin)
  unknown = "? in {first.iso()}..{last.iso()}"
  expect_reply(office, "{unit} from {unknown} {written(@from.1)} to {to_text} = {count}", () => {
    known = office.follow("to", to, @to.1)
    backward(first, last, @kind.amount(count), page => {
      @kind.as_amount(office.measure(@kind, office.follow("from", page, @from.1), known))
    })
  })

  expect_reply(office, "{unit} from {from_text} to {unknown} {written(@to.1)} = {count}", () => {
    known = office.follow("from", from, @from.1)
    backward(first, last, @kind.amount(count), page => {
      @kind.as_amount(office.measure(@kind, known, office.follow("to", page, @to.1)))
    })
  })
}

pub fn Case.compare(self, origin: Page) {
  @compare_dates(origin)
  @compare_measures(origin)
}
