// What the user can ask, and how it's read from text.
//
//     question = chain | unit "from" chain "to" chain
//     chain    = DATE step*
//     step     = ("+" | "-") NUMBER unit | "end of month"
//     unit     = "days" | "working days" | "months"
import scan { Scanner }
import time { Date }
import ./steps { Step, Unit }

pub data Chain { start: Date, steps: List<Step> }

pub type Question = forward(Chain) | measure(Unit, from: Chain, to: Chain)

pub data Mistake { message: Text }

const letters = ascii_set_where(c => c is 'a'..='z')
const digits = ascii_set("0123456789")
const date_characters = ascii_set("0123456789-")

pub fn parse(text: Str) -> Question {
  lowered = text.lower_ascii()
  var input = scan.new(lowered)
  question = if eat_unit(edit input) is some(unit) {
    read_measure(edit input, unit)
  } else {
    :forward(read_chain(edit input))
  }

  if input.skip_to_token() is not none {
    fail expected(input, "a step, such as + 3 days or end of month")
  }

  question
}

// Reads dates that are separated by commas or whitespace.
pub fn parse_dates(text: Str) -> List<Date> {
  var input = scan.new(text), dates = List<Date>()
  while input.skip_to_token() is not none {
    dates.push(read_date(edit input))
    _ = input.eat_token(",")
  }

  dates
}

// Says what should have come next, and quotes the rest of the input to show where.
fn expected(input: Scanner, wanted: Str) -> Mistake {
  rest = input.rest.trim()
  place = if rest.is_empty() { "the end" } else { "\"{rest}\"" }
  Mistake { message: "expected {wanted}, at {place}" }
}

fn read_measure(edit input: Scanner, unit: Unit) -> Question {
  if not eat_phrase(edit input, "from") { fail expected(input, "the word from") }
  from = read_chain(edit input)
  if not eat_phrase(edit input, "to") { fail expected(input, "a step or the word to") }
  :measure(unit, from, read_chain(edit input))
}

fn read_chain(edit input: Scanner) -> Chain {
  start = read_date(edit input)
  Chain { start, steps: read_steps(edit input) }
}

fn read_date(edit input: Scanner) -> Date {
  before = input
  word = input.eat_word(date_characters)
  if word.size != 10 { fail expected(before, "a date, written as YYYY-MM-DD") }
  Date.parse(word) else fail Mistake { message: "there is no such date as {word}" }
}

fn read_steps(edit input: Scanner) -> List<Step> {
  var found = List<Step>()
  loop {
    if input.eat_token("+") {
      count = read_number(edit input)
      found.push(:add(count, read_unit(edit input)))
    } else if input.eat_token("-") {
      count = read_number(edit input)
      found.push(:add(-count, read_unit(edit input)))
    } else if eat_phrase(edit input, "end of month") {
      found.push(:end_of_month)
    } else {
      return found
    }
  }
}

fn read_number(edit input: Scanner) -> Int {
  claim if succeeds { result >= 0 }

  word = input.eat_word(digits)
  if word.is_empty() { fail expected(input, "a whole number") }
  word.parse_digits(10) else fail Mistake { message: "the number {word} is too large" }
}

fn read_unit(edit input: Scanner) -> Unit {
  eat_unit(edit input) else fail expected(input, "days, working days or months")
}

// A unit may be singular or plural, whatever its count.
fn eat_unit(edit input: Scanner) -> Unit? {
  for unit in Unit.all {
    if eat_phrase(edit input, unit.noun) or eat_phrase(edit input, "{unit.noun}s") { return unit }
  }

  none
}

// Consumes all the words of `phrase`, or none of them.
fn eat_phrase(edit input: Scanner, phrase: Str) -> Bool {
  var ahead = input
  for word in phrase.words() {
    if not ahead.eat_keyword(word, letters) { return false }
  }

  input = ahead
  true
}
