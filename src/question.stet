// What the user can ask, and how it's read from text.
//
//     question = chain
//              | unknown "=" DATE
//              | unit "from" chain "to" chain
//              | unit "from" unknown "to" chain "=" amount
//              | unit "from" chain "to" unknown "=" amount
//     chain    = DATE step*
//     unknown  = "?" "in" bound (".." bound)? step*
//     bound    = YEAR | MONTH | DATE
//     amount   = "-"? NUMBER (unit | "whole months" | "whole years")?
//     step     = ("+" | "-") NUMBER unit | "end of" period
//              | "or" ("next" | "previous") "working day"
//     period   = "month" | "fiscal"? ("quarter" | "year")
//     unit     = "days" | "working days" | "months" | "years"
import scan { Scanner }
import time { Date, Month }
import ./periods { Period }
import ./reading { Mistake, date_characters, expected, no_such_date, read_date }
import ./search { Unknown }
import ./steps { Step, Unit }

pub data Chain { start: Date, steps: List<Step> }

pub type Question =
  | forward(Chain)
  | measure(Unit, from: Chain, to: Chain)
  | find_start(Unknown, due: Date)
  | find_from(Unit, from: Unknown, to: Chain, count: Int)
  | find_to(Unit, from: Chain, to: Unknown, count: Int)

type Side = known(Chain) | unknown(Unknown)

const letters = ascii_set_where(c => c is 'a'..='z')
const number_characters = ascii_set("0123456789,")

// `year_end` is the month in which the fiscal year ends, if the user gave one.
pub fn parse(text: Str, year_end: Month? = none) -> Question {
  // Wherever a fiscal step stands, it has the month that was given, so there was one.
  claim if succeeds { result.keeps_to(year_end) }

  lowered = text.lower_ascii()
  var input = scan.new(lowered)
  question = if eat_unit(edit input) is some(unit) {
    read_measure(edit input, unit, year_end)
  } else {
    read_date_question(edit input, year_end)
  }

  next = input.skip_to_token() else return question
  if question is not (:forward(_) | :measure(..)) {
    fail expected(input, "nothing after the result")
  }

  if next == '=' {
    fail Mistake { message: "a result after = needs a ? in place of a starting date" }
  }

  fail expected(input, "a step, such as + 3 days or end of month")
}

fn read_date_question(edit input: Scanner, year_end: Month?) -> Question {
  claim if succeeds { result.keeps_to(year_end) }

  match read_side(edit input, year_end) {
    :known(chain) => :forward(chain)
    :unknown(unknown) => {
      read_equals(edit input)
      :find_start(unknown, read_date(edit input))
    }
  }
}

fn read_measure(edit input: Scanner, unit: Unit, year_end: Month?) -> Question {
  claim if succeeds { result.keeps_to(year_end) }

  if not eat_phrase(edit input, "from") { fail expected(input, "the word from") }
  first = read_side(edit input, year_end)
  if not eat_phrase(edit input, "to") { fail expected(input, "a step or the word to") }
  match (first, read_side(edit input, year_end)) {
    (:known(from), :known(to)) => :measure(unit, from, to)
    (:unknown(from), :known(to)) => :find_from(unit, from, to, read_amount(edit input, unit))
    (:known(from), :unknown(to)) => :find_to(unit, from, to, read_amount(edit input, unit))
    (:unknown(_), :unknown(_)) => fail Mistake { message: "only one of the dates can be a ?" }
  }
}

// Reads the result of a measure, which may repeat its unit, as in = -3 or = -3 days. Months and
// years may be called whole, as they are in answers.
fn read_amount(edit input: Scanner, unit: Unit) -> Int {
  read_equals(edit input)
  is_negative = input.eat_token("-")
  count = read_number(edit input)
  is_whole = unit.varies and eat_noun(edit input, "whole {unit.noun}")
  if not is_whole and eat_unit(edit input) is some(other) and other != unit {
    fail Mistake { message: "the measure is in {unit.noun}s, but its result is in {other.noun}s" }
  }

  if is_negative { -count } else { count }
}

fn read_equals(edit input: Scanner) {
  if not input.eat_token("=") { fail expected(input, "a step, or = and the result") }
}

fn read_side(edit input: Scanner, year_end: Month?) -> Side {
  if input.eat_token("?") {
    :unknown(read_unknown(edit input, year_end))
  } else {
    :known(read_chain(edit input, year_end))
  }
}

// Reads what follows a question mark.
fn read_unknown(edit input: Scanner, year_end: Month?) -> Unknown {
  claim if succeeds { all_keep_to(result.steps, year_end) }

  if not eat_phrase(edit input, "in") {
    fail expected(input, "a search range after ?, such as in 2027-01-01..2027-06-30")
  }

  (first, first_bound_end) = read_bound(edit input)
  last = if input.eat_token("..") { read_bound(edit input).1 } else { first_bound_end }
  if last < first {
    fail Mistake { message: "the range from {first} to {last} ends before it begins" }
  }

  Unknown { first, last, steps: read_steps(edit input, year_end) }
}

// Reads one end of a range, which is a year, a month or a day, and returns its first and last
// dates.
fn read_bound(edit input: Scanner) -> (Date, Date) {
  before = input
  word = input.eat_word(date_characters)
  (first, last) = match word.size {
    4 => (Date.parse("{word}-01-01"), Date.parse("{word}-12-31"))
    7 => (Date.parse("{word}-01"), time.YearMonth.parse(word)?.last_day())
    10 => (Date.parse(word), Date.parse(word))
    else => fail expected(before, "YYYY, YYYY-MM or YYYY-MM-DD")
  }

  (some(from), some(to)) = (first, last) else fail no_such_date(word)
  (from, to)
}

fn read_chain(edit input: Scanner, year_end: Month?) -> Chain {
  claim if succeeds { all_keep_to(result.steps, year_end) }

  start = read_date(edit input)
  Chain { start, steps: read_steps(edit input, year_end) }
}

fn read_steps(edit input: Scanner, year_end: Month?) -> List<Step> {
  claim if succeeds { all_keep_to(result, year_end) }

  var found = List<Step>()
  loop {
    if input.eat_token("+") {
      count = read_number(edit input)
      found.push(:add(count, read_unit(edit input)))
    } else if input.eat_token("-") {
      count = read_number(edit input)
      found.push(:add(-count, read_unit(edit input)))
    } else if eat_period_end(edit input, year_end) is some(period) {
      found.push(:end_of(period))
    } else if eat_phrase(edit input, "or next working day") {
      found.push(:or_working_day(:next))
    } else if eat_phrase(edit input, "or previous working day") {
      found.push(:or_working_day(:previous))
    } else {
      return found
    }
  }
}

fn eat_period_end(edit input: Scanner, year_end: Month?) -> Period? {
  if eat_phrase(edit input, "end of month") { return :month }
  if eat_phrase(edit input, "end of quarter") { return :quarter }
  if eat_phrase(edit input, "end of year") { return :year }
  if eat_phrase(edit input, "end of fiscal quarter") { return :fiscal_quarter(required(year_end)) }
  if eat_phrase(edit input, "end of fiscal year") { return :fiscal_year(required(year_end)) }
  none
}

fn required(year_end: Month?) -> Month {
  year_end else fail Mistake {
    message: "a fiscal step needs the year's last month, as in --fiscal-year-end 6 for June",
  }
}

fn read_number(edit input: Scanner) -> Int {
  claim if succeeds { result >= 0 }

  before = input
  word = input.eat_word(number_characters)
  digits = word.replace(",", "")
  if digits.is_empty() { fail expected(before, "a whole number") }
  number = digits.parse_digits(10) else fail Mistake { message: "the number {word} is too large" }

  // Commas may only group thousands, as they do in answers. 1,5 may have been meant as a fraction.
  if word != digits and word != number.with_commas() { fail expected(before, "a whole number") }

  number
}

fn read_unit(edit input: Scanner) -> Unit {
  eat_unit(edit input) else fail expected(input, "days, working days, months or years")
}

fn eat_unit(edit input: Scanner) -> Unit? {
  for unit in Unit.all {
    if eat_noun(edit input, unit.noun) { return unit }
  }

  none
}

// A noun may be singular or plural, whatever its count.
fn eat_noun(edit input: Scanner, noun: Str) -> Bool {
  eat_phrase(edit input, noun) or eat_phrase(edit input, "{noun}s")
}

// Consumes all the words of `phrase`, or none of them.
fn eat_phrase(edit input: Scanner, phrase: Str) -> Bool {
  var ahead = input
  for word in phrase.words() {
    if not ahead.eat_keyword(word, letters) { return false }
  }

  input = ahead
  true
}

// Whether every fiscal step in this question has `year_end` as its month.
spec fn Question.keeps_to(self, year_end: Month?) -> Bool {
  match self {
    :forward(chain) => all_keep_to(chain.steps, year_end)
    :find_start(unknown, _) => all_keep_to(unknown.steps, year_end)
    :measure(_, from, to) => all_keep_to(from.steps, year_end) and all_keep_to(to.steps, year_end)
    :find_from(_, unknown, chain, _) | :find_to(_, chain, unknown, _) =>
      all_keep_to(unknown.steps, year_end) and all_keep_to(chain.steps, year_end)
  }
}

spec fn all_keep_to(taken: [Step], year_end: Month?) -> Bool {
  every step in taken {
    if step is :end_of(:fiscal_quarter(month) | :fiscal_year(month)) { year_end == month }
  }
}
