// What reading the expression and reading the options share: a date, and how a mistake is reported.
import scan { Scanner }
import time { Date }

pub data Mistake { message: Text }

pub const date_characters = ascii_set("0123456789-")
pub const date_form = "a date, written as YYYY-MM-DD"

// Says what should have come next, and quotes the rest of the input to show where.
pub fn expected(input: Scanner, wanted: Str) -> Mistake {
  rest = input.rest.trim()
  place = if rest.is_empty() { "the end" } else { "\"{rest}\"" }
  Mistake { message: "expected {wanted}, at {place}" }
}

pub fn read_date(edit input: Scanner) -> Date {
  before = input
  word = input.eat_word(date_characters)
  if word.size != 10 { fail expected(before, date_form) }
  Date.parse(word) else fail no_such_date(word)
}

pub fn no_such_date(word: Str) -> Mistake { Mistake { message: "there is no such date as {word}" } }
