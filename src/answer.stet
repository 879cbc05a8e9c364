// Answers a question, with the working. wording.stet puts the answer into words.
import time { Date }
import ./measure
import ./question { Chain, Question }
import ./search { Unknown }
import ./steps { Move, Step, Unit }
import ./workdays { Calendar }

// A forward answer has one working, and a backward one has the forward working of each start.
pub data Answer { workings: List<Working>, conclusion: Conclusion }

pub type Conclusion =
  | forward(Outcome)
  | backward(starts: List<Date>, first: Date, last: Date, wanted: Outcome)

pub type Outcome = date(Date) | amount(count: Int, Unit)
pub type Working = trail(Trail) | measurement(Measurement)

// A start, and each step that was taken from it.
pub data Trail { start: Date, moves: List<Move>, end: Date }

// Only a measure in months has a `check`.
pub data Measurement { unit: Unit, from: Trail, to: Trail, count: Int, check: Trail? }

// A step went past one end of the calendar, so there's no answer. `taken` steps came before it.
pub data OffCalendar { step: Step, taken: Size, is_too_early: Bool }

pub fn answer(question: Question, calendar: Calendar) -> Answer {
  match question {
    :forward(chain) => {
      trail = follow(chain, calendar)
      Answer { conclusion: :forward(:date(trail.end)), workings: [:trail(trail)] }
    }
    :measure(unit, from, to) => {
      measured = measure_chains(unit, from, to, calendar)
      conclusion = Conclusion.forward(:amount(measured.count, unit))
      Answer { workings: [:measurement(measured)], conclusion }
    }
    :find_start(unknown, due) => {
      starts = search.starts(unknown, :lands_on(due), calendar)
      list_starts(starts, unknown, :date(due), chain => :trail(follow(chain, calendar)))
    }
    :find_from(unit, unknown, to, count) => {
      end = follow(to, calendar).end
      starts = search.starts(unknown, :measures_to(end, unit, count), calendar)
      list_starts(starts, unknown, :amount(count, unit), chain => {
        :measurement(measure_chains(unit, chain, to, calendar))
      })
    }
    :find_to(unit, from, unknown, count) => {
      end = follow(from, calendar).end
      starts = search.starts(unknown, :measures_from(end, unit, count), calendar)
      list_starts(starts, unknown, :amount(count, unit), chain => {
        :measurement(measure_chains(unit, from, chain, calendar))
      })
    }
  }
}

// This is false if the question was a backward one, and no start fits.
pub fn Answer.is_found(self) -> Bool {
  match @conclusion {
    :forward(_) => true
    :backward(starts, ..) => not starts.is_empty()
  }
}

// Lists the starts, each with its forward working, which `work` gives.
fn list_starts(
  starts: [Date],
  unknown: Unknown,
  wanted: Outcome,
  work: fn(Chain) -> Working fails OffCalendar,
) -> Answer {
  var workings = List<Working>()
  for start in starts { workings.push(work(Chain { start, steps: unknown.steps })) }
  Answer { workings, conclusion: :backward(starts, unknown.first, unknown.last, wanted) }
}

fn measure_chains(
  unit: Unit,
  from_chain: Chain,
  to_chain: Chain,
  calendar: Calendar,
) -> Measurement {
  from = follow(from_chain, calendar)
  to = follow(to_chain, calendar)
  count = measure.between(from.end, to.end, unit, calendar)
  check = if unit is :months { some(account_for_months(from.end, count, to.end)) } else { none }
  Measurement { unit, from, to, count, check }
}

// Shows how the whole months, and any days left over, lead from one date to the other. A short
// month can decide a measure too, and this is where it's seen.
fn account_for_months(from: Date, months: Int, to: Date) -> Trail {
  reached = from.plus_months(months) else panic("whole months end between the two dates")
  var moves: List<Move> = [Move { step: :add(months, :months), from, to: reached }]
  if reached != to {
    moves.push(Move { step: :add(time.days_between(reached, to), :days), from: reached, to })
  }

  Trail { start: from, moves, end: to }
}

fn follow(chain: Chain, calendar: Calendar) -> Trail {
  walk = steps.walk(chain.start, chain.steps, calendar)
  :on(end) = walk.end else {
    taken = walk.moves.size
    fail OffCalendar { step: chain.steps[taken], taken, is_too_early: walk.end is :before_calendar }
  }

  Trail { start: chain.start, moves: walk.moves, end }
}
