// Answers a question, with the working. wording.stet puts the answer into words.
import time { Date }
import ./measure
import ./question { Chain, Question }
import ./search { Unknown }
import ./steps { Landing, Move, Step, Unit }
import ./workdays { Calendar }

// A forward answer has one working, and a backward one has the forward working of each start.
pub data Answer { workings: List<Working>, conclusion: Conclusion }

pub type Conclusion =
  | forward(Outcome)
  | backward(starts: List<Date>, first: Date, last: Date, wanted: Outcome)

pub type Outcome = date(Date) | amount(count: Int, Unit)
pub type Working = trail(Trail) | measurement(Measurement)

// A start, and each step that was taken from it.
pub data Trail { start: Date, moves: List<Move>, end: Date }

// Only a measure in months or years has a `check`.
pub data Measurement { unit: Unit, from: Trail, to: Trail, count: Int, check: Trail? }

// Which date of a question this is: its only start, or one end of a measure.
pub type Role = start | from | to

// A step went past one end of the calendar, so there's no answer. `taken` steps of the same date
// came before it.
pub data OffCalendar { role: Role, step: Step, taken: Size, is_too_early: Bool }

pub fn answer(question: Question, calendar: Calendar) -> Answer {
  claim never panics

  // Only a date that's given can cause a refusal. A start that leaves the calendar just doesn't
  // fit.
  claim fails == leaves_calendar(question, calendar)

  // The date and the step that a refusal names do leave it. If both dates do, it names the first.
  claim if fails OffCalendar(refusal) {
    given_as(refusal.role, question) is some(chain)
      and refusal.is_true_of(chain, calendar)
      and if question is :measure(_, from, _) and landing_of(from, calendar) is not :on(_) {
        refusal.role is :from
      }
  }

  // A forward answer is what its one working comes to.
  claim if succeeds and result.conclusion is :forward(outcome) {
    result.workings is [working]
      and working.works_out(question, none, calendar)
      and working.outcome() == outcome
  }

  // A backward answer repeats the range and the result that were asked for.
  claim if succeeds and result.conclusion is :backward(_, first, last, wanted) {
    sought(question) is some((unknown, asked))
      and (first, last, wanted) == (unknown.first, unknown.last, asked)
  }

  // It lists every start that fits and no other, each once, and the earliest first.
  claim if succeeds and result.conclusion is :backward(starts, ..) {
    (every start: Date { starts.has(start) == solves(start, question, calendar) })
      and every at in 1..starts.size { starts[at - 1] < starts[at] }
  }

  // Each start has its own working, which comes to that result.
  claim if succeeds and result.conclusion is :backward(starts, _, _, wanted) {
    result.workings.size == starts.size and every at, working in result.workings {
      working.works_out(question, starts[at], calendar) and working.outcome() == wanted
    }
  }

  // Nobody is told that no start fits when one does, or the other way around.
  claim if succeeds {
    result.is_found()
      == (sought(question) is none or any start: Date { solves(start, question, calendar) })
  }

  match question {
    :forward(chain) => {
      trail = follow(:start, chain, calendar)
      Answer { conclusion: :forward(:date(trail.end)), workings: [:trail(trail)] }
    }
    :measure(unit, from, to) => {
      measured = measure_chains(unit, from, to, calendar)
      conclusion = Conclusion.forward(:amount(measured.count, unit))
      Answer { workings: [:measurement(measured)], conclusion }
    }
    :find_start(unknown, due) => {
      starts = search.starts(unknown, :lands_on(due), calendar)
      list_starts(starts, unknown, :date(due), chain => :trail(follow(:start, chain, calendar)))
    }
    :find_from(unit, unknown, to, count) => {
      end = follow(:to, to, calendar).end
      starts = search.starts(unknown, :measures_to(end, unit, count), calendar)
      list_starts(starts, unknown, :amount(count, unit), chain => {
        :measurement(measure_chains(unit, chain, to, calendar))
      })
    }
    :find_to(unit, from, unknown, count) => {
      end = follow(:from, from, calendar).end
      starts = search.starts(unknown, :measures_from(end, unit, count), calendar)
      list_starts(starts, unknown, :amount(count, unit), chain => {
        :measurement(measure_chains(unit, from, chain, calendar))
      })
    }
  }
}

// This is false if the question was a backward one, and no start fits.
pub fn Answer.is_found(self) -> Bool {
  match @conclusion {
    :forward(_) => true
    :backward(starts, ..) => not starts.is_empty()
  }
}

// Lists the starts, each with its forward working, which `work` gives.
fn list_starts(
  starts: [Date],
  unknown: Unknown,
  wanted: Outcome,
  work: fn(Chain) -> Working fails OffCalendar,
) -> Answer {
  var workings = List<Working>()
  for start in starts { workings.push(work(Chain { start, steps: unknown.steps })) }
  Answer { workings, conclusion: :backward(starts, unknown.first, unknown.last, wanted) }
}

fn measure_chains(
  unit: Unit,
  from_chain: Chain,
  to_chain: Chain,
  calendar: Calendar,
) -> Measurement {
  claim succeeds
    == (landing_of(from_chain, calendar) is :on(_) and landing_of(to_chain, calendar) is :on(_))
  claim if succeeds { result.measures(unit, from_chain, to_chain, calendar) }

  from = follow(:from, from_chain, calendar)
  to = follow(:to, to_chain, calendar)
  count = measure.between(from.end, to.end, unit, calendar)
  check = if unit.varies {
    some(account_for(from.end, count, unit, to.end, calendar))
  } else {
    none
  }

  Measurement { unit, from, to, count, check }
}

// Shows how the whole months or years, and any days left over, lead from one date to the other. A
// short month can decide a measure too, and this is where it's seen.
fn account_for(from: Date, count: Int, unit: Unit, to: Date, calendar: Calendar) -> Trail {
  step = Step.add(count, unit)
  :on(reached) = step.apply(from, calendar) else panic("whole units end between the two dates")
  var moves: List<Move> = [Move { step, from, to: reached }]
  if reached != to {
    moves.push(Move { step: :add(time.days_between(reached, to), :days), from: reached, to })
  }

  Trail { start: from, moves, end: to }
}

fn follow(role: Role, chain: Chain, calendar: Calendar) -> Trail {
  claim succeeds == (landing_of(chain, calendar) is :on(_))
  claim if succeeds { result.follows(chain, calendar) }
  claim if fails OffCalendar(refusal) {
    refusal.role == role and refusal.is_true_of(chain, calendar)
  }

  walk = steps.walk(chain.start, chain.steps, calendar)
  :on(end) = walk.end else {
    taken = walk.moves.size
    is_too_early = walk.end is :before_calendar
    fail OffCalendar { role, step: chain.steps[taken], taken, is_too_early }
  }

  Trail { start: chain.start, moves: walk.moves, end }
}

// The rest of this file defines the terms that the claims above use.

// Whether this has one move for each step, in written order, and ends where they do.
spec fn Trail.follows(self, chain: Chain, calendar: Calendar) -> Bool {
  @start == chain.start
    and @moves.size == chain.steps.size
    and landing_of(chain, calendar) == :on(@end)
    and every at, move in @moves {
      steps.is_move_at(move, at, chain.start, chain.steps, calendar)
    }
}

// Whether this goes from one date to the other by that many months or years, and then by any days
// left over.
spec fn Trail.accounts_for(self, from: Date, count: Int, unit: Unit, to: Date) -> Bool {
  months = if unit is :years { 12 * count } else { count }
  if months < Int.min_value() or months > Int.max_value() { return false }
  reached = from.plus_months(months) else return false
  whole = Move { step: :add(count, unit), from, to: reached }
  rest = Move { step: :add(time.epoch_day(to) - time.epoch_day(reached), :days), from: reached, to }
  @start == from
    and @end == to
    and if reached == to { @moves == [whole] } else { @moves == [whole, rest] }
}

spec fn Measurement.measures(self, unit: Unit, from: Chain, to: Chain, calendar: Calendar) -> Bool {
  is_checked = match @check {
    some(check) => unit is :months | :years and check.accounts_for(@from.end, @count, unit, @to.end)
    none => unit is :days | :working_days
  }

  @unit == unit
    and @from.follows(from, calendar)
    and @to.follows(to, calendar)
    and @count == measure.between(@from.end, @to.end, unit, calendar)
    and is_checked
}

// Whether this is the working of `question`, with `found` in place of its question mark, if any.
spec fn Working.works_out(self, question: Question, found: Date?, calendar: Calendar) -> Bool {
  match (self, question, found) {
    (:trail(trail), :forward(chain), none) => trail.follows(chain, calendar)
    (:trail(trail), :find_start(unknown, _), some(start)) =>
      trail.follows(Chain { start, steps: unknown.steps }, calendar)
    (:measurement(measured), :measure(unit, from, to), none) =>
      measured.measures(unit, from, to, calendar)
    (:measurement(measured), :find_from(unit, unknown, to, _), some(start)) =>
      measured.measures(unit, Chain { start, steps: unknown.steps }, to, calendar)
    (:measurement(measured), :find_to(unit, from, unknown, _), some(start)) =>
      measured.measures(unit, from, Chain { start, steps: unknown.steps }, calendar)
    else => false
  }
}

spec fn Working.outcome(self) -> Outcome {
  match self {
    :trail(trail) => :date(trail.end)
    :measurement(measured) => :amount(measured.count, measured.unit)
  }
}

// Where all of these steps land.
spec fn landing_of(chain: Chain, calendar: Calendar) -> Landing {
  steps.landing_after(chain.start, chain.steps, calendar)
}

// Whether the steps from a date that the question gives go past an end of the calendar.
spec fn leaves_calendar(question: Question, calendar: Calendar) -> Bool {
  match question {
    :forward(known) | :find_from(_, _, known, _) | :find_to(_, known, _, _) =>
      landing_of(known, calendar) is not :on(_)
    :measure(_, from, to) =>
      landing_of(from, calendar) is not :on(_) or landing_of(to, calendar) is not :on(_)
    :find_start(..) => false
  }
}

// The date that has this role in the question, if there is one and it isn't the unknown.
spec fn given_as(role: Role, question: Question) -> Chain? {
  match (role, question) {
    (:start, :forward(start)) => start
    (:from, :measure(_, from, _) | :find_to(_, from, _, _)) => from
    (:to, :measure(_, _, to) | :find_from(_, _, to, _)) => to
    else => none
  }
}

// Whether this names the step of `chain` that left the calendar, and the end that it went past.
spec fn OffCalendar.is_true_of(self, chain: Chain, calendar: Calendar) -> Bool {
  chain.steps.get(@taken) == @step
    and steps.landing_after(chain.start, chain.steps[..@taken], calendar) is :on(date)
    and @step.apply(date, calendar)
      == if @is_too_early { :before_calendar } else { :after_calendar }
}

// What a backward question asks for, and the result that it gives.
spec fn sought(question: Question) -> (Unknown, Outcome)? {
  match question {
    :forward(_) | :measure(..) => none
    :find_start(unknown, due) => (unknown, :date(due))
    :find_from(unit, unknown, _, count) | :find_to(unit, _, unknown, count) =>
      (unknown, :amount(count, unit))
  }
}

// Whether `start` is in range, and makes the question true in place of its question mark. This
// doesn't mention the search's goals, so that choosing the wrong one can't go unnoticed.
spec fn solves(start: Date, question: Question, calendar: Calendar) -> Bool {
  (unknown, _) = sought(question) else return false
  :on(end) = steps.landing_after(start, unknown.steps, calendar) else return false
  unknown.first <= start <= unknown.last and match question {
    :forward(_) | :measure(..) => false
    :find_start(_, due) => end == due
    :find_from(unit, _, to, count) => landing_of(to, calendar) is :on(known)
      and measure.between(end, known, unit, calendar) == count
    :find_to(unit, from, _, count) => landing_of(from, calendar) is :on(known)
      and measure.between(known, end, unit, calendar) == count
  }
}
