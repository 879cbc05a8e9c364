// The steps of an expression, and where they lead from a date.
import time { Date, Day }
import ./days
import ./periods { Period }
import ./workdays { Calendar, Direction }

// Months and years vary in length, so a measure in them is a whole count and some days left over.
pub table Unit | noun: Str     | varies: Bool {
  days         | "day"         | false
  working_days | "working day" | false
  months       | "month"       | true
  years        | "year"        | true
}

// A negative count goes back in time.
pub type Step = add(count: Int, unit: Unit) | end_of(Period) | or_working_day(Direction)

// Where a step ends. The calendar runs from 0000-01-01 to 9999-12-31.
pub type Landing = before_calendar | on(Date) | after_calendar

// A step that was taken. This is one line of the working.
pub data Move { step: Step, from: Date, to: Date }

// A day that a short month forced back, and the date that took its place.
pub data PullBack { from_day: Day, to: Date }

// `moves` has the steps that stayed on the calendar. If one didn't, it's the next after them.
pub data Walk { moves: List<Move>, end: Landing }

spec fn month_number(date: Date) -> Int { date.year * 12 + date.month - 1 }

pub fn Step.apply(self, date: Date, calendar: Calendar) -> Landing {
  claim never panics
  claim if self is :add(count, :days) {
    spec day = time.epoch_day(date) + count
    match result {
      :before_calendar => day < days.first_day
      :on(landed) => time.epoch_day(landed) == day
      :after_calendar => day > days.last_day
    }
  }

  claim if self is :add(count, :working_days) {
    match calendar.plus_working_days(date, count) {
      some(landed) => result == :on(landed)
      none => result == if count < 0 { :before_calendar } else { :after_calendar }
    }
  }

  claim if self is :add(count, unit) and unit is :months | :years {
    spec month = month_number(date) + if unit is :years { 12 * count } else { count }
    match result {
      :before_calendar => month < 0
      :on(landed) => month_number(landed) == month
        and landed.day == min(date.day, time.month_length(landed.year, landed.month))
      :after_calendar => month >= 10_000 * 12
    }
  }

  claim if self is :end_of(period) {
    match period.last_day(date) {
      some(landed) => result == :on(landed)
      none => result == :after_calendar
    }
  }

  claim if self is :or_working_day(direction) {
    match calendar.nearest_working_day(date, direction) {
      some(landed) => result == :on(landed)
      none => result == if direction is :previous { :before_calendar } else { :after_calendar }
    }
  }

  match self {
    :end_of(period) => Landing.of(period.last_day(date), is_going_back: false)
    :or_working_day(direction) => Landing.of(
      calendar.nearest_working_day(date, direction),
      is_going_back: direction is :previous,
    )
    :add(count, unit) => {
      landed = match unit {
        :days => date.plus_days(count)
        :working_days => calendar.plus_working_days(date, count)
        :months => date.plus_months(count)
        :years => plus_years(date, count)
      }

      Landing.of(landed, is_going_back: count < 0)
    }
  }
}

// A step that reached no date went past the end of the calendar that it was heading for.
fn Landing.of(landed: Date?, is_going_back: Bool) -> Landing {
  if landed is some(day) { return :on(day) }
  if is_going_back { :before_calendar } else { :after_calendar }
}

// A count of years whose months overflow is far off the calendar, so that gives none too.
fn plus_years(date: Date, count: Int) -> Date? { date.plus_months(try count.checked_mul(12)) }

// Whether a short month forced the day back, as in January 31 + 1 month.
pub fn Move.is_pulled_back(self) -> Bool {
  claim every calendar: Calendar {
    if @step.apply(@from, calendar) == :on(@to) {
      result
        == (@step is :add(_, :months | :years)
          and @from.day > time.month_length(@to.year, @to.month))
    }
  }

  @step is :add(_, unit) and unit.varies and @to.day != @from.day
}

pub fn Move.pull_back(self) -> PullBack? {
  if @is_pulled_back() { PullBack { from_day: @from.day, to: @to } } else { none }
}

// What "in written order" means: the last step is applied to the result of those before it.
pub spec fn landing_after(start: Date, steps: [Step], calendar: Calendar) -> Landing {
  last = steps.last() else return :on(start)
  landing_after(start, steps[..steps.size - 1], calendar).then(last, calendar)
}

spec fn Landing.then(self, step: Step, calendar: Calendar) -> Landing {
  opaque
  if self is :on(date) { step.apply(date, calendar) } else { self }
}

// Whether `move` is the step at position `at`, taken from where the steps before it ended.
pub spec fn is_move_at(
  move: Move,
  at: Int,
  start: Date,
  steps: [Step],
  calendar: Calendar,
) -> Bool {
  0 <= at < steps.size
    and move.step == steps[at]
    and landing_after(start, steps[..at], calendar) == :on(move.from)
    and move.step.apply(move.from, calendar) == :on(move.to)
}

proof fn stays_off_calendar(start: Date, steps: [Step], calendar: Calendar, taken: Int) {
  require 0 <= taken <= steps.size, landing_after(start, steps[..taken], calendar) is not :on(_)
  claim landing_after(start, steps, calendar) == landing_after(start, steps[..taken], calendar)
  decreases steps.size - taken

  if taken < steps.size { stays_off_calendar(start, steps, calendar, taken + 1) }
}

pub fn walk(start: Date, steps: [Step], calendar: Calendar) -> Walk {
  claim result.end == landing_after(start, steps, calendar)
  claim result.moves.size <= steps.size
  claim (result.end is :on(_)) == (result.moves.size == steps.size)
  claim every at, move in result.moves { is_move_at(move, at, start, steps, calendar) }

  var moves = List<Move>(), date = start
  for done, step in steps {
    invariant moves.size == done and landing_after(start, steps[..done], calendar) == :on(date)

    landing = step.apply(date, calendar)
    prove landing_after(start, steps[..done + 1], calendar) == landing
    :on(next) = landing else {
      proof stays_off_calendar(start, steps, calendar, done + 1)
      return Walk { moves, end: landing }
    }

    moves.push(Move { step, from: date, to: next })
    date = next
  }

  Walk { moves, end: :on(date) }
}

// Puts landings in order of time.
pub spec fn Landing.place(self) -> Int {
  claim days.first_day - 1 <= result <= days.last_day + 1
  claim (self is :on(_)) == (days.first_day <= result <= days.last_day)

  match self {
    :before_calendar => days.first_day - 1
    :on(date) => time.epoch_day(date)
    :after_calendar => days.last_day + 1
  }
}

// A later start never ends earlier. The backward search depends on this.
pub proof fn steps_keep_order(early: Date, late: Date, steps: [Step], calendar: Calendar) {
  require early <= late
  claim landing_after(early, steps, calendar).place()
    <= landing_after(late, steps, calendar).place()

  if steps.last() is some(last) {
    before = steps[..steps.size - 1]
    steps_keep_order(early, late, before, calendar)
    a = landing_after(early, before, calendar)
    b = landing_after(late, before, calendar)
    one_more_keeps_order(a, b, last, calendar)
  }
}

proof fn one_more_keeps_order(early: Landing, late: Landing, step: Step, calendar: Calendar) {
  require early.place() <= late.place()
  claim early.then(step, calendar).place() <= late.then(step, calendar).place()

  if early is :on(a) and late is :on(b) { step_keeps_order(a, b, step, calendar) }
}

proof fn step_keeps_order(early: Date, late: Date, step: Step, calendar: Calendar) {
  require early <= late
  claim step.apply(early, calendar).place() <= step.apply(late, calendar).place()

  if step is :add(count, :working_days) {
    workdays.adding_keeps_order(calendar, early, late, count)
  }
}
