// Solves backward: finds every start in a range that meets a goal.
//
// No step ever takes a later start to an earlier result. So the starts that fall short come first,
// then those that fit, and then those that overshoot, and two binary searches find the borders.
// A new kind of step has to keep that order, and `steps.steps_keep_order` proves that it does.
import time { Date }
import ./days
import ./measure
import ./steps { Landing, Step, Unit }
import ./workdays { Calendar }

// A start that's somewhere from `first` to `last`, and the steps that were taken from it.
pub data Unknown { first: Date, last: Date, steps: List<Step> } where first <= last

// What has to be true of the date where the steps end.
pub type Goal =
  | lands_on(Date)
  | measures_to(to: Date, Unit, count: Int)      // Measuring from there to `to` gives `count`.
  | measures_from(from: Date, Unit, count: Int)  // Measuring from `from` to there gives `count`.

spec fn Goal.is_met(self, end: Date, calendar: Calendar) -> Bool {
  match self {
    :lands_on(due) => end == due
    :measures_to(to, unit, count) => measure.between(end, to, unit, calendar) == count
    :measures_from(from, unit, count) => measure.between(from, end, unit, calendar) == count
  }
}

spec fn fits(start: Date, unknown: Unknown, goal: Goal, calendar: Calendar) -> Bool {
  steps.landing_after(start, unknown.steps, calendar) is :on(end) and goal.is_met(end, calendar)
}

pub fn starts(unknown: Unknown, goal: Goal, calendar: Calendar) -> List<Date> {
  // Every date in range that fits is listed, and no other.
  claim every start: Date {
    result.has(start)
      == (unknown.first <= start <= unknown.last and fits(start, unknown, goal, calendar))
  }

  // Each is listed once, and the earliest comes first.
  claim every at in 1..result.size { result[at - 1] < result[at] }

  from = unknown.first.day_number()
  until = unknown.last.day_number() + 1
  low = days.first_where(from, until, day => miss_from(day, unknown.steps, goal, calendar) >= 0)
  high = days.first_where(low, until, day => miss_from(day, unknown.steps, goal, calendar) > 0)

  // The starts before `low` fall short, as the one just before it does, and so on at each border.
  prove every start: Date {
    (low <= time.epoch_day(start) < high)
      == (unknown.first <= start <= unknown.last and fits(start, unknown, goal, calendar))
  } by {
    misses_keep_order(time.epoch_day(start), low - 1, unknown.steps, goal, calendar)
    misses_keep_order(low, time.epoch_day(start), unknown.steps, goal, calendar)
    misses_keep_order(time.epoch_day(start), high - 1, unknown.steps, goal, calendar)
    misses_keep_order(high, time.epoch_day(start), unknown.steps, goal, calendar)
  }

  if low == high { return [] }
  Date.from_day_number(low).through(Date.from_day_number(high - 1))
}

fn miss_from(day: time.DayNumber, taken: [Step], goal: Goal, calendar: Calendar) -> Int {
  claim result
    == goal.miss(steps.landing_after(time.date_of_epoch_day(day), taken, calendar), calendar)

  goal.miss(steps.walk(Date.from_day_number(day), taken, calendar).end, calendar)
}

// Returns -1 if the steps ended too early for this goal, 1 if too late, and 0 if they met it.
fn Goal.miss(self, landing: Landing, calendar: Calendar) -> Int {
  claim never panics
  claim (result == 0) == (landing is :on(end) and @is_met(end, calendar))

  :on(end) = landing else return if landing is :before_calendar { -1 } else { 1 }
  match self {
    :lands_on(due) => end.compare(due)
    :measures_to(to, unit, count) => compare(count, measure.between(end, to, unit, calendar))
    :measures_from(from, unit, count) => compare(measure.between(from, end, unit, calendar), count)
  }
}

fn compare(a: Int, b: Int) -> Int {
  if a < b { -1 } else if a > b { 1 } else { 0 }
}

proof fn misses_keep_order(early: Int, late: Int, taken: [Step], goal: Goal, calendar: Calendar) {
  spec a = time.date_of_epoch_day(early)
  spec b = time.date_of_epoch_day(late)
  claim if early <= late {
    goal.miss(steps.landing_after(a, taken, calendar), calendar)
      <= goal.miss(steps.landing_after(b, taken, calendar), calendar)
  }

  if early <= late {
    steps.steps_keep_order(a, b, taken, calendar)
    goal_keeps_order(
      steps.landing_after(a, taken, calendar),
      steps.landing_after(b, taken, calendar),
      goal,
      calendar,
    )
  }
}

proof fn goal_keeps_order(early: Landing, late: Landing, goal: Goal, calendar: Calendar) {
  require early.place() <= late.place()
  claim goal.miss(early, calendar) <= goal.miss(late, calendar)

  if early is :on(a) and late is :on(b) {
    match goal {
      :lands_on(_) => {}
      :measures_to(other, unit, _) | :measures_from(other, unit, _) =>
        measure.keeps_order(a, b, other, unit, calendar)
    }
  }
}
