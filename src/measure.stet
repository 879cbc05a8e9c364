// Measures from one date to another, in a way that agrees with adding.
import time { Date }
import ./steps { Step, Unit }
import ./workdays { Calendar }

// Returns how many whole units lie from `from` to `to`, which is negative if `to` is earlier.
pub fn between(from: Date, to: Date, unit: Unit, calendar: Calendar) -> Int {
  claim never panics
  claim if unit is :days { result == time.epoch_day(to) - time.epoch_day(from) }

  // This holds whether or not either date is a working day.
  claim if unit is :working_days {
    spec working = workdays.days_passed(from, to).count(day => calendar.spec_is_working_day(day))
    result == if from <= to { working } else { -working }
  } by {
    workdays.counts_each_day(calendar, from, to)
  }

  match unit {
    :days => to.day_number() - from.day_number()
    :working_days => calendar.working_days_between(from, to)
    :months => months_between(from, to)
    :years => months_between(from, to) / 12  // This rounds toward 0, so it never passes `to`.
  }
}

// The most months that can be added to `from`, or taken from it, without passing `to`. Unlike
// `Date.months_until`, this counts January 31 to February 28 as a month, since adding does.
fn months_between(from: Date, to: Date) -> Int {
  months = (to.year - from.year) * 12 + to.month - from.month
  landing_day = min(from.day, time.days_in_month(to.year, to.month))
  if months > 0 and landing_day > to.day { return months - 1 }
  if months < 0 and landing_day < to.day { return months + 1 }
  months
}

// Measuring to where a step landed gives that step's count.
pub proof fn agrees_with_adding(from: Date, count: Int, unit: Unit, calendar: Calendar) {
  claim if Step.add(count, unit).apply(from, calendar) is :on(to) {
    between(from, to, unit, calendar) == count
  }
}

// A measure never overstates: adding it doesn't pass the second date, and one more unit would.
pub proof fn whole_months_fit(from: Date, to: Date, calendar: Calendar) {
  spec months = between(from, to, :months, calendar)
  claim from.plus_months(months) is some(reached)
    and (from <= reached <= to or to <= reached <= from)
  claim if from <= to and from.plus_months(months + 1) is some(further) { further > to }
  claim if to <= from and from.plus_months(months - 1) is some(further) { further < to }
}

pub proof fn whole_years_fit(from: Date, to: Date, calendar: Calendar) {
  spec years = between(from, to, :years, calendar)
  claim from.plus_months(12 * years) is some(reached)
    and (from <= reached <= to or to <= reached <= from)
  claim if from <= to and from.plus_months(12 * (years + 1)) is some(further) { further > to }
  claim if to <= from and from.plus_months(12 * (years - 1)) is some(further) { further < to }
}

// Moving the second date later never shrinks a measure, and moving the first later never grows it.
// The backward search depends on this.
pub proof fn keeps_order(early: Date, late: Date, other: Date, unit: Unit, calendar: Calendar) {
  require early <= late
  claim between(other, early, unit, calendar) <= between(other, late, unit, calendar)
  claim between(early, other, unit, calendar) >= between(late, other, unit, calendar)
}
