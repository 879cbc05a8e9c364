// Decides what a row of the working remarks on. wording.stet spells the remarks.
import time { Date, Year }
import ./rows { Row }
import ./steps { Move, PullBack }
import ./workdays { Calendar }

pub type Remark =
  | pulled_back(PullBack)
  | moved(distance: Int)  // This is in calendar days, and is negative if it moved earlier.
  | skips(holidays: List<Date>)
  | no_holidays_given(Year)
  | not_a_working_day

// The rules that these keep are stated, and proved, in the second half of this file.
pub fn of(row: Row, calendar: Calendar) -> List<Remark> {
  match row {
    :date(..) => []
    :step(move) => of_step(move, calendar)
    :measure(_, :working_days, from, to) => of_count(from, to, calendar)
    :measure(..) => []
  }
}

fn of_step(move: Move, calendar: Calendar) -> List<Remark> {
  match move.step {
    :add(0, :working_days) if not calendar.is_working_day(move.to) => [:not_a_working_day]
    :add(_, :working_days) => of_count(move.from, move.to, calendar)

    // The dates are swapped so that the one that it moved from is named too, if it's a holiday.
    :or_working_day(_) => moved_remark(move)
      + skips_remark(move.to, move.from, calendar)
      + unlisted_year_remark(if calendar.is_unlisted_working_day(move.to) { move.to } else { none })
    else => if move.pull_back() is some(pull_back) { [:pulled_back(pull_back)] } else { [] }
  }
}

// The remarks on a count of working days, whether it's a step or a measure.
fn of_count(from: Date, to: Date, calendar: Calendar) -> List<Remark> {
  claim result
    == skips_remark(from, to, calendar)
      + unlisted_year_remark(calendar.first_unlisted_working_day(from, to))

  skips_remark(from, to, calendar)
    + unlisted_year_remark(calendar.first_unlisted_working_day(from, to))
}

// The remark that says how far a date moved off a day off, or no remark if it stayed.
fn moved_remark(move: Move) -> List<Remark> {
  claim result.is_empty() == (move.to == move.from)
  claim every remark in result { remark is :moved(_) }

  if move.to == move.from { [] } else { [:moved(time.days_between(move.from, move.to))] }
}

// The remark that names the holidays between two dates, or no remark if there are none.
fn skips_remark(from: Date, to: Date, calendar: Calendar) -> List<Remark> {
  claim result.is_empty() == calendar.holidays_passed(from, to).is_empty()
  claim every remark in result { remark == :skips(calendar.holidays_passed(from, to)) }

  passed = calendar.holidays_passed(from, to)
  if passed.is_empty() { [] } else { [:skips(passed)] }
}

// The remark that names the year of a working day in an unlisted year, if there is one.
fn unlisted_year_remark(unlisted: Date?) -> List<Remark> {
  claim every remark in result { remark is :no_holidays_given(_) }

  if unlisted is some(date) { [:no_holidays_given(date.year)] } else { [] }
}

// The rest of this file is the rules, and the terms that they use. None of it runs.

// A row says "pulled back" just if it shows a step that did that, and with the right day and date.
pub proof fn reports_each_pull_back(row: Row, calendar: Calendar) {
  claim of(row, calendar).filter(remark => remark is :pulled_back(_))
    == if row is :step(move) and move.is_pulled_back() {
      [:pulled_back(PullBack { from_day: move.from.day, to: move.to })]
    } else {
      []
    }
}

// A step in working days either ends on a working day or says that it doesn't.
pub proof fn reports_a_day_off(move: Move, calendar: Calendar) {
  require move.step is :add(_, :working_days), lands_as_shown(:step(move), calendar)
  claim if calendar.spec_is_working_day(time.epoch_day(move.to)) {
    of(:step(move), calendar) == of_count(move.from, move.to, calendar)
  } else {
    of(:step(move), calendar) == [:not_a_working_day]
  }
}

// A move off a day off says how far it went, then which holidays it passed, and then any year.
pub proof fn reports_a_move(move: Move, calendar: Calendar) {
  require move.step is :or_working_day(_)
  claim of(:step(move), calendar)
    == moved_remark(move)
      + skips_remark(move.to, move.from, calendar)
      + unlisted_year_remark(
        if calendar.spec_is_unlisted_working_day(move.to) { move.to } else { none }
      )
}

// A measure in working days has the remarks of any count. Other measures have none, and nor has a
// starting date or an `end of` step.
pub proof fn reports_on_other_rows(row: Row, calendar: Calendar) {
  claim if row is :measure(_, unit, from, to) {
    of(row, calendar) == if unit is :working_days { of_count(from, to, calendar) } else { [] }
  }

  claim if row is :date(..) or (row is :step(move) and move.step is :end_of(_)) {
    of(row, calendar).is_empty()
  }
}

// If a row takes a day as a working day in an unlisted year, its last remark names that year or an
// earlier one. Since it names no year falsely, that's the earliest.
pub proof fn reports_an_unlisted_year(row: Row, date: Date, calendar: Calendar) {
  require lands_as_shown(row, calendar)
  claim if relies_on(row, date) and calendar.spec_is_unlisted_working_day(date) {
    of(row, calendar).last() is some(:no_holidays_given(year)) and year <= date.year
  }
}

// A row only names a year that's unlisted, and in which it takes a day as a working day.
pub proof fn names_no_year_falsely(row: Row, calendar: Calendar) {
  claim every remark in of(row, calendar) {
    if remark is :no_holidays_given(year) {
      any date: Date {
        relies_on(row, date) and calendar.spec_is_unlisted_working_day(date) and date.year == year
      }
    }
  }
}

// Whether this row counts `date`, or ends on it, provided that it's a working day.
spec fn relies_on(row: Row, date: Date) -> Bool {
  match row {
    :step(move) => match move.step {
      :add(_, :working_days) => workdays.is_passed(date, move.from, move.to)
      :or_working_day(_) => date == move.to
      else => false
    }
    :measure(_, unit, from, to) => unit is :working_days and workdays.is_passed(date, from, to)
    :date(..) => false
  }
}

// Whether the step in this row, if it has one, really lands where the row says.
spec fn lands_as_shown(row: Row, calendar: Calendar) -> Bool {
  if row is :step(move) { move.step.apply(move.from, calendar) == :on(move.to) } else { true }
}
