// The questions on which the program is compared with the model.
import ./compare { Case, Offset, Turns, expect_forward, expect_reply, max_offset }
import ./model { Kind, Month, Office, Page, Period, Turn }
import ./model { as_date, backward, first_of, first_page, written }

// The year 9999 is left out, since an offset from late in it would be off the calendar.
type Year = Int where 0 <= it <= 9998

// The latest origin that keeps every offset on the calendar: the largest is its last day.
fn last_origin() -> Page { first_of(10_000, 1).moved(-1 - max_offset) }

expect last_origin().moved(max_offset).iso() == "9999-12-31"

test "answers match the model around a new year and a leap day" (case: Case) {
  case.compare(first_of(2027, 12))
}

test "answers match the model where a century ends" (case: Case, has_leap_day: Bool) {
  case.compare(first_of(if has_leap_day { 1999 } else { 2099 }, 12))
}

test "answers match the model where the calendar begins" (case: Case) { case.compare(first_page) }

test "answers match the model where the calendar ends" (case: Case) { case.compare(last_origin()) }

test "answers match the model in any month" (case: Case, year: Year, month: Month) {
  case.compare(first_of(year, month))
}

test "every short step at either end of the calendar matches the model" {
  (origin, edge, inward) = each((first_page, 0, 1), (last_origin(), max_offset, -1))
  kind = each(Kind.all)
  holidays: List<Offset> = if each(false, true) { [2, max_offset] } else { [] }
  for distance in 0..=4 {
    for count in -3..=3 {
      side: (Offset, Turns) = (edge + inward * distance, [:add(count, kind)])
      range: (Offset, Offset) = (edge, edge + inward * 6)
      Case { kind, from: side, to: (edge, []), holidays, range, nudge: 0 }.compare(origin)
      Case { kind, from: (edge, []), to: side, holidays, range, nudge: 0 }.compare(origin)
    }
  }
}

test "years from the days around a leap day match the model" {
  origin = first_of(each(2028, 2096), 2)
  count = each(-4..=4)
  for from in 26..=29 {
    for to in 26..=29 {
      Case {
        kind: :years,
        from: (from, []),
        to: (to, [:add(count, :years)]),
        holidays: [],
        range: (25, 31),
        nudge: 0,
      }.compare(origin)
    }
  }
}

test "every cut-off date from every month matches the model, whichever month ends the year" {
  office = Office { holidays: [], year_end: each(1..=12) }
  year = each(2027, 9999)
  for month in 1..=12 {
    first = first_of(year, month)
    for start in [first, first.moved(first.month_length() - 1)] {
      for period in Period.all {
        turns: Turns = [:end_of(period)]
        expect_forward(office, "{start.iso()} {written(turns)}", () => {
          as_date(office.follow("start", start, turns))
        })
      }
    }
  }
}

test "moving off any run of days off matches the model, even at the calendar's ends" {
  origin = each(first_page, first_of(2027, 3).moved(23), first_of(10_000, 1).moved(-7))
  turns: Turns = [each(Turn.or_next, :or_previous)]
  for first in 0..7 {
    for size in 0..=7 - first {
      holidays = List.filled_by(size, at => Offset(first + at))
      for start in 0..7 {
        Case {
          kind: :days,
          from: (start, turns),
          to: (0, []),
          holidays,
          range: (0, 6),
          nudge: 0,
        }.compare_dates(origin)
      }
    }
  }
}

test "working days across a new year match the model, whichever years have holidays" {
  // Between them, these years begin on every day of the week. The offset 7 is January 1.
  origin = first_of(each(2027, 2028, 2029, 2030, 2031, 2032, 2034), 1).moved(-7)
  holidays = each<List<Offset>>([0], [6], [7], [14], [6, 7], [5, 6], [7, 8])
  turns: List<Turn> =
    [:or_next, :or_previous] + List.filled_by(5, at => Turn.add(at - 2, :working_days))
  for from in 3..=10 {
    case = Case {
      kind: :working_days,
      from: (from, []),
      to: (0, []),
      holidays,
      range: (3, 10),
      nudge: 0,
    }

    for turn in turns { Case { ..case, from: (from, [turn]) }.compare_dates(origin) }
    for to in 3..=10 { Case { ..case, to: (to, []) }.compare_measures(origin) }
  }
}

test "a measure over several years matches the model, whichever of them have holidays" {
  // The year 0005 ends on a Saturday, and 0011 begins on one, so they may have no day that's
  // counted.
  (early, late) = (first_of(6, 1).moved(each(-3, -2)), first_of(11, 1).moved(each(1, 2, 3)))
  (from, to) = each((early, late), (late, early))
  for listed in 0..128 {
    years = [5, 6, 7, 8, 9, 10, 11].filter(year => ((listed >> (year - 5)) & 1) == 1)
    office = Office { holidays: years.map(year => first_of(year, 7)), year_end: 6 }
    expect_forward(office, "working days from {from.iso()} to {to.iso()}", () => {
      (first, second) = (office.follow("from", from, []), office.follow("to", to, []))
      Kind.working_days.as_amount(office.measure(:working_days, first, second))
    })
  }
}

test "long answers match the model, wherever a day is pulled back" {
  kind = each(Kind.all)
  pulled: Turns = [:add(1, :months), :end_of(:quarter)]
  plain: Turns = []

  // The offsets 30 and 90 are January 31 and March 31.
  from: (Offset, Turns) = (each(20, 30), each(plain, pulled))
  to: (Offset, Turns) = (each(70, 90), each(plain, pulled))
  Case { kind, from, to, holidays: [], range: (0, max_offset), nudge: 0 }.compare(first_of(2028, 1))
}

test "long answers match the model when the same pull-back comes in several rows" {
  // These steps bring a quarter of starts together, at a date that some of them were pulled back
  // from.
  there: List<Turn> = [:add(each(1, -1, 13), :months), :end_of(:quarter)]
  again: List<Turn> = [:add(-3, :months), :end_of(:month), :add(1, :months)]
  turns = there + again
  office = Office { holidays: [], year_end: 6 }
  first = first_of(2027, 1)
  last = first_of(2028, 1)
  due = office.follow("start", first_of(2027, each(1, 3, 5, 8)), turns).value
  expect_reply(office, "? in {first.iso()}..{last.iso()} {written(turns)} = {due.iso()}", () => {
    backward(first, last, due.with_weekday(), page => as_date(office.follow("start", page, turns)))
  })
}
