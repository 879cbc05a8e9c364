// Decides which rows a working has, and their order. remarks.stet decides what each one remarks on.
import time { Date }
import ./answer { Trail, Working }
import ./steps { Move, Unit }

pub type Row =
  | date(Heading, Date)  // The steps in the rows below it are taken from this date.
  | step(Move)
  | measure(count: Int, Unit, from: Date, to: Date)

pub type Heading = start | from | to | check

pub fn of(working: Working) -> List<Row> {
  claim result == spec_rows(working)

  var rows = List<Row>()
  visit_each(working, row => {
    invariant every at, done in rows { spec_rows(working).get(at) == done }

    rows.push(row)
  })

  rows
}

// Passes each row to `visit`, from the top. A long answer looks through millions of rows that it
// won't show, so this makes no list of them.
pub inline fn visit_each(working: Working, visit: fn(Row)) {
  match working {
    :trail(trail) => visit_trail(:start, trail, visit)
    :measurement(measured) => {
      visit_trail(:from, measured.from, visit)
      visit_trail(:to, measured.to, visit)
      visit(:measure(measured.count, measured.unit, measured.from.end, measured.to.end))
      if measured.check is some(check) { visit_trail(:check, check, visit) }
    }
  }
}

inline fn visit_trail(heading: Heading, trail: Trail, visit: fn(Row)) {
  visit(:date(heading, trail.start))
  for move in trail.moves { visit(:step(move)) }
}

// The order that the rows have to come in, stated apart from the code that it checks.
spec fn spec_rows(working: Working) -> [Row] {
  match working {
    :trail(trail) => trail_rows(:start, trail)
    :measurement(measured) => trail_rows(:from, measured.from)
      + trail_rows(:to, measured.to)
      + [Row.measure(measured.count, measured.unit, measured.from.end, measured.to.end)]
      + if measured.check is some(check) { trail_rows(:check, check) } else { [] }
  }
}

// The start has a row, and then each step has one, in order.
spec fn trail_rows(heading: Heading, trail: Trail) -> [Row] {
  [Row.date(heading, trail.start)] + trail.moves.map(move => Row.step(move))
}
