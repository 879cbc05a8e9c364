// Chooses which of an answer's workings are shown, so that a long backward answer is shortened.
import ./answer { Trail, Working }
import ./remarks
import ./rows { Row }
import ./steps { Move, PullBack }
import ./workdays { Calendar }

const max_shown_in_full = 10

// The position of a working that's shown, and how many were left out just before it. The last
// working is always shown, so none is left out after it.
pub data Excerpt { at: Size, left_out: Size }

// A pull-back, and the row of a working that it's in. The first row is 0.
pub data Sighting { row: Int, pull_back: PullBack }

// Ten or fewer are all shown. Of more, it's the first, the last and any with a new pull-back.
spec fn is_needed(workings: [Working], at: Int) -> Bool {
  workings.size <= 10 or at == 0 or at == workings.size - 1 or has_new_pull_back(workings, at)
}

spec fn has_new_pull_back(workings: [Working], at: Int) -> Bool {
  opaque
  any sighting: Sighting {
    has_pull_back(workings[at], sighting)
      and every earlier in 0..at { not has_pull_back(workings[earlier], sighting) }
  }
}

pub fn choose(workings: [Working]) -> List<Excerpt> {
  claim every at in 0..workings.size {
    result.any(shown => shown.at == at) == is_needed(workings, at)
  }

  // They keep their order, and each count is the number that were passed over at that place.
  claim every place, shown in result {
    shown.at < workings.size
      and shown.at == shown.left_out + if place == 0 { 0 } else { result[place - 1].at + 1 }
  }

  // No working goes missing without being counted.
  claim result.size + result.sum(shown => shown.left_out) == workings.size

  // Every different pull-back is in a working that's shown.
  claim every at in 0..workings.size {
    every sighting: Sighting {
      if has_pull_back(workings[at], sighting) {
        result.any(shown => has_pull_back(workings[shown.at], sighting))
      }
    }
  }

  var chosen = List<Excerpt>(), next = 0, seen = Set<Sighting>()
  for at, working in workings {
    invariant chosen.size + chosen.sum(shown => shown.left_out) == next
    invariant next == if chosen.is_empty() { 0 } else { chosen[chosen.size - 1].at + 1 }
    invariant every shown in chosen { shown.at < at }

    invariant every sighting: Sighting {
      seen.has(sighting) == any done in 0..at { has_pull_back(workings[done], sighting) }
    }

    found = pull_backs(working)
    is_new = found.any(sighting => not seen.has(sighting))
    prove is_new == has_new_pull_back(workings, at)
    is_at_end = at == 0 or at == workings.size - 1
    if workings.size <= max_shown_in_full or is_at_end or is_new {
      chosen.push(Excerpt { at, left_out: at - next })
      next = at + 1
      seen.extend(found)
    }
  }

  chosen
}

fn pull_backs(working: Working) -> List<Sighting> {
  claim every sighting: Sighting { result.has(sighting) == has_pull_back(working, sighting) }

  var found = List<Sighting>(), at = 0
  rows.visit_each(working, row => {
    invariant every sighting: Sighting {
      found.has(sighting) == (sighting.row < at and has_pull_back(working, sighting))
    }

    if row is :step(move) and move.pull_back() is some(pull_back) {
      found.push(Sighting { row: at, pull_back })
    }

    at += 1
  })

  found
}

// The rest of this file is the terms that the claims above use, and two rules that tie them to what
// a reader sees. It works out a row's place for itself, so that it can check rows.stet.

spec fn has_pull_back(working: Working, sighting: Sighting) -> Bool {
  opaque
  sighting.is_of(move_in_row(working, sighting.row))
}

spec fn Sighting.is_of(self, taken: Move?) -> Bool {
  taken is some(move)
    and move.is_pulled_back()
    and move.from.day == @pull_back.from_day
    and move.to == @pull_back.to
}

// The step that a row of the working shows, if it shows one.
spec fn move_in_row(working: Working, row: Int) -> Move? {
  match working {
    :trail(trail) => move_below(0, trail, row)
    :measurement(measured) => {
      to_row = 1 + measured.from.moves.size
      measure_row = to_row + 1 + measured.to.moves.size
      if row < to_row { return move_below(0, measured.from, row) }
      if row < measure_row { return move_below(to_row, measured.to, row) }
      move_below(measure_row + 1, try measured.check, row)
    }
  }
}

spec fn move_below(start_row: Int, trail: Trail, row: Int) -> Move? {
  if start_row < row <= start_row + trail.moves.size {
    trail.moves[row - start_row - 1]
  } else {
    none
  }
}

// Whether the row in that place says "pulled back", from that day and to that date.
spec fn shows(lines: [Row], sighting: Sighting, calendar: Calendar) -> Bool {
  0 <= sighting.row < lines.size
    and remarks.of(lines[sighting.row], calendar).has(:pulled_back(sighting.pull_back))
}

// What keeps a working in a long answer is just what its reader would see.
pub proof fn sees_what_is_shown(working: Working, sighting: Sighting, calendar: Calendar) {
  require rows.of(working) returns _
    and every row in rows.of(working) { remarks.of(row, calendar) returns _ }
  claim shows(rows.of(working), sighting, calendar) == has_pull_back(working, sighting)
}

// Whatever pull-back any start's working shows, a working that's printed shows it too.
pub proof fn no_pull_back_is_hidden(
  workings: [Working],
  at: Size,
  sighting: Sighting,
  calendar: Calendar,
) {
  require at < workings.size
  require every working in workings {
    rows.of(working) returns _
      and every row in rows.of(working) { remarks.of(row, calendar) returns _ }
  }

  claim if shows(rows.of(workings[at]), sighting, calendar) {
    choose(workings).any(shown => shows(rows.of(workings[shown.at]), sighting, calendar))
  }

  prove every working in workings {
    shows(rows.of(working), sighting, calendar) == has_pull_back(working, sighting)
  } by {
    sees_what_is_shown(working, sighting, calendar)
  }
}
