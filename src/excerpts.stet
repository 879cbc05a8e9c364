// Chooses which of an answer's workings are shown, so that a long backward answer is shortened.
import time { Date, Day }
import ./answer { Trail, Working }
import ./steps { Move }

const max_shown_in_full = 10

// The position of a working that's shown, and how many were left out just before it. The last
// working is always shown, so none is left out after it.
pub data Excerpt { at: Size, left_out: Size }

// A day that a short month pulled back, in one row of a working. The first row is 0.
pub data PullBack { row: Int, from_day: Day, to: Date }

// Ten or fewer are all shown. Of more, it's the first, the last and any with a new pull-back.
spec fn is_needed(workings: [Working], at: Int) -> Bool {
  workings.size <= 10 or at == 0 or at == workings.size - 1 or has_new_pull_back(workings, at)
}

spec fn has_new_pull_back(workings: [Working], at: Int) -> Bool {
  opaque
  any pull_back: PullBack {
    has_pull_back(workings[at], pull_back)
      and every earlier in 0..at { not has_pull_back(workings[earlier], pull_back) }
  }
}

pub fn choose(workings: [Working]) -> List<Excerpt> {
  claim every at in 0..workings.size {
    result.any(shown => shown.at == at) == is_needed(workings, at)
  }

  // They keep their order, and each count is the number that were passed over at that place.
  claim every place, shown in result {
    shown.at < workings.size
      and shown.at == shown.left_out + if place == 0 { 0 } else { result[place - 1].at + 1 }
  }

  // No working goes missing without being counted.
  claim result.size + result.sum(shown => shown.left_out) == workings.size

  // Every different pull-back is in a working that's shown.
  claim every at in 0..workings.size {
    every pull_back: PullBack {
      if has_pull_back(workings[at], pull_back) {
        result.any(shown => has_pull_back(workings[shown.at], pull_back))
      }
    }
  }

  var chosen = List<Excerpt>(), next = 0, seen = Set<PullBack>()
  for at, working in workings {
    invariant chosen.size + chosen.sum(shown => shown.left_out) == next
    invariant next == if chosen.is_empty() { 0 } else { chosen[chosen.size - 1].at + 1 }
    invariant every shown in chosen { shown.at < at }

    invariant every pull_back: PullBack {
      seen.has(pull_back) == any done in 0..at { has_pull_back(workings[done], pull_back) }
    }

    found = pull_backs(working)
    is_new = found.any(pull_back => not seen.has(pull_back))
    prove is_new == has_new_pull_back(workings, at)
    is_at_end = at == 0 or at == workings.size - 1
    if workings.size <= max_shown_in_full or is_at_end or is_new {
      chosen.push(Excerpt { at, left_out: at - next })
      next = at + 1
      seen.extend(found)
    }
  }

  chosen
}

fn pull_backs(working: Working) -> List<PullBack> {
  claim every pull_back: PullBack { result.has(pull_back) == has_pull_back(working, pull_back) }

  match working {
    :trail(trail) => pull_backs_below(0, trail)
    :measurement(measured) => {
      to_row = 1 + measured.from.moves.size
      check_row = to_row + 1 + measured.to.moves.size + 1  // The measure's own row comes before it.
      var found = pull_backs_below(0, measured.from) + pull_backs_below(to_row, measured.to)
      if measured.check is some(check) { found.append(pull_backs_below(check_row, check)) }
      found
    }
  }
}

// The pull-backs of a trail whose start is in `start_row`.
fn pull_backs_below(start_row: Int, trail: Trail) -> List<PullBack> {
  claim every pull_back: PullBack {
    result.has(pull_back) == pull_back.is_of(move_below(start_row, trail, pull_back.row))
  }

  var found = List<PullBack>()
  for at, move in trail.moves {
    if move.is_pulled_back() {
      found.push(PullBack { row: start_row + 1 + at, from_day: move.from.day, to: move.to })
    }
  }

  found
}

pub spec fn has_pull_back(working: Working, pull_back: PullBack) -> Bool {
  opaque
  pull_back.is_of(move_in_row(working, pull_back.row))
}

spec fn PullBack.is_of(self, taken: Move?) -> Bool {
  taken is some(move) and move.is_pulled_back() and move.from.day == @from_day and move.to == @to
}

// The step that a row of the working shows, if it shows one.
pub spec fn move_in_row(working: Working, row: Int) -> Move? {
  match working {
    :trail(trail) => move_below(0, trail, row)
    :measurement(measured) => {
      to_row = 1 + measured.from.moves.size
      measure_row = to_row + 1 + measured.to.moves.size
      if row < to_row { return move_below(0, measured.from, row) }
      if row < measure_row { return move_below(to_row, measured.to, row) }
      move_below(measure_row + 1, try measured.check, row)
    }
  }
}

spec fn move_below(start_row: Int, trail: Trail, row: Int) -> Move? {
  if start_row < row <= start_row + trail.moves.size {
    trail.moves[row - start_row - 1]
  } else {
    none
  }
}
