// Chooses which of an answer's workings are shown, so that a long backward answer is shortened.
import ./answer { Trail, Working }

const max_shown_in_full = 10

// The position of a working that's shown, and how many were left out just before it. The last
// working is always shown, so none is left out after it.
pub data Excerpt { at: Size, left_out: Size }

pub fn choose(workings: [Working]) -> List<Excerpt> {
  var shown = List<Excerpt>(), next = 0
  for at, working in workings {
    is_at_end = at == 0 or at == workings.size - 1
    if workings.size <= max_shown_in_full or is_at_end or has_pull_back(working) {
      shown.push(Excerpt { at, left_out: at - next })
      next = at + 1
    }
  }

  shown
}

fn has_pull_back(working: Working) -> Bool {
  match working {
    :trail(trail) => pulls_back(trail)
    :measurement(measured) => pulls_back(measured.from)
      or pulls_back(measured.to)
      or (measured.check is some(check) and pulls_back(check))
  }
}

fn pulls_back(trail: Trail) -> Bool { trail.moves.any(move => move.is_pulled_back()) }
