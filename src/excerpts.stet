// Chooses which of an answer's workings are shown, so that a long backward answer is shortened.
import ./answer { Trail, Working }

const max_shown_in_full = 10

// The position of a working that's shown, and how many were left out just before it. The last
// working is always shown, so none is left out after it.
pub data Excerpt { at: Size, left_out: Size }

// Ten or fewer are all shown. Of more, it's the first, the last and any with a day pulled back.
spec fn is_needed(workings: [Working], at: Int) -> Bool {
  workings.size <= 10 or at == 0 or at == workings.size - 1 or has_pull_back(workings[at])
}

pub fn choose(workings: [Working]) -> List<Excerpt> {
  claim every at in 0..workings.size {
    result.any(shown => shown.at == at) == is_needed(workings, at)
  }

  // They keep their order, and each count is the number that were passed over at that place.
  claim every place, shown in result {
    shown.at < workings.size
      and shown.at == shown.left_out + if place == 0 { 0 } else { result[place - 1].at + 1 }
  }

  // No working goes missing without being counted.
  claim result.size + result.sum(shown => shown.left_out) == workings.size

  var chosen = List<Excerpt>(), next = 0
  for at, working in workings {
    invariant chosen.size + chosen.sum(shown => shown.left_out) == next

    is_at_end = at == 0 or at == workings.size - 1
    if workings.size <= max_shown_in_full or is_at_end or has_pull_back(working) {
      chosen.push(Excerpt { at, left_out: at - next })
      next = at + 1
    }
  }

  chosen
}

pub fn has_pull_back(working: Working) -> Bool {
  match working {
    :trail(trail) => pulls_back(trail)
    :measurement(measured) => pulls_back(measured.from)
      or pulls_back(measured.to)
      or (measured.check is some(check) and pulls_back(check))
  }
}

fn pulls_back(trail: Trail) -> Bool { trail.moves.any(move => move.is_pulled_back()) }
