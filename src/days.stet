// The days that the calendar has, and a search among them. Days are numbered as in std/time.
import time { Date }

pub const first_date = Date { year: 0, month: 1, day: 1 }
pub const last_date = Date { year: 9999, month: 12, day: 31 }
pub const first_day = -719_528
pub const last_day = 2_932_896

expect first_date.day_number() == first_day and last_date.day_number() == last_day

// A day, or the place just after the last one, where a search that finds nothing ends.
pub type Boundary = Int where first_day <= it <= last_day + 1

// Returns the first day in `from..until` that has reached something, or `until` if none has.
// This is a binary search, so once a day has reached it, every later day must have too.
pub inline fn first_where(
  from: Boundary,
  until: Boundary,
  has_reached: fn(time.DayNumber) -> Bool,
) -> Boundary {
  require from <= until
  claim from <= result <= until
  claim result == from or not has_reached(result - 1)
  claim result == until or has_reached(result)

  var low: Int = from, high: Int = until
  while low < high {
    invariant from <= low <= high <= until

    // The day before `low` hasn't reached it, and `high` has, so the border is between them.
    invariant (low == from or not has_reached(low - 1)) and (high == until or has_reached(high))
    decreases high - low

    middle = low + (high - low) / 2
    if has_reached(middle) { high = middle } else { low = middle + 1 }
  }

  low
}

test "a search finds the first day, or the end of the range" {
  wanted = each(-5..=5)
  expect first_where(-3, 3, day => day >= wanted) == wanted.clamp(-3, 3)
}
