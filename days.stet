// Days, which are counted from today, and quantities that fall on them.

import ./fraction { Fraction, whole }
import ./quantity { Quantity }
import ./tally { has_grown, total_of }

// A day that a request may name. Those that a schedule works out are any Int.
pub type Day = Int where -10_000 <= it <= 10_000

// The days from starting an order to having it.
pub type LeadTime = Int where 0 <= it <= 10_000

// A quantity for each of some days, in no particular order.
pub type ByDay = Map<Int, Quantity>

// Adds to a part's total for one day, which starts at zero.
pub fn add_on<Part: Key + Copy + Owned>(
  edit totals: Map<Part, ByDay>,
  part: Part,
  day: Day,
  more: Quantity,
) {
  claim has_grown_on(old totals, totals, part, day, more)
  claim total_for(totals, part).equals(total_for(old totals, part).plus(more.value()))

  tally.add(edit totals.get_or_insert(part, ByDay()), day, more)
}

// A part's total over all days.
pub spec fn total_for<Part: Key>(totals: Map<Part, ByDay>, part: Part) -> Fraction {
  claim result.bottom > 0

  if totals.get(part) is some(by_day) { total_of(by_day) } else { whole(0) }
}

// Whether this part's total for this day has grown by `more`, and the others are as they were.
pub spec fn has_grown_on<Part: Key>(
  before: Map<Part, ByDay>,
  after: Map<Part, ByDay>,
  part: Part,
  day: Int,
  more: Quantity,
) -> Bool {
  after.get(part) is some(grown)
    and has_grown(before.get(part) else ByDay(), grown, day, more)
    and every other: Part {
      other == part or identical(after.get(other), before.get(other))
    }
}
