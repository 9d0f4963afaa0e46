// From one day to the next, each of a part's parents tends to need a fraction with much the same
// denominator. So the long gcds that find their common denominator needn't be done every day.

import big { Nat }
import ./factors { cancel, exact_quotient, is_alike, overlap }
import ./fraction { Fraction }
import ./quantity { Quantity }
import ./running_total { RunningTotal, fewest_to_share, most_growth }

// It has a column for each of a day's terms, in their order.
pub type CommonDenominator { bottom: Nat, columns: List<Column> }
  claim @bottom.value() > 0
  claim every column in @columns {
    column.bottom.value() * column.scale.value() == @bottom.value()
  }

// A multiple of one term's denominator on every day, and what scales that up to the common one.
data Column { bottom: Nat, scale: Nat }

// Finds one for the days that are like a typical one. Returns none if it wouldn't save time.
pub fn CommonDenominator.find(days: [List<Quantity>]) -> CommonDenominator? {
  lengths = days.map(terms => terms.sum(term => term.denominator.limbs.size))
  typical = try lengths.find(try lengths.sorted().get(days.size / 2))
  var bottoms = days[typical].map(term => term.denominator)
  if bottoms.size < 2 or days.count(terms => is_like(terms, bottoms)) < fewest_to_share {
    return none
  }

  for terms in days {
    if not is_like(terms, bottoms) { continue }
    for at, term in terms {
      bottoms[at] = common_multiple(bottoms[at], term.denominator)
      if not is_alike(bottoms[at], term.denominator) { return none }
    }
  }

  longest = try bottoms.map(each => each.bit_length()).max()
  var bottom = Nat.from_u64(1)
  for each in bottoms {
    bottom = common_multiple(bottom, each)
    if bottom.bit_length() > most_growth * longest { return none }
  }

  CommonDenominator {
    bottom,
    columns: bottoms.map(each => Column { bottom: each, scale: cancel(bottom, each) }),
  }
}

// Returns none if these terms don't fit its columns.
pub fn CommonDenominator.total_of(self, terms: [Quantity]) -> RunningTotal? {
  if terms.size != @columns.size { return none }

  var top = Nat.zero()
  for at, term in terms {
    column = @columns[at]
    if not is_alike(column.bottom, term.denominator) { return none }
    scale = (try exact_quotient(column.bottom, term.denominator)).mul(column.scale)
    top = top.add(term.numerator.mul(scale))
  }

  RunningTotal.over(top, @bottom)
}

fn is_like(terms: [Quantity], bottoms: [Nat]) -> Bool {
  if terms.size != bottoms.size { return false }
  for at, term in terms {
    if not is_alike(term.denominator, bottoms[at]) { return false }
  }

  true
}

fn common_multiple(a: Nat, b: Nat) -> Nat { a.mul(overlap(a, b).only_right) }
