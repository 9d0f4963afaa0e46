// From one day to the next, each of a part's parents tends to need a fraction with much the same
// denominator. So the long gcds that find their common denominator needn't be done every day.

import big { Nat }
import ./exact_terms { is_sum, sum_grows }
import ./factors { cancel, exact_quotient, is_alike, overlap }
import ./fraction { Fraction }
import ./quantity { Quantity }
import ./running_total { RunningTotal, fewest_to_share, most_growth }

// It has a column for each of a day's terms, in their order.
pub type CommonDenominator { bottom: Nat, columns: List<Column> }
  claim @bottom.value() > 0
  claim every column in @columns {
    column.bottom.value() * column.scale.value() == @bottom.value()
  }

// A multiple of one term's denominator on every day, and what scales that up to the common one.
data Column { bottom: Nat, scale: Nat }

// Finds one for the days that are like a typical one. Returns none if it wouldn't save time.
pub fn CommonDenominator.find(days: [List<Quantity>]) -> CommonDenominator? {
  shapes = days.map(terms => (terms.size, terms.first()?.denominator.bit_length() else 0))
  typical = try shapes.find(try shapes.sorted().get(days.size / 2))
  var bottoms = days[typical].map(term => term.denominator)
  if bottoms.size < 2 or days.count(terms => is_like(terms, bottoms)) < fewest_to_share {
    return none
  }

  for terms in days {
    if not is_like(terms, bottoms) { continue }
    for at, term in terms {
      bottoms[at] = common_multiple(bottoms[at], term.denominator)
      if not is_alike(bottoms[at], term.denominator) { return none }
    }
  }

  longest = try bottoms.map(each => each.bit_length()).max()
  var bottom = Nat.from_u64(1)
  for each in bottoms {
    invariant bottom.value() > 0

    bottom = common_multiple(bottom, each)
    if bottom.bit_length() > most_growth * longest { return none }
  }

  CommonDenominator {
    bottom,
    columns: bottoms.map(each => Column { bottom: each, scale: cancel(bottom, each) }),
  }
}

// Returns none if these terms don't fit its columns.
pub fn CommonDenominator.total_of(self, terms: [Quantity]) -> RunningTotal? {
  claim if result is some(found) { is_sum(found.value(), terms) and found.value().top >= 0 }

  if terms.size != @columns.size { return none }

  var top = Nat.zero()
  for at, term in terms {
    // Over the common denominator, `top` is the exact sum of the terms so far.
    invariant is_sum(@fraction_of(top), terms[..at])

    column = @columns[at]
    if not is_alike(column.bottom, term.denominator) { return none }
    scale = (try exact_quotient(column.bottom, term.denominator)).mul(column.scale)
    spec before = @fraction_of(top)
    top = top.add(term.numerator.mul(scale))
    proof sum_grows(terms[..at + 1], before, @fraction_of(top))
  }

  RunningTotal.over(top, @bottom)
}

spec fn CommonDenominator.fraction_of(self, top: Nat) -> Fraction {
  Fraction { top: top.value(), bottom: @bottom.value() }
}

fn is_like(terms: [Quantity], bottoms: [Nat]) -> Bool {
  if terms.size != bottoms.size { return false }
  for at, term in terms {
    if not is_alike(term.denominator, bottoms[at]) { return false }
  }

  true
}

fn common_multiple(a: Nat, b: Nat) -> Nat { a.mul(overlap(a, b).only_right) }
