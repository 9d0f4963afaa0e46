// From one day to the next, each of a part's parents tends to need a fraction with much the same
// denominator. So the long gcds that find their common denominator needn't be done every day.
// sums.stet says how this fits in with the other code for long numbers.

import big { Nat }
import ./exact_terms { is_sum, sum_grows }
import ./factors { are_similarly_long, cancel, exact_quotient, overlap }
import ./fraction { Fraction }
import ./quantity { Quantity }
import ./running_total { RunningTotal, fewest_to_share, most_growth }

// It has a column for each of a day's terms, in their order.
pub type CommonDenominator { bottom: Nat, columns: List<Column> }
  claim @bottom.value() > 0
  claim every column in @columns {
    column.bottom.value() * column.scale.value() == @bottom.value()
  }

// A multiple of one term's denominator on every day, and what scales that up to the common one.
data Column { bottom: Nat, scale: Nat }

// Finds one for the days that are like a typical one. Returns none if it wouldn't save time.
pub fn CommonDenominator.find(days: [List<Quantity>]) -> CommonDenominator? {
  if days.size < fewest_to_share { return none }
  typical = try typical_day(days)
  var bottoms = days[typical].map(term => term.denominator)
  if bottoms.size < 2 or days.count(terms => has_lengths_of(terms, bottoms)) < fewest_to_share {
    return none
  }

  for terms in days {
    if not has_lengths_of(terms, bottoms) { continue }
    for at, term in terms {
      bottoms[at] = common_multiple(bottoms[at], term.denominator)
      if not are_similarly_long(bottoms[at], term.denominator) { return none }
    }
  }

  longest = try bottoms.map(each => each.bit_length()).max()
  var bottom = Nat.from_u64(1)
  for each in bottoms {
    invariant bottom.value() > 0

    bottom = common_multiple(bottom, each)
    if bottom.bit_length() > most_growth * longest { return none }
  }

  CommonDenominator {
    bottom,
    columns: bottoms.map(each => Column { bottom: each, scale: cancel(bottom, each) }),
  }
}

// Returns none if these terms don't fit its columns.
pub fn CommonDenominator.total_of(self, terms: [Quantity]) -> RunningTotal? {
  claim if result is some(found) { is_sum(found.value(), terms) and found.value().top >= 0 }

  if terms.size != @columns.size { return none }

  var top = Nat.zero()
  for at, term in terms {
    // Over the common denominator, `top` is the exact sum of the terms so far.
    invariant is_sum(@fraction_of(top), terms[..at])

    column = @columns[at]
    if not are_similarly_long(column.bottom, term.denominator) { return none }
    scale = (try exact_quotient(column.bottom, term.denominator)).mul(column.scale)
    spec before = @fraction_of(top)
    top = top.add(term.numerator.mul(scale))
    proof sum_grows(terms[..at + 1], before, @fraction_of(top))
  }

  RunningTotal.over(top, @bottom)
}

spec fn CommonDenominator.fraction_of(self, top: Nat) -> Fraction {
  Fraction { top: top.value(), bottom: @bottom.value() }
}

// Returns the position of the median day, by its number of terms and then by the length of its
// first denominator. That's a cheap guess at which parents it has, and if most days agree on both,
// the median is one of them. The fullest day wouldn't do, since a parent that only orders now and
// then would leave all of the other days out.
fn typical_day(days: [List<Quantity>]) -> Int? {
  claim if result is some(at) { 0 <= at < days.size }

  sizes = days.map(terms => (terms.size, terms.first()?.denominator.bit_length() else 0))
  sizes.find(try sizes.sorted().get(days.size / 2))
}

// Whether there's one term for each of these denominators, with one of about the same length.
fn has_lengths_of(terms: [Quantity], bottoms: [Nat]) -> Bool {
  if terms.size != bottoms.size { return false }
  for at, term in terms {
    if not are_similarly_long(term.denominator, bottoms[at]) { return false }
  }

  true
}

fn common_multiple(a: Nat, b: Nat) -> Nat { a.mul(overlap(a, b).only_right) }
