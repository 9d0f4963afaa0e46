// Adds up what a part's parents need of it. This is also the way into the code for long numbers.
//
// A Quantity is always in lowest terms, which takes a gcd after each step. That's quick if either
// number is short, but a gcd of two long numbers takes far longer than the step itself. So these
// files give the same answers as Quantity's own arithmetic, with fewer long gcds:
// - Long numbers meet in two jobs: adding up a part's demand, which is here, and carrying what's
//   left of it from day to day, which is in carrying.stet.
// - Both jobs use the RunningTotal of running_total.stet, which is only reduced at the end. The
//   totals of many days can then share one gcd.
// - common_denominator.stet speeds up this file's sums, when many days have much the same terms.
// - factors.stet is beneath them all, and beneath Quantity. It has the gcds of whole numbers.
//
// A test of a number's length only chooses a route, so changing one can change the speed but not
// an answer. test/gcds_per_row.stet limits the gcds that are left.

import big { bit_size }
import ./common_denominator { CommonDenominator }
import ./exact_terms { is_sum, sum_after, sum_grows, sum_of }
import ./factors { long_bits }
import ./fraction { same_sum, same_value }
import ./quantity { Quantity }
import ./running_total { RunningTotal, group_size, most_growth, reduced_magnitudes }

// What a part's parents need of it on one day, and what that comes to.
pub data DayTerms { day: Int, terms: List<Quantity> }
pub data DaySum { day: Int, sum: Quantity }

pub fn sum(take terms: List<Quantity>) -> Quantity {
  claim is_sum(result.value(), old terms)

  if not has_several_long(terms) { return added_in_turn(terms) }

  // To a plan, all demand is on one day.
  var sums = sum_long_and_short([DayTerms { day: 0, terms }])
  only = sums.pop() else panic("one day has one sum")
  only.sum
}

// Returns each day's sum. Days with long terms share the work where they can.
pub fn sum_each(days: [DayTerms]) -> List<DaySum> {
  claim are_sums_of(result, days)

  var sums = List<DaySum>()
  for group in 0..days.size.ceil_div(group_size) {
    together = days[group * group_size..].first_items(group_size)
    if together.any(each => has_several_long(each.terms)) {
      sums.append(sum_long_and_short(together))
    } else {
      sums.append(together.map(each => DaySum { day: each.day, sum: added_in_turn(each.terms) }))
    }
  }

  sums
}

// Each day's long terms are reduced just once, at the end. Its short ones are added apart from
// them, where each is quick to reduce.
fn sum_long_and_short(days: [DayTerms]) -> List<DaySum> {
  claim are_sums_of(result, days)

  long = days.map(each => long_terms(each.terms))
  common = CommonDenominator.find(long)
  running = long.map(terms => common?.total_of(terms) else running_total_of(terms))
  long_sums = reduced_magnitudes(running)
  prove every at, each in long_sums { is_sum(each.value(), long[at]) } by {
    same_value(each.value(), running[at].value(), sum_of(long[at]))
  }

  List.filled_by(days.size, at => {
    DaySum { day: days[at].day, sum: with_short_terms(long_sums[at], days[at].terms) }
  })
}

pub spec fn are_sums_of(sums: [DaySum], days: [DayTerms]) -> Bool {
  sums.size == days.size and every at, each in days {
    sums[at].day == each.day and is_sum(sums[at].sum.value(), each.terms)
  }
}

// With only one long term, no two long numbers meet, so plain addition is quick.
fn has_several_long(terms: [Quantity]) -> Bool { terms.count(is_long) >= 2 }

fn is_long(term: Quantity) -> Bool {
  claim result == has_long_bottom(term)

  term.denominator.bit_length() >= long_bits
}

fn long_terms(terms: [Quantity]) -> List<Quantity> {
  claim result == terms.filter(term => has_long_bottom(term))

  terms.filter(term => is_long(term))
}

fn with_short_terms(long_sum: Quantity, terms: [Quantity]) -> Quantity {
  spec long = terms.filter(term => has_long_bottom(term))

  claim if is_sum(long_sum.value(), long) { is_sum(result.value(), terms) }

  short = terms.filter(term => not is_long(term))
  short_sum = added_in_turn(short)
  both = long_sum.add(short_sum)
  proof if is_sum(long_sum.value(), long) {
    total_splits(terms)
    same_sum(both.value(), long_sum.value(), sum_of(long), short_sum.value(), sum_of(short))
  }

  both
}

fn added_in_turn(terms: [Quantity]) -> Quantity {
  claim is_sum(result.value(), terms)

  var so_far = Quantity(0)
  for at, term in terms {
    // The running sum is the exact total of the terms so far.
    invariant is_sum(so_far.value(), terms[..at])

    next = so_far.add(term)
    proof sum_grows(terms[..at + 1], so_far.value(), next.value())
    so_far = next
  }

  so_far
}

fn running_total_of(terms: [Quantity]) -> RunningTotal {
  claim is_sum(result.value(), terms) and result.value().top >= 0

  var so_far = RunningTotal(Quantity(0))
  for at, term in terms {
    invariant is_sum(so_far.value(), terms[..at]) and so_far.value().top >= 0

    // Terms that cancel each other would otherwise pile up a denominator that none of them needs.
    is_too_long = so_far.has_put_off(most_growth * term.denominator.bit_length())
    if is_too_long or so_far.has_canceled_out() {
      so_far = RunningTotal(so_far.reduced_magnitude())
    }

    spec before = so_far.value()
    so_far.add(term)
    proof sum_grows(terms[..at + 1], before, so_far.value())
  }

  so_far
}

// The rest is the proof that long and short terms can be added up apart.

spec fn has_long_bottom(term: Quantity) -> Bool { bit_size(term.denominator.value()) >= long_bits }

proof fn total_splits(terms: [Quantity]) {
  spec long = terms.filter(term => has_long_bottom(term))
  spec short = terms.filter(term => not has_long_bottom(term))

  decreases terms.size

  claim sum_of(terms) == sum_of(long).plus(sum_of(short))

  if terms.last() is some(last) {
    front = terms[..terms.size - 1]
    total_splits(front)
    front_long = front.filter(term => has_long_bottom(term))
    front_short = front.filter(term => not has_long_bottom(term))
    sum_after(front, last)
    if has_long_bottom(last) {
      prove long == front_long + [last] and short == front_short
      sum_after(front_long, last)
    } else {
      prove long == front_long and short == front_short + [last]
      sum_after(front_short, last)
    }
  }
}
