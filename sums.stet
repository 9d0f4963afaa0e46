// Adds up what a part's parents need of it.

import ./common_denominator { CommonDenominator }
import ./factors { long_bits }
import ./fraction { Fraction, same_sum, total, total_grows }
import ./quantity { Quantity }
import ./running_total { RunningTotal, group_size, most_growth, reduce_together }

pub fn sum(terms: [Quantity]) -> Quantity {
  claim is_sum(result.value(), terms)

  if terms.count(is_long) < 2 { return added_in_turn(terms) }
  with_short_terms(running_total_of(long_terms(terms)).reduced(), terms)
}

// Returns each day's sum. Days with long terms share the work where they can.
pub fn sum_each(days: [List<Quantity>]) -> List<Quantity> {
  claim result.size == days.size and every at, terms in days { is_sum(result[at].value(), terms) }

  var sums = List<Quantity>()
  while sums.size < days.size {
    sums.append(sum_together(days[sums.size..].first_items(group_size)))
  }

  sums
}

fn sum_together(days: [List<Quantity>]) -> List<Quantity> {
  claim result.size == days.size and every at, terms in days { is_sum(result[at].value(), terms) }

  if days.all(terms => terms.count(is_long) < 2) { return days.map(terms => sum(terms)) }
  long = days.map(terms => long_terms(terms))
  common = CommonDenominator.find(long)
  long_sums =
    reduce_together(long.map(terms => common?.total_of(terms) else running_total_of(terms)))
  List.filled_by(days.size, at => with_short_terms(long_sums[at], days[at]))
}

pub spec fn is_sum(amount: Fraction, terms: [Quantity]) -> Bool {
  amount.equals(total(terms.map(term => term.value())))
}

fn is_long(term: Quantity) -> Bool { term.denominator.bit_length() >= long_bits }

fn long_terms(terms: [Quantity]) -> List<Quantity> { terms.filter(term => is_long(term)) }

fn with_short_terms(long_sum: Quantity, terms: [Quantity]) -> Quantity {
  long_sum.add(added_in_turn(terms.filter(term => not is_long(term))))
}

fn added_in_turn(terms: [Quantity]) -> Quantity {
  claim is_sum(result.value(), terms)

  var so_far = Quantity(0)
  for at, term in terms {
    invariant is_sum(so_far.value(), terms[..at])

    next = so_far.add(term)
    proof total_grows(
      terms[..at].map(each => each.value()),
      so_far.value(),
      term.value(),
      next.value(),
    )
    so_far = next
  }

  so_far
}

fn running_total_of(terms: [Quantity]) -> RunningTotal {
  claim is_sum(result.value(), terms) and result.value().top >= 0

  var so_far = RunningTotal(Quantity(0))
  for at, term in terms {
    invariant is_sum(so_far.value(), terms[..at]) and so_far.value().top >= 0

    // Terms that cancel each other would otherwise pile up a denominator that none of them needs.
    is_too_long = so_far.has_put_off(most_growth * term.denominator.bit_length())
    if is_too_long or so_far.has_canceled_out() { so_far = RunningTotal(so_far.reduced()) }

    spec before = so_far.value()
    so_far.add(term)
    proof total_grows(terms[..at].map(each => each.value()), before, term.value(), so_far.value())
  }

  so_far
}
