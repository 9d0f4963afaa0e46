// How claims say that an amount is exactly the sum or the product of some quantities. Nothing here
// is compiled.

import ./fraction { Fraction, same_sum, total, whole }
import ./quantity { Quantity }

pub spec fn value_or_zero(held: Quantity?) -> Fraction {
  if held is some(sum) { sum.value() } else { whole(0) }
}

pub spec fn is_sum(amount: Fraction, terms: [Quantity]) -> Bool {
  opaque

  amount.equals(sum_of(terms))
}

pub spec fn sum_of(terms: [Quantity]) -> Fraction {
  claim result.bottom > 0

  total(terms.map(term => term.value()))
}

// Adding the last term to the sum of the others gives the sum of them all.
pub proof fn sum_grows(terms: [Quantity], before: Fraction, after: Fraction) {
  spec end = terms.size - 1

  require end >= 0, before.bottom > 0, is_sum(before, terms[..end])
  require after.equals(before.plus(terms[end].value()))

  claim is_sum(after, terms)

  sum_after(terms[..end], terms[end])
  same_sum(after, before, sum_of(terms[..end]), terms[end].value(), terms[end].value())
}

pub proof fn sum_after(terms: [Quantity], last: Quantity) {
  claim sum_of(terms + [last]) == sum_of(terms).plus(last.value())

  prove (terms + [last]).map(term => term.value())
    == terms.map(term => term.value()) + [last.value()]
}

pub spec fn is_product(needed: Quantity?, planned: Quantity, per_unit: Quantity) -> Bool {
  opaque

  value_or_zero(needed).equals(planned.value().times(per_unit.value()))
}
