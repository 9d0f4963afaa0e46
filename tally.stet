// Running totals, one for each part.

import ./fraction { Fraction, same_sum, total, total_grows, whole }
import ./quantity { Quantity }
import ./totals { term_grows }

// Adds to a part's total, which starts at zero.
pub fn add<Part: Key + Copy + Owned>(edit totals: Map<Part, Quantity>, part: Part, more: Quantity) {
  claim has_grown(old totals, totals, part, more)
  claim total_of(totals).equals(total_of(old totals).plus(more.value()))

  spec before = totals
  totals[part] = if totals.get(part) is some(sum) { sum.add(more) } else { more }
  proof if before.position(part) is some(at) {
    prove terms_of(totals) == terms_of(before).with_item_at(at, totals[part].value())
    term_grows(terms_of(before), at, more.value(), totals[part].value())
  } else {
    prove terms_of(totals) == terms_of(before) + [more.value()]
  }
}

// Whether this part's total has grown by `more`, and the others are as they were.
pub spec fn has_grown<Part: Key>(
  before: Map<Part, Quantity>,
  after: Map<Part, Quantity>,
  part: Part,
  more: Quantity,
) -> Bool {
  after.get(part) is some(sum)
    and sum.value().equals(value_or_zero(before.get(part)).plus(more.value()))
    and every other: Part {
      other == part or identical(after.get(other), before.get(other))
    }
}

pub spec fn terms_of<K: Key>(amounts: Map<K, Quantity>) -> [Fraction] {
  amounts.values().map(amount => amount.value())
}

pub spec fn total_of<K: Key>(amounts: Map<K, Quantity>) -> Fraction { total(terms_of(amounts)) }

pub spec fn value_or_zero(held: Quantity?) -> Fraction {
  if held is some(sum) { sum.value() } else { whole(0) }
}

// Whether `held` is the total of these terms, or none if there aren't any.
pub spec fn is_total_of(held: Quantity?, terms: [Fraction]) -> Bool {
  opaque

  (held is none) == (terms.size == 0) and value_or_zero(held).equals(total(terms))
}

pub proof fn stays_total(held: Quantity?, terms: [Fraction], more: Quantity, next: Quantity) {
  require is_total_of(held, terms), next.value().equals(value_or_zero(held).plus(more.value()))

  claim is_total_of(next, terms + [more.value()])

  total_grows(terms, value_or_zero(held), more.value(), next.value())
}

pub spec fn is_sum(amount: Fraction, terms: [Quantity]) -> Bool {
  opaque

  amount.equals(sum_of(terms))
}

pub spec fn sum_of(terms: [Quantity]) -> Fraction {
  claim result.bottom > 0

  total(terms.map(term => term.value()))
}

// Adding the last term to the sum of the others gives the sum of them all.
pub proof fn sum_grows(terms: [Quantity], before: Fraction, after: Fraction) {
  spec end = terms.size - 1

  require end >= 0, before.bottom > 0, is_sum(before, terms[..end])
  require after.equals(before.plus(terms[end].value()))

  claim is_sum(after, terms)

  sum_after(terms[..end], terms[end])
  same_sum(after, before, sum_of(terms[..end]), terms[end].value(), terms[end].value())
}

pub proof fn sum_after(terms: [Quantity], last: Quantity) {
  claim sum_of(terms + [last]) == sum_of(terms).plus(last.value())

  prove (terms + [last]).map(term => term.value())
    == terms.map(term => term.value()) + [last.value()]
}

pub spec fn is_product(needed: Quantity?, planned: Quantity, per_unit: Quantity) -> Bool {
  opaque

  value_or_zero(needed).equals(planned.value().times(per_unit.value()))
}
