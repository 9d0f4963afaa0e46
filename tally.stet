// Keeps a Map of totals, such as one for each part or for each day. Each is a plain Quantity.

import ./exact_terms { value_or_zero }
import ./fraction { Fraction, term_grows, total, total_grows }
import ./quantity { Quantity }

// Adds to the total for this key, which starts at zero.
pub fn add<K: Key + Copy + Owned>(edit totals: Map<K, Quantity>, key: K, more: Quantity) {
  claim has_grown(old totals, totals, key, more)
  claim total_of(totals).equals(total_of(old totals).plus(more.value()))

  spec before = totals
  totals[key] = if totals.get(key) is some(sum) { sum.add(more) } else { more }
  proof if before.position(key) is some(at) {
    prove terms_of(totals) == terms_of(before).with_item_at(at, totals[key].value())
    term_grows(terms_of(before), at, more.value(), totals[key].value())
  } else {
    prove terms_of(totals) == terms_of(before) + [more.value()]
  }
}

// Whether this key's total has grown by `more`, and the others are as they were.
pub spec fn has_grown<K: Key>(
  before: Map<K, Quantity>,
  after: Map<K, Quantity>,
  key: K,
  more: Quantity,
) -> Bool {
  after.get(key) is some(sum)
    and sum.value().equals(value_or_zero(before.get(key)).plus(more.value()))
    and every other: K {
      other == key or identical(after.get(other), before.get(other))
    }
}

pub spec fn terms_of<K: Key>(amounts: Map<K, Quantity>) -> [Fraction] {
  amounts.values().map(amount => amount.value())
}

pub spec fn total_of<K: Key>(amounts: Map<K, Quantity>) -> Fraction { total(terms_of(amounts)) }

// Whether `held` is the total of these terms, or none if there aren't any.
pub spec fn is_total_of(held: Quantity?, terms: [Fraction]) -> Bool {
  opaque

  (held is none) == (terms.size == 0) and value_or_zero(held).equals(total(terms))
}

pub proof fn stays_total(held: Quantity?, terms: [Fraction], more: Quantity, next: Quantity) {
  require is_total_of(held, terms), next.value().equals(value_or_zero(held).plus(more.value()))

  claim is_total_of(next, terms + [more.value()])

  total_grows(terms, value_or_zero(held), more.value(), next.value())
}
