// Lemmas about how a total of fractions can be split up, reordered and scaled.

part of fraction

pub spec fn are_valid(terms: [Fraction]) -> Bool {
  every term in terms { term.bottom > 0 }
}

// Any one term can be added last.
pub proof fn total_without(terms: [Fraction], at: Int) {
  require are_valid(terms), 0 <= at < terms.size
  decreases terms.size

  claim total(terms).equals(total(terms.without(at)).plus(terms[at]))

  front = terms[..terms.size - 1]
  last = terms[terms.size - 1]
  if at < terms.size - 1 {
    total_without(front, at)

    // Taking out an earlier term leaves the last one at the end.
    prove terms.without(at) == front.without(at) + [last]
    rest = total(front.without(at))
    prove total(terms.without(at)) == rest.plus(last)
  }
}

// A total grows by as much as one of its terms does.
pub proof fn term_grows(terms: [Fraction], at: Int, more: Fraction, grown: Fraction) {
  require are_valid(terms), 0 <= at < terms.size, more.bottom > 0, grown.bottom > 0
  require grown.equals(terms[at].plus(more))

  claim total(terms.with_item_at(at, grown)).equals(total(terms).plus(more))

  after = terms.with_item_at(at, grown)
  rest = total(terms.without(at))
  total_without(terms, at)
  total_without(after, at)
  same_sum(total(after), rest, rest, grown, terms[at].plus(more))
  same_sum(total(after), rest.plus(terms[at]), total(terms), more, more)
}

pub proof fn total_of_equals(a: [Fraction], b: [Fraction]) {
  require are_valid(a), are_valid(b), a.size == b.size, every i, term in a { term.equals(b[i]) }

  claim total(a).equals(total(b))

  total_of_products(a, b, whole(1))
}

pub proof fn total_of_sums(sums: [Fraction], a: [Fraction], b: [Fraction]) {
  require are_valid(sums), are_valid(a), are_valid(b), sums.size == a.size, sums.size == b.size
  require every i, sum in sums { sum.equals(a[i].plus(b[i])) }
  decreases sums.size

  claim total(sums).equals(total(a).plus(total(b)))

  if sums.size > 0 {
    end = sums.size - 1
    total_of_sums(sums[..end], a[..end], b[..end])
    same_sum(
      total(sums),
      total(sums[..end]),
      total(a[..end]).plus(total(b[..end])),
      sums[end],
      a[end].plus(b[end]),
    )
  }
}

pub proof fn total_of_products(products: [Fraction], terms: [Fraction], factor: Fraction) {
  require are_valid(products), are_valid(terms), factor.bottom > 0, products.size == terms.size
  require every i, product in products { product.equals(terms[i].times(factor)) }
  decreases terms.size

  claim total(products).equals(total(terms).times(factor))

  if terms.size > 0 {
    end = terms.size - 1
    total_of_products(products[..end], terms[..end], factor)
  }
}

// Whether each term that isn't zero has a key to itself, and the other list has an equal term with
// that key.
pub spec fn is_matched<K: Exact>(
  keys: [K],
  terms: [Fraction],
  other_keys: [K],
  others: [Fraction],
) -> Bool {
  are_valid(terms)
    and keys.size == terms.size
    and other_keys.size == others.size
    and (every j in 0..terms.size {
      every i in 0..j {
        terms[i].top == 0 or terms[j].top == 0 or not identical(keys[i], keys[j])
      }
    })
    and every i, term in terms {
      term.top == 0 or any j, other in others {
        identical(keys[i], other_keys[j]) and other.top != 0 and term.equals(other)
      }
    }
}

// A total doesn't depend on the order of its terms, or on those that are zero.
pub proof fn same_totals<K: Exact>(a_keys: [K], a: [Fraction], b_keys: [K], b: [Fraction]) {
  require is_matched(a_keys, a, b_keys, b), is_matched(b_keys, b, a_keys, a)
  decreases a.size

  claim total(a).equals(total(b))

  if a.size == 0 {
    prove total(b).top == 0 by { total_of_zeros(b) }
  } else {
    end = a.size - 1
    if a[end].top == 0 {
      same_totals(a_keys[..end], a[..end], b_keys, b)
    } else {
      prove every at in 0..b.size {
        if identical(a_keys[end], b_keys[at]) and b[at].top != 0 and a[end].equals(b[at]) {
          total(a).equals(total(b))
        }
      } by {
        same_totals(a_keys.without(end), a.without(end), b_keys.without(at), b.without(at))
        total_without(a, end)
        total_without(b, at)
        same_value(total(a), total(b.without(at)).plus(b[at]), total(b))
      }
    }
  }
}

pub proof fn total_of_zeros(terms: [Fraction]) {
  require every term in terms { term.top == 0 }

  claim total(terms).top == 0

  if terms.size > 0 { total_of_zeros(terms[..terms.size - 1]) }
}
