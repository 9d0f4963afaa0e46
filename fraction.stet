// Schoolbook fractions, which the package's claims are written in. Nothing here is compiled.

part proofs/fraction_totals

// The bottom is meant to be positive. A Fraction needn't be in lowest terms, so compare two of them
// with `equals` and not with ==.
pub spec data Fraction { top: Int, bottom: Int }

pub spec fn whole(n: Int) -> Fraction { Fraction { top: n, bottom: 1 } }

pub spec fn Fraction.equals(self, other: Fraction) -> Bool {
  @top * other.bottom == other.top * @bottom
}

pub spec fn Fraction.is_below(self, other: Fraction) -> Bool {
  @top * other.bottom < other.top * @bottom
}

pub spec fn Fraction.plus(self, other: Fraction) -> Fraction {
  Fraction { top: @top * other.bottom + other.top * @bottom, bottom: @bottom * other.bottom }
}

pub spec fn Fraction.minus(self, other: Fraction) -> Fraction {
  Fraction { top: @top * other.bottom - other.top * @bottom, bottom: @bottom * other.bottom }
}

pub spec fn Fraction.times(self, other: Fraction) -> Fraction {
  Fraction { top: @top * other.top, bottom: @bottom * other.bottom }
}

// Whether this is the smallest whole multiple of `step` that isn't below `exact`.
pub spec fn Fraction.is_rounded_up(self, exact: Fraction, step: Fraction) -> Bool {
  (any count: Whole { @equals(whole(count.number).times(step)) })
    and not @is_below(exact)
    and @minus(step).is_below(exact)
}

pub spec fn Fraction.is_multiple_of(self, step: Fraction) -> Bool {
  any count: Whole { @equals(whole(count.number).times(step)) }
}

// An Int in an `any` has only 64 bits, and this has no limit.
pub spec data Whole { number: Int }

pub spec fn total(terms: [Fraction]) -> Fraction {
  claim if every term in terms { term.bottom > 0 } { result.bottom > 0 }

  last = terms.last() else return whole(0)
  total(terms[..terms.size - 1]).plus(last)
}

// A running sum stays equal to the total of its terms when one more is added.
pub proof fn total_grows(terms: [Fraction], sum: Fraction, term: Fraction, next: Fraction) {
  require sum.bottom > 0, term.bottom > 0
  require sum.equals(total(terms)), next.equals(sum.plus(term))

  claim next.equals(total(terms + [term]))

  prove total(terms + [term]) == total(terms).plus(term)
}

// A total of terms that aren't negative is above zero just when one of them is.
pub proof fn total_has_term(terms: [Fraction]) {
  require every term in terms { term.top >= 0 and term.bottom > 0 }

  claim total(terms).top >= 0 and (total(terms).top > 0) == any term in terms { term.top > 0 }

  if terms.size > 0 { total_has_term(terms[..terms.size - 1]) }
}

pub proof fn same_value(a: Fraction, b: Fraction, c: Fraction) {
  require b.bottom > 0, a.equals(b), b.equals(c)

  claim a.equals(c)
}

// Equal fractions can stand in for each other in a comparison.
pub proof fn same_order(a: Fraction, like_a: Fraction, b: Fraction) {
  require a.bottom > 0, like_a.bottom > 0, b.bottom > 0, a.equals(like_a)

  claim a.is_below(b) == like_a.is_below(b) and b.is_below(a) == b.is_below(like_a)
}

pub proof fn same_sign(a: Fraction, like_a: Fraction) {
  require a.bottom > 0, like_a.bottom > 0, a.equals(like_a)

  claim (a.top > 0) == (like_a.top > 0) and (a.top == 0) == (like_a.top == 0)
}

// Equal fractions can stand in for each other in a sum.
pub proof fn same_sum(sum: Fraction, a: Fraction, like_a: Fraction, b: Fraction, like_b: Fraction) {
  require a.bottom > 0, b.bottom > 0, a.equals(like_a), b.equals(like_b), sum.equals(a.plus(b))

  claim sum.equals(like_a.plus(like_b))
}

// Equal fractions can stand in for each other in what's left after a gain and a loss.
pub proof fn same_balance(
  left: Fraction,
  a: Fraction,
  like_a: Fraction,
  gain: Fraction,
  loss: Fraction,
) {
  require a.bottom > 0,
    gain.bottom > 0,
    loss.bottom > 0,
    a.equals(like_a),
    left.equals(a.plus(gain).minus(loss))

  claim left.equals(like_a.plus(gain).minus(loss))
}

// Equal fractions can stand in for each other in a product.
pub proof fn same_product(
  product: Fraction,
  a: Fraction,
  like_a: Fraction,
  b: Fraction,
  like_b: Fraction,
) {
  require a.bottom > 0, b.bottom > 0, a.equals(like_a), b.equals(like_b), product.equals(a.times(b))

  claim product.equals(like_a.times(like_b))
}

// Rounding up the number of steps rounds up the fraction.
pub proof fn rounds_up(rounded: Fraction, count: Whole, exact: Fraction, step: Fraction) {
  spec multiple = whole(count.number).times(step)
  spec divisor = exact.bottom * step.top

  require rounded.bottom > 0, exact.bottom > 0, step.bottom > 0, rounded.equals(multiple)
  require (count.number - 1) * divisor < exact.top * step.bottom <= count.number * divisor

  claim rounded.is_rounded_up(exact, step)
}
