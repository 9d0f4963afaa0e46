// How to keep track of what a fraction may have to cancel, without working out its gcd.

part of lowest_terms

// Whether `n` is a multiple of the top plus a multiple of the bottom. If so, all that can cancel
// from the fraction divides `n`. The top may be negative.
pub spec fn is_combination(n: Int, of: Fraction) -> Bool {
  opaque

  weights = weights_for(n, of)
  of.bottom >= 0 and of.top * weights.first + of.bottom * weights.second == n
}

// Dividing by a combination leaves no common factor.
pub proof fn combination_cancels(common: Int, of: Fraction, left: Fraction) {
  require common > 0, left.top >= 0, left.bottom >= 0
  require of.top == left.top * common, of.bottom == left.bottom * common

  claim if is_combination(common, of) { is_lowest(left) }

  if is_combination(common, of) {
    weights = weights_for(common, of)
    coprime_by_weights(left.top, left.bottom, weights.first, weights.second)
  }
}

pub proof fn gcd_is_combination(a: Int, b: Int) {
  require b >= 0

  claim is_combination(gcd(a, b), Fraction { top: a, bottom: b })

  weights = weights_of(a, b)
  by_weights(gcd(a, b), Fraction { top: a, bottom: b }, weights.first, weights.second)
}

pub proof fn lowest_has_one(of: Fraction) {
  require of.bottom >= 0

  claim if is_lowest(of) { is_combination(1, of) }
}

pub proof fn either_sign(n: Int, of: Fraction, other: Fraction) {
  require is_combination(n, of),
    other.bottom == of.bottom,
    other.top == of.top or other.top == -of.top

  claim is_combination(n, other)
}

// A combination of two combinations is one too.
pub proof fn combines_through(n: Int, a: Int, b: Int, of: Fraction) {
  require is_combination(n, Fraction { top: a, bottom: b })
  require is_combination(a, of), is_combination(b, of)

  claim is_combination(n, of)

  weights = weights_for(n, Fraction { top: a, bottom: b })
  combine(n, of, a, weights.first, b, weights.second)
}

// Adding a term that's in lowest terms lets no more cancel than what the two bottoms share. `only`
// has what's left of them without that.
pub proof fn sum_has_combination(
  a: Fraction,
  bound: Int,
  term: Fraction,
  shared: Int,
  only: Fraction,
  sum: Fraction,
) {
  require is_combination(bound, a), is_combination(1, term), is_combination(1, only)
  require a.bottom == only.top * shared, term.bottom == only.bottom * shared
  require sum.top == a.top * only.bottom + term.top * only.top
  require sum.bottom == a.bottom * only.bottom, sum.bottom >= 0

  claim is_combination(bound * shared, sum)

  // It holds once it's multiplied by the square of either side's own factor.
  p = only.top
  q = only.bottom
  x = weights_for(bound, a)
  y = weights_for(1, term)
  by_weights(
    bound * shared * q * q,
    sum,
    x.first * shared * q,
    x.second * shared * q - term.top * x.first,
  )
  by_weights(shared * p * p, sum, y.first * shared * p, y.second * shared * p - a.top * y.first)

  u = weights_for(1, only).first
  v = weights_for(1, only).second
  for_p = u * u * (p * u + 3 * q * v)
  for_q = v * v * (q * v + 3 * p * u)

  // Those squares are coprime, as cubing `p * u + q * v == 1` shows.
  prove p * p * for_p + q * q * for_q == 1
  combine(bound * shared, sum, bound * shared * q * q, for_q, shared * p * p, bound * for_p)
}

// If only `shared` can cancel from a fraction, it's enough to reduce the top against that, which
// gives `part`.
pub proof fn stays_lowest(of: Fraction, shared: Int, unshared: Int, part: Fraction) {
  spec before = Fraction { top: of.top, bottom: shared }
  spec after = Fraction { top: part.top, bottom: part.bottom * unshared }

  require shared > 0, unshared > 0, of.bottom == shared * unshared
  require part.top >= 0, part.bottom > 0, part.equals(before)

  claim if is_lowest(part) and is_combination(shared, of) { is_lowest(after) }

  if is_lowest(part) and is_combination(shared, of) {
    common = canceled(before, part)
    weights = weights_of(part.top, part.bottom)
    by_weights(of.top, of, 1, 0)
    combine(common, of, of.top, weights.first, shared, weights.second)
    combination_cancels(common, of, after)
  }
}

// Take a bottom that has only twos and fives besides what's in `limit`. If one more ten than that
// finds no more to cancel, then no number of them would.
pub proof fn tens_run_out(
  of: Fraction,
  limit: Int,
  twos: Int,
  fives: Int,
  common: Int,
  spare: Int,
) {
  spec probe = gcd(of.bottom, 10 * limit)

  require of.bottom >= 0, is_combination(limit * power(5, fives) * power(2, twos), of)
  require common == gcd(of.top, probe), limit == common * spare

  claim is_combination(common, of)

  outer = weights_of(of.top, probe)
  inner = weights_of(of.bottom, 10 * limit)
  extra = outer.second * inner.second
  near = common - 10 * limit * extra
  by_weights(near, of, outer.first, outer.second * inner.first)

  // So `limit` times a number that has no two or five in it is a combination.
  tens = extra * spare
  combine(
    limit * power(5, fives) * (1 - 2 * (5 * tens)),
    of,
    near,
    spare * power(5, fives),
    near,
    0,
  )
  drop_power(limit * power(5, fives), of, 2, twos, 5 * tens)
  combine(limit * (1 - 5 * (2 * tens)), of, near, spare, near, 0)
  drop_power(limit, of, 5, fives, 2 * tens)
  combine(common, of, near, 1, limit, 10 * extra)
}

proof fn drop_power(n: Int, of: Fraction, base: Int, exponent: Int, k: Int) {
  require is_combination(n * power(base, exponent), of), is_combination(n * (1 - base * k), of)
  decreases max(exponent, 0)

  claim is_combination(n, of)

  if exponent > 0 {
    lower = power(base, exponent - 1)
    combine(n * lower, of, n * (1 - base * k), lower, n * power(base, exponent), k)
    drop_power(n, of, base, exponent - 1, k)
  }
}

pub proof fn combine(n: Int, of: Fraction, a: Int, times_a: Int, b: Int, times_b: Int) {
  require is_combination(a, of), is_combination(b, of), n == a * times_a + b * times_b

  claim is_combination(n, of)

  x = weights_for(a, of)
  y = weights_for(b, of)
  by_weights(n, of, x.first * times_a + y.first * times_b, x.second * times_a + y.second * times_b)
}

pub proof fn by_weights(n: Int, of: Fraction, first: Int, second: Int) {
  require of.bottom >= 0, n == of.top * first + of.bottom * second

  claim is_combination(n, of)

  sign = if of.top < 0 { -1 } else { 1 }
  common = gcd(sign * of.top, of.bottom)
  left = without_gcd(sign * of.top, of.bottom)
  count = sign * left.top * first + left.bottom * second
  if common != 0 { divides_evenly(n, common, count) }
}

proof fn divides_evenly(n: Int, divisor: Int, count: Int) {
  require divisor != 0, n == divisor * count

  claim n / divisor * divisor == n
}

spec fn weights_for(n: Int, of: Fraction) -> Weights {
  opaque

  spec factor = gcd(if of.top < 0 { -of.top } else { of.top }, of.bottom)

  claim of.top * result.first + of.bottom * result.second
    == if factor == 0 { 0 } else { n / factor * factor }

  sign = if of.top < 0 { -1 } else { 1 }
  common = gcd(sign * of.top, of.bottom)
  count = if common == 0 { 0 } else { n / common }
  weights = weights_of(sign * of.top, of.bottom)
  Weights { first: sign * weights.first * count, second: weights.second * count }
}

spec fn without_gcd(a: Int, b: Int) -> Fraction {
  opaque

  decreases max(b, 0)
  claim if a >= 0 and b >= 0 {
    a == result.top * gcd(a, b) and b == result.bottom * gcd(a, b)
  }

  if a < 0 or b <= 0 { return Fraction { top: 1, bottom: 0 } }
  next = without_gcd(b, a % b)
  Fraction { top: a / b * next.top + next.bottom, bottom: next.top }
}
