// Why a product can be put in lowest terms without a gcd of the whole result.

part of lowest_terms

// A product is in lowest terms once each numerator is canceled against the other's denominator.
pub proof fn cross_cancels(a: Fraction, b: Fraction, first: Fraction, second: Fraction) {
  require a.top >= 0, a.bottom > 0, b.top >= 0, b.bottom > 0
  require first.top >= 0, first.bottom > 0, first.equals(Fraction { top: a.top, bottom: b.bottom })
  require second.top >= 0,
    second.bottom > 0,
    second.equals(Fraction { top: b.top, bottom: a.bottom })

  claim first.times(second).equals(a.times(b))
  claim if is_lowest(a) and is_lowest(b) and is_lowest(first) and is_lowest(second) {
    is_lowest(first.times(second))
  }

  if is_lowest(a) and is_lowest(b) and is_lowest(first) and is_lowest(second) {
    from_first = canceled(Fraction { top: a.top, bottom: b.bottom }, first)
    from_second = canceled(Fraction { top: b.top, bottom: a.bottom }, second)
    factors_are_coprime(first.top, from_first, second.bottom, from_second)
    factors_are_coprime(second.top, from_second, first.bottom, from_first)
    product_is_coprime(first.top, first.bottom, second.bottom)
    product_is_coprime(second.top, first.bottom, second.bottom)

    // Each top is coprime to the whole bottom, and so their product is too.
    bottom = first.bottom * second.bottom
    flips(first.top, bottom)
    flips(second.top, bottom)
    product_is_coprime(bottom, first.top, second.top)
    flips(bottom, first.top * second.top)
  }
}

// The rest follows from Bezout's identity: two numbers are coprime just when some multiples of them
// add up to 1.

spec data Weights { first: Int, second: Int }

spec fn weights_of(a: Int, b: Int) -> Weights {
  opaque

  decreases max(b, 0)
  claim a * result.first + b * result.second == gcd(a, b)

  if a < 0 or b <= 0 { return Weights { first: 1, second: 0 } }
  next = weights_of(b, a % b)
  Weights { first: next.second, second: next.first - a / b * next.second }
}

proof fn coprime_by_weights(a: Int, b: Int, first: Int, second: Int) {
  require a >= 0, b >= 0, a * first + b * second == 1
  decreases b

  claim gcd(a, b) == 1

  if b > 0 { coprime_by_weights(b, a % b, second + a / b * first, first) }
}

// The factor that was canceled to put a fraction in lowest terms.
spec fn canceled(before: Fraction, after: Fraction) -> Int {
  opaque

  claim if after.equals(before) and gcd(after.top, after.bottom) == 1 {
    before.top == after.top * result and before.bottom == after.bottom * result
  }

  weights = weights_of(after.top, after.bottom)
  before.top * weights.first + before.bottom * weights.second
}

proof fn flips(a: Int, b: Int) {
  require a >= 0, b >= 0

  claim if gcd(a, b) == 1 { gcd(b, a) == 1 }
}

proof fn factors_are_coprime(a: Int, rest_of_a: Int, b: Int, rest_of_b: Int) {
  require a >= 0, b >= 0, gcd(a * rest_of_a, b * rest_of_b) == 1

  claim gcd(a, b) == 1

  weights = weights_of(a * rest_of_a, b * rest_of_b)
  coprime_by_weights(a, b, rest_of_a * weights.first, rest_of_b * weights.second)
}

proof fn product_is_coprime(a: Int, b: Int, c: Int) {
  require a >= 0, b >= 0, c >= 0, gcd(a, b) == 1, gcd(a, c) == 1

  claim gcd(a, b * c) == 1

  of_b = weights_of(a, b)
  of_c = weights_of(a, c)
  coprime_by_weights(a, b * c, of_b.first + b * of_b.second * of_c.first, of_b.second * of_c.second)
}
