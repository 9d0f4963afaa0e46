// Finds and cancels common factors. A gcd of two long numbers takes as long as a dozen of their
// products, so this does without one where it can.
// sums.stet says how this fits in with the other code for long numbers.

import big { Nat, power }
import ./fraction { Fraction }
import ./lowest_terms {
  by_weights, combination_cancels, combine, combines_through, gcd, gcd_is_combination,
  is_combination, is_library_gcd_right, sum_has_combination, tens_run_out,
}

// The library's gcd is quick enough for a number of fewer bits than this.
pub const long_bits = 512

// Whether both numbers are long, and neither is much longer than the other.
pub fn are_similarly_long(a: Nat, b: Nat) -> Bool {
  shorter = min(a.bit_length(), b.bit_length())
  shorter >= long_bits and 2 * max(a.bit_length(), b.bit_length()) <= 3 * shorter
}

// Returns all that cancels from a fraction.
pub fn common_factor(top: Nat, bottom: Nat) -> Nat {
  claim if is_library_gcd_right() { is_combination(result.value(), over(top, bottom)) }

  // Recognizing a decimal takes a long product, which is slower than a gcd with a far shorter top.
  if long_bits <= bottom.bit_length() <= 8 * top.bit_length() {
    if as_tens(bottom) is some(tens) and decimal_factor(top, bottom, tens) is some(common) {
      return common
    }
  }

  gcd_of(top, bottom)
}

// Returns what each top shares with one bottom. However many there are, it takes just one long gcd,
// unless they have much to cancel.
pub fn common_factors(tops: [Nat], bottom: Nat) -> List<Nat> {
  claim result.size == tops.size
  claim every i, top in tops {
    if is_library_gcd_right() { is_combination(result[i].value(), over(top, bottom)) }
  }

  if as_tens(bottom) is some(tens) {
    return tops.map(top => decimal_factor(top, bottom, tens) else gcd_of(top, bottom))
  }

  shared = shared_with_any(tops, bottom)
  tops.map(top => factor_within(top, bottom, shared))
}

// Returns a multiple of what each top shares with the bottom, leaving out any that are zero.
fn shared_with_any(tops: [Nat], bottom: Nat) -> Nat {
  claim every top in tops {
    if is_library_gcd_right() and top.value() > 0 {
      is_combination(result.value(), over(top, bottom))
    }
  }

  // Whatever one of them shares with the bottom, their product does too.
  var product = Nat.from_u64(1)
  for at, top in tops {
    invariant every each in tops[..at] {
      if each.value() > 0 { is_combination(product.value(), over(each, bottom)) }
    }

    if top.is_zero() { continue }
    division = product.mul(top).div_rem(bottom) else panic("a denominator isn't zero")
    spec rest = division.remainder.value()
    spec times = division.quotient.value()
    proof by_weights(rest, over(top, bottom), product.value(), -times)
    prove every each in tops[..at] {
      if each.value() > 0 { is_combination(rest, over(each, bottom)) }
    } by {
      if each.value() > 0 {
        by_weights(bottom.value(), over(each, bottom), 0, 1)
        combine(rest, over(each, bottom), product.value(), top.value(), bottom.value(), -times)
      }
    }

    product = division.remainder
  }

  shared = gcd_of(product, bottom)
  prove every top in tops {
    if is_library_gcd_right() and top.value() > 0 {
      is_combination(shared.value(), over(top, bottom))
    }
  } by {
    if is_library_gcd_right() and top.value() > 0 {
      by_weights(bottom.value(), over(top, bottom), 0, 1)
      combines_through(shared.value(), product.value(), bottom.value(), over(top, bottom))
    }
  }

  shared
}

// Returns what the top shares with the bottom, given a multiple of that.
fn factor_within(top: Nat, bottom: Nat, multiple: Nat) -> Nat {
  spec given = over(top, bottom)
  spec is_known =
    is_library_gcd_right() and (top.value() == 0 or is_combination(multiple.value(), given))

  claim if is_known { is_combination(result.value(), given) }

  proof by_weights(given.top, given, 1, 0)
  if top.is_zero() { return bottom }
  common = gcd_of(top, multiple)
  proof if is_known {
    combines_through(common.value(), given.top, multiple.value(), given)
  }

  common
}

pub spec fn over(top: Nat, bottom: Nat) -> Fraction {
  Fraction { top: top.value(), bottom: bottom.value() }
}

// Twelve twos and twelve fives. Few tops have more: about one random number in 8,000 does. And with
// a decimal's `rest`, these still fit in two words, so a gcd with them takes about one pass.
const tens_to_try = 1_000_000_000_000

// Finds what cancels from a long decimal by trying just a few twos and fives. It tries one more ten
// than its limit, and returns none if that cancels too, since then there may be more.
fn decimal_factor(top: Nat, bottom: Nat, tens: Tens) -> Nat? {
  spec given = over(top, bottom)

  proved require bottom.value() == tens.value()

  claim if is_library_gcd_right() and result is some(found) { is_combination(found.value(), given) }

  limit = tens.rest.mul(Nat.from_u64(tens_to_try))
  common = gcd_of(top, gcd_of(bottom, Nat.from_u64(10).mul(limit)))
  spare = try exact_quotient(limit, common)
  proof if is_library_gcd_right() {
    multiple = limit.value() * power(5, tens.fives) * power(2, tens.twos)
    by_weights(multiple, given, 0, tens_to_try)
    tens_run_out(given, limit.value(), tens.twos, tens.fives, common.value(), spare.value())
  }

  common
}

// A denominator that's all twos and fives, apart from a short `rest`. That lets in a decimal that's
// been multiplied by a fraction such as 1/3.
data Tens { twos: Size, fives: Size, rest: Nat }

spec fn Tens.value(self) -> Int { @rest.value() * power(5, @fives) * power(2, @twos) }

fn as_tens(number: Nat) -> Tens? {
  claim if result is some(tens) { number.value() == tens.value() }

  // The library's count of zeros isn't proved, so this checks it.
  twos = try Size.of(try number.trailing_zeros())
  odd = number.shr(twos)
  if odd.shl(twos).compare(number) != 0 { return none }

  // Each five takes log2(5) bits, so this leaves about a word for the rest.
  fives =
    try Size.of(try max(odd.bit_length() - 60, 0).mul_div(1_000_000_000, 2_321_928_095, :down))

  // A word's worth of fives turns most other numbers away in one pass.
  _ = try exact_quotient(odd, Nat.from_u64(5).pow(min(fives, 27)))
  Tens { twos, fives, rest: try exact_quotient(odd, Nat.from_u64(5).pow(fives)) }
}

// Returns none if there'd be a remainder.
pub fn exact_quotient(number: Nat, divisor: Nat) -> Nat? {
  claim if result is some(quotient) {
    quotient.value() * divisor.value() == number.value() and divisor.value() > 0
  }

  division = try number.div_rem(divisor)
  if division.remainder.is_zero() { division.quotient } else { none }
}

// What two denominators share, and what's left of each without that.
pub data Overlap { shared: Nat, only_left: Nat, only_right: Nat }

pub spec fn Overlap.only(self) -> Fraction {
  Fraction { top: @only_left.value(), bottom: @only_right.value() }
}

// The fraction that has this top over the lowest common denominator.
pub spec fn Overlap.fraction_of(self, top: Int) -> Fraction {
  Fraction { top, bottom: @shared.value() * @only_left.value() * @only_right.value() }
}

// Whether it's the overlap of these two denominators, and leaves them nothing more in common.
pub spec fn Overlap.is_of(self, left: Int, right: Int) -> Bool {
  left == @only_left.value() * @shared.value()
    and right == @only_right.value() * @shared.value()
    and @only_right.value() > 0
    and if is_library_gcd_right() { is_combination(1, @only()) }
}

// It takes one of two routes to the same answer, for speed. Dividing first saves a pass over a long
// number, but would make adding short fractions up to a third slower.
pub inline fn overlap(left: Nat, right: Nat) -> Overlap {
  claim result.is_of(left.value(), right.value())

  if right.is_zero() { panic("a denominator isn't zero") }
  if right.to_u64() != 1 and left.bit_length() >= long_bits {
    return overlap_by_dividing_first(left, right)
  }

  shared = gcd_of(left, right)
  both = Overlap { only_left: cancel(left, shared), only_right: cancel(right, shared), shared }
  proof nothing_more_is_shared(both, left.value(), right.value())
  both
}

// Takes the gcd's first step itself, since that quotient saves dividing `left` again.
fn overlap_by_dividing_first(left: Nat, right: Nat) -> Overlap {
  claim result.is_of(left.value(), right.value())

  division = left.div_rem(right) else panic("a denominator isn't zero")
  if division.remainder.is_zero() {
    return Overlap { shared: right, only_left: division.quotient, only_right: Nat.from_u64(1) }
  }

  shared = gcd_of(right, division.remainder)
  only_right = cancel(right, shared)
  only_left = if shared.bit_length() < long_bits {
    cancel(left, shared)
  } else {
    division.quotient.mul(only_right).add(cancel(division.remainder, shared))
  }

  both = Overlap { shared, only_left, only_right }

  // Both sides of the gcd are combinations of the two denominators, and so the gcd is one too.
  proof {
    given = over(left, right)
    by_weights(right.value(), given, 0, 1)
    by_weights(division.remainder.value(), given, 1, -division.quotient.value())
    if is_library_gcd_right() {
      combines_through(both.shared.value(), right.value(), division.remainder.value(), given)
    }

    nothing_more_is_shared(both, left.value(), right.value())
  }

  both
}

// Two fractions add up over the overlap of their bottoms. If the term is in lowest terms, no more
// can cancel from the sum than `bound`, which is what could from `a`, times what the bottoms share.
pub proof fn adds_over(both: Overlap, a: Fraction, bound: Int, term: Fraction, sum: Fraction) {
  require both.is_of(a.bottom, term.bottom), sum.bottom == a.bottom * both.only().bottom
  require sum.top == a.top * both.only().bottom + term.top * both.only().top

  claim sum.equals(a.plus(term))
  claim if is_library_gcd_right() and is_combination(bound, a) and is_combination(1, term) {
    is_combination(bound * both.shared.value(), sum)
  }

  if is_library_gcd_right() and is_combination(bound, a) and is_combination(1, term) {
    sum_has_combination(a, bound, term, both.shared.value(), both.only(), sum)
  }
}

proof fn nothing_more_is_shared(both: Overlap, left: Int, right: Int) {
  spec shared = both.shared.value()
  spec given = Fraction { top: left, bottom: right }

  require shared > 0, right > 0
  require left == both.only().top * shared, right == both.only().bottom * shared
  require if is_library_gcd_right() { is_combination(shared, given) }

  claim both.is_of(left, right)

  combination_cancels(shared, given, both.only())
}

pub fn gcd_of(a: Nat, b: Nat) -> Nat {
  claim if is_library_gcd_right() {
    result.value() == gcd(a.value(), b.value())
      and is_combination(result.value(), Fraction { top: a.value(), bottom: b.value() })
  }

  proof gcd_is_combination(a.value(), b.value())

  // The library would make a pass over the other number.
  if a.to_u64() == 1 or b.to_u64() == 1 { return Nat.from_u64(1) }

  a.gcd(b)
}

// The library's gcd isn't proved, so this checks that it leaves no remainder.
pub fn cancel(number: Nat, factor: Nat) -> Nat {
  claim result.value() * factor.value() == number.value() and factor.value() > 0

  if factor.to_u64() == 1 { return number }
  division = number.div_rem(factor) else panic("the gcd of a fraction isn't zero")
  if not division.remainder.is_zero() { panic("a gcd divides both of its numbers") }
  division.quotient
}
