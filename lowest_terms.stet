// What lowest terms are, and why a fraction has only one such form. Nothing here is compiled.

part proofs/combinations, proofs/coprime

import big { Nat, power }
import ./fraction { Fraction }

// Euclid's algorithm.
pub spec fn gcd(a: Int, b: Int) -> Int {
  decreases max(b, 0)

  if a < 0 or b <= 0 { a } else { gcd(b, a % b) }
}

// The library's gcd is several times as fast as Euclid's on long numbers, but it isn't proved. So
// the claims about lowest terms all begin with this, which tests/long_numbers.tests puts to the
// test.
pub spec fn is_library_gcd_right() -> Bool {
  opaque

  every a: Nat {
    every b: Nat {
      if a.gcd(b) returns common { common.value() == gcd(a.value(), b.value()) }
    }
  }
}

pub spec fn is_lowest(fraction: Fraction) -> Bool {
  opaque

  gcd(fraction.top, fraction.bottom) == 1
}

pub proof fn lowest_is_unique(a: Fraction, b: Fraction) {
  require a.top >= 0, a.bottom > 0, b.top >= 0, b.bottom > 0

  claim if is_lowest(a) and is_lowest(b) and a.equals(b) { a == b }

  gcd_scales(a.top, a.bottom, b.bottom)
  gcd_scales(b.top, b.bottom, a.bottom)
}

proof fn gcd_scales(a: Int, b: Int, factor: Int) {
  require a >= 0, b >= 0, factor > 0
  decreases b

  claim gcd(a * factor, b * factor) == gcd(a, b) * factor

  if b > 0 { gcd_scales(b, a % b, factor) }
}
