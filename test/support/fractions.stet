// Makes long fractions for the tests and the scripts. These aren't in helpers.tests, since a script
// can't import that.

import big { Nat }
import quantities { Quantity }

pub fn over(top: Nat, bottom: Nat) -> Quantity {
  Quantity.from_big(top, bottom) else panic("a test's denominator isn't zero")
}

// Returns what a share lacks of a whole one, as (N - 1)/N for 1/N.
pub fn rest_of(share: Quantity) -> Quantity {
  Quantity(1).checked_sub(share) else panic("a test's share is at most one")
}
