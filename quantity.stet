// Exact amounts. They're fractions because a third of a cup has no decimal form, and they have no
// upper limit because quantities multiply at every level of a bill.

part quantity_text

import big { Nat }
import system
import ./factors { Overlap, adds_over, cancel, common_factor, overlap }
import ./fraction { Fraction, Whole, whole }
import ./lowest_terms {
  combination_cancels, cross_cancels, either_sign, is_combination, is_library_gcd_right, is_lowest,
  lowest_has_one, lowest_is_unique, stays_lowest,
}
import ./notation { amount_of, decimal_of, exponent_of, scale_of }

pub type Count = Int where it >= 0
pub type Divisor = Int where it >= 1

// It's kept in lowest terms, so == compares values.
pub type Quantity { pub readonly numerator: Nat, pub readonly denominator: Nat }
  where not denominator.is_zero()
  claim if is_library_gcd_right() {
    is_lowest(Fraction { top: @numerator.value(), bottom: @denominator.value() })
  }

pub Quantity is Equal

// Two quantities are == just when they're the same amount, however they were reached.
pub proof fn equal_by_value(a: Quantity, b: Quantity) {
  claim if is_library_gcd_right() { (a == b) == a.value().equals(b.value()) }

  lowest_is_unique(a.value(), b.value())
  a.numerator.equals_by_value(b.numerator)
  a.denominator.equals_by_value(b.denominator)
}

// The quantity as a fraction, for use in claims.
pub spec fn Quantity.value(self) -> Fraction {
  claim result.top >= 0 and result.bottom > 0

  Fraction { top: @numerator.value(), bottom: @denominator.value() }
}

// Quantity(3) is three, and Quantity(1, 3) is a third.
pub fn Quantity.new(numerator: Count, denominator: Divisor = 1) -> Quantity {
  claim result.value().equals(Fraction { top: numerator, bottom: denominator })

  reduced(Nat.from_u64(u64(numerator)), Nat.from_u64(u64(denominator)))
}

// Like `new`, for numbers of any size. Returns none if the denominator is zero.
pub fn Quantity.from_big(numerator: Nat, denominator: Nat) -> Quantity? {
  spec given = Fraction { top: numerator.value(), bottom: denominator.value() }

  claim if result is some(made) { made.value().equals(given) }
  claim (result is none) == (given.bottom == 0)

  if denominator.is_zero() { none } else { reduced(numerator, denominator) }
}

pub fn Quantity.is_zero(self) -> Bool {
  claim result == (@value().top == 0)

  @numerator.is_zero()
}

pub fn Quantity.is_whole(self) -> Bool {
  claim if is_library_gcd_right() { result == (@value().top % @value().bottom == 0) }

  @denominator.to_u64() == 1
}

// Returns none if the quantity isn't whole, or is too large for an Int.
pub fn Quantity.to_int(self) -> Int? {
  claim if result is some(n) { @value().equals(whole(n)) }
  claim if is_library_gcd_right() {
    every n: Count {
      if @value().equals(whole(n)) { result == n }
    }
  }

  if @is_whole() { Int.of(try @numerator.to_u64()) } else { none }
}

// Returns -1, 0 or 1 if this is less than, equal to or more than the other.
pub fn Quantity.compare(self, other: Quantity) -> Int {
  claim (result == -1) == @value().is_below(other.value())
  claim (result == 0) == @value().equals(other.value())
  claim (result == 1) == other.value().is_below(@value())

  @numerator.mul(other.denominator).compare(other.numerator.mul(@denominator))
}

pub fn Quantity.add(self, other: Quantity) -> Quantity {
  claim result.value().equals(@value().plus(other.value()))

  // Most parts have no stock or request of their own, and this spares them passes over a long
  // total.
  if other.is_zero() { return self }
  if @is_zero() { return other }
  both = overlap(@denominator, other.denominator)
  proof only_shared_cancels(self, other, both)
  reduced_over(@numerator.mul(both.only_right).add(other.numerator.mul(both.only_left)), both)
}

// Returns none if the other is larger.
pub fn Quantity.checked_sub(self, other: Quantity) -> Quantity? {
  claim if result is some(rest) { rest.value().equals(@value().minus(other.value())) }
  claim (result is none) == @value().is_below(other.value())

  if other.is_zero() { return self }
  if self == other { return Quantity(0) }
  both = overlap(@denominator, other.denominator)
  proof only_shared_cancels(self, other, both)
  rest = try @numerator.mul(both.only_right).checked_sub(other.numerator.mul(both.only_left))
  reduced_over(rest, both)
}

pub fn Quantity.mul(self, other: Quantity) -> Quantity {
  claim result.value().equals(@value().times(other.value()))

  // Both are in lowest terms, so a numerator can only cancel against the other's denominator.
  // Canceling first spares a slow gcd of two long numbers, if either quantity is short.
  first = reduced(@numerator, other.denominator)
  second = reduced(other.numerator, @denominator)
  proof cross_cancels(@value(), other.value(), first.value(), second.value())
  Quantity {
    numerator: first.numerator.mul(second.numerator),
    denominator: first.denominator.mul(second.denominator),
  }
}

// Returns none if the divisor is zero.
pub fn Quantity.checked_div(self, divisor: Quantity) -> Quantity? {
  claim if result is some(share) { share.value().times(divisor.value()).equals(@value()) }
  claim (result is none) == divisor.is_zero()

  if divisor.is_zero() { return none }
  @mul(Quantity { numerator: divisor.denominator, denominator: divisor.numerator })
}

// Returns the smallest whole multiple of `step` that's at least this much. It panics if the step is
// zero, so use `checked_round_up` for a step from outside.
pub fn Quantity.round_up(self, step: Quantity) -> Quantity {
  require not step.is_zero()

  claim result.value().is_rounded_up(@value(), step.value())

  rounded_up(@numerator, @denominator, step)
}

// Like `round_up`, but returns none if the step is zero.
pub fn Quantity.checked_round_up(self, step: Quantity) -> Quantity? {
  claim if result is some(rounded) { rounded.value().is_rounded_up(@value(), step.value()) }
  claim (result is none) == (step.value().top == 0)

  if step.is_zero() { none } else { @round_up(step) }
}

// Rounds up a fraction that needn't be in lowest terms.
internal fn rounded_up(numerator: Nat, denominator: Nat, step: Quantity) -> Quantity {
  spec exact = Fraction { top: numerator.value(), bottom: denominator.value() }

  proved require exact.bottom > 0 and step.value().top > 0

  claim result.value().is_rounded_up(exact, step.value())

  count = ceil_div(numerator.mul(step.denominator), denominator.mul(step.numerator))
  rounded = reduced(count.mul(step.numerator), step.denominator)
  proof fraction.rounds_up(rounded.value(), Whole { number: count.value() }, exact, step.value())
  rounded
}

fn ceil_div(number: Nat, divisor: Nat) -> Nat {
  proved require divisor.value() > 0

  claim (result.value() - 1) * divisor.value() < number.value() <= result.value() * divisor.value()

  division = number.div_rem(divisor) else panic("the divisor isn't zero")
  if division.remainder.is_zero() {
    division.quotient
  } else {
    division.quotient.add(Nat.from_u64(1))
  }
}

// Puts a sum or a difference over the lowest common denominator, in lowest terms. Only what the two
// denominators share can cancel. So if either is short, there's no slow gcd of two long numbers.
fn reduced_over(take numerator: Nat, both: Overlap) -> Quantity {
  spec given = both.fraction_of((old numerator).value())

  proved require both.shared.value() > 0 and both.only().top > 0 and both.only().bottom > 0
  proved require if is_library_gcd_right() { is_combination(both.shared.value(), given) }

  claim result.value().equals(given)

  part = reduced(numerator, both.shared)
  unshared = both.only_left.mul(both.only_right)
  proof stays_lowest(given, both.shared.value(), unshared.value(), part.value())
  Quantity { numerator: part.numerator, denominator: part.denominator.mul(unshared) }
}

proof fn only_shared_cancels(a: Quantity, b: Quantity, both: Overlap) {
  spec shared = both.shared.value()
  spec left = a.value().top * both.only().bottom
  spec right = b.value().top * both.only().top

  require both.is_of(a.value().bottom, b.value().bottom)

  claim if is_library_gcd_right() {
    is_combination(shared, both.fraction_of(left + right))
      and is_combination(shared, both.fraction_of(left - right))
  }

  if is_library_gcd_right() {
    // A difference is the sum with the negated term, which has nothing to cancel either.
    negated = Fraction { top: -b.value().top, bottom: b.value().bottom }
    lowest_has_one(a.value())
    lowest_has_one(b.value())
    either_sign(1, b.value(), negated)
    adds_over(both, a.value(), 1, b.value(), both.fraction_of(left + right))
    adds_over(both, a.value(), 1, negated, both.fraction_of(left - right))
  }
}

// Puts a fraction in lowest terms.
fn reduced(take numerator: Nat, take denominator: Nat) -> Quantity {
  proved require denominator.value() > 0

  claim result.value()
    .equals(Fraction { top: (old numerator).value(), bottom: (old denominator).value() })

  // Most quantities are whole, and this spares them the gcd.
  if denominator.to_u64() == 1 { return Quantity { numerator, denominator } }
  common = common_factor(numerator, denominator)
  reduced_by(numerator, denominator, common)
}

// Like `reduced`, given all that cancels.
internal fn reduced_by(take numerator: Nat, take denominator: Nat, common: Nat) -> Quantity {
  spec given = Fraction { top: (old numerator).value(), bottom: (old denominator).value() }

  proved require given.bottom > 0
  proved require if is_library_gcd_right() { is_combination(common.value(), given) }

  claim result.value().equals(given)

  if common.to_u64() == 1 {
    proof combination_cancels(1, given, given)
    return Quantity { numerator, denominator }
  }

  top = cancel(numerator, common)
  bottom = cancel(denominator, common)
  proof combination_cancels(common.value(), given, Fraction {
    top: top.value(),
    bottom: bottom.value(),
  })

  Quantity { numerator: top, denominator: bottom }
}
