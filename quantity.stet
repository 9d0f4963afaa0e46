// Exact amounts. They're fractions because a third of a cup has no decimal form, and they have no
// upper limit because quantities multiply at every level of a bill.

part quantity_text

import big { Nat }
import system
import ./fraction { Fraction, Whole, whole }
import ./lowest_terms { cancels_fully, is_library_gcd_right, is_lowest, lowest_is_unique }

pub type Count = Int where it >= 0
pub type Divisor = Int where it >= 1

// It's kept in lowest terms, so == compares values.
pub type Quantity { pub readonly numerator: Nat, pub readonly denominator: Nat }
  where not denominator.is_zero()
  claim if is_library_gcd_right() {
    is_lowest(Fraction { top: @numerator.value(), bottom: @denominator.value() })
  }

pub Quantity is Equal

// Two quantities are == just when they're the same amount, however they were reached.
pub proof fn equal_by_value(a: Quantity, b: Quantity) {
  claim if is_library_gcd_right() { (a == b) == a.value().equals(b.value()) }

  lowest_is_unique(a.value(), b.value())
  a.numerator.equals_by_value(b.numerator)
  a.denominator.equals_by_value(b.denominator)
}

// The quantity as a fraction, for use in claims.
pub spec fn Quantity.value(self) -> Fraction {
  claim result.top >= 0 and result.bottom > 0

  Fraction { top: @numerator.value(), bottom: @denominator.value() }
}

// Quantity(3) is three, and Quantity(1, 3) is a third.
pub fn Quantity.new(numerator: Count, denominator: Divisor = 1) -> Quantity {
  claim result.value().equals(Fraction { top: numerator, bottom: denominator })

  reduced(Nat.from_u64(u64(numerator)), Nat.from_u64(u64(denominator)))
}

// Like `new`, for numbers of any size. Returns none if the denominator is zero.
pub fn Quantity.from_big(numerator: Nat, denominator: Nat) -> Quantity? {
  spec given = Fraction { top: numerator.value(), bottom: denominator.value() }

  claim if result is some(made) { made.value().equals(given) }
  claim (result is none) == (given.bottom == 0)

  if denominator.is_zero() { none } else { reduced(numerator, denominator) }
}

pub fn Quantity.is_zero(self) -> Bool {
  claim result == (@value().top == 0)

  @numerator.is_zero()
}

pub fn Quantity.is_whole(self) -> Bool {
  claim if is_library_gcd_right() { result == (@value().top % @value().bottom == 0) }

  @denominator.to_u64() == 1
}

// Returns none if the quantity isn't whole, or is too large for an Int.
pub fn Quantity.to_int(self) -> Int? {
  claim if result is some(n) { @value().equals(whole(n)) }
  claim if is_library_gcd_right() {
    every n: Count {
      if @value().equals(whole(n)) { result == n }
    }
  }

  if @is_whole() { Int.of(try @numerator.to_u64()) } else { none }
}

// Returns -1, 0 or 1 if this is less than, equal to or more than the other.
pub fn Quantity.compare(self, other: Quantity) -> Int {
  claim (result == -1) == @value().is_below(other.value())
  claim (result == 0) == @value().equals(other.value())
  claim (result == 1) == other.value().is_below(@value())

  @numerator.mul(other.denominator).compare(other.numerator.mul(@denominator))
}

pub fn Quantity.add(self, other: Quantity) -> Quantity {
  claim result.value().equals(@value().plus(other.value()))

  numerator = @numerator.mul(other.denominator).add(other.numerator.mul(@denominator))
  reduced(numerator, @denominator.mul(other.denominator))
}

// Returns none if the other is larger.
pub fn Quantity.checked_sub(self, other: Quantity) -> Quantity? {
  claim if result is some(rest) { rest.value().equals(@value().minus(other.value())) }
  claim (result is none) == @value().is_below(other.value())

  numerator = try @numerator.mul(other.denominator).checked_sub(other.numerator.mul(@denominator))
  reduced(numerator, @denominator.mul(other.denominator))
}

pub fn Quantity.mul(self, other: Quantity) -> Quantity {
  claim result.value().equals(@value().times(other.value()))

  reduced(@numerator.mul(other.numerator), @denominator.mul(other.denominator))
}

// Returns none if the divisor is zero.
pub fn Quantity.checked_div(self, divisor: Quantity) -> Quantity? {
  claim if result is some(share) { share.value().times(divisor.value()).equals(@value()) }
  claim (result is none) == divisor.is_zero()

  Quantity.from_big(@numerator.mul(divisor.denominator), @denominator.mul(divisor.numerator))
}

// Returns the smallest whole multiple of `step` that's at least this much.
pub fn Quantity.round_up(self, step: Quantity) -> Quantity {
  require not step.is_zero()

  claim result.value().is_rounded_up(@value(), step.value())

  count = ceil_div(@numerator.mul(step.denominator), @denominator.mul(step.numerator))
  rounded = reduced(count.mul(step.numerator), step.denominator)
  proof fraction.rounds_up(rounded.value(), Whole { number: count.value() }, @value(), step.value())
  rounded
}

fn ceil_div(number: Nat, divisor: Nat) -> Nat {
  proved require divisor.value() > 0

  claim (result.value() - 1) * divisor.value() < number.value() <= result.value() * divisor.value()

  division = number.div_rem(divisor) else panic("the divisor isn't zero")
  if division.remainder.is_zero() {
    division.quotient
  } else {
    division.quotient.add(Nat.from_u64(1))
  }
}

// Puts a fraction in lowest terms.
fn reduced(take numerator: Nat, take denominator: Nat) -> Quantity {
  proved require denominator.value() > 0

  claim result.value()
    .equals(Fraction { top: (old numerator).value(), bottom: (old denominator).value() })

  // Most quantities are whole, and this spares them the gcd.
  if denominator.to_u64() == 1 { return Quantity { numerator, denominator } }
  common = numerator.gcd(denominator)
  top = cancel(numerator, common)
  bottom = cancel(denominator, common)
  proof cancels_fully(Fraction { top: top.value(), bottom: bottom.value() }, common.value())
  Quantity { numerator: top, denominator: bottom }
}

// The library's gcd isn't proved, so this checks that it leaves no remainder.
fn cancel(number: Nat, factor: Nat) -> Nat {
  claim result.value() * factor.value() == number.value() and factor.value() > 0

  division = number.div_rem(factor) else panic("the gcd of a fraction isn't zero")
  if not division.remainder.is_zero() { panic("a gcd divides both of its numbers") }
  division.quotient
}
