// A total that puts off being reduced to lowest terms. Where long fractions meet, that's by far the
// slowest part of adding them, and this way it's done once for all of them.
// sums.stet says how this fits in with the other code for long numbers.

import big { Integer, Nat }
import ./factors {
  adds_over, are_similarly_long, common_factor, common_factors, exact_quotient, gcd_of, long_bits,
  overlap,
}
import ./fraction { Fraction }
import ./lowest_terms {
  by_weights, combines_through, either_sign, is_combination, is_library_gcd_right, lowest_has_one,
}
import ./quantity { Quantity, reduced_by, rounded_up }

// How many totals to reduce together. More would share the long gcd further, but would have more
// to cancel between them, which makes each one's own gcd longer.
pub const group_size = 64

// With fewer totals than this, sharing a gcd among them saves no time.
pub const fewest_to_share = 3

// How many times longer than its terms a denominator may get while its gcd is put off. Beyond that,
// one gcd takes longer than all of those that it saves.
pub const most_growth = 6

// All that could cancel from it divides `bound`. That's short unless long denominators have met and
// had much in common, so short terms never call for a long gcd. The total may be below zero.
pub type RunningTotal { top: Integer, bottom: Nat, bound: Nat } where not bottom.is_zero()
  claim if is_library_gcd_right() {
    is_combination(@bound.value(), Fraction { top: @top.value(), bottom: @bottom.value() })
  }

pub spec fn RunningTotal.value(self) -> Fraction {
  claim result.bottom > 0

  Fraction { top: @top.value(), bottom: @bottom.value() }
}

// The total without its sign.
pub spec fn RunningTotal.magnitude(self) -> Fraction {
  Fraction { top: @top.magnitude.value(), bottom: @bottom.value() }
}

pub fn RunningTotal.new(start: Quantity) -> RunningTotal {
  claim result.value() == start.value()

  // A quantity has nothing to cancel.
  proof lowest_has_one(start.value())
  RunningTotal {
    top: start.numerator.to_integer(),
    bottom: start.denominator,
    bound: Nat.from_u64(1),
  }
}

// Starts from a fraction that may have anything to cancel.
internal fn RunningTotal.over(take top: Nat, bottom: Nat) -> RunningTotal {
  proved require bottom.value() > 0

  claim result.value() == Fraction { top: (old top).value(), bottom: bottom.value() }

  proof by_weights(bottom.value(), Fraction { top: top.value(), bottom: bottom.value() }, 0, 1)
  RunningTotal { top: top.to_integer(), bottom, bound: bottom }
}

pub fn RunningTotal.add(edit self, term: Quantity) {
  claim @value().equals((old self).value().plus(term.value()))

  if term.is_zero() { return }
  self = if @top.is_zero() { RunningTotal(term) } else { @with_term(term, is_negative: false) }
}

pub fn RunningTotal.subtract(edit self, term: Quantity) {
  claim @value().equals((old self).value().minus(term.value()))

  if not term.is_zero() { self = @with_term(term, is_negative: true) }
}

pub fn RunningTotal.sign(self) -> Int {
  claim (result < 0) == (@value().top < 0) and (result == 0) == (@value().top == 0)

  @top.sign()
}

// Rounds up the total without its sign, which takes no long gcd.
internal fn RunningTotal.rounded_up_magnitude(self, step: Quantity) -> Quantity {
  proved require step.value().top > 0

  claim result.value().is_rounded_up(@magnitude(), step.value())

  rounded_up(@top.magnitude, @bottom, step)
}

// Whether its denominator is long, and this term's is about as long.
pub fn RunningTotal.is_about_as_long_as(self, term: Quantity) -> Bool {
  are_similarly_long(@bottom, term.denominator)
}

// Whether reducing it would take a gcd of numbers that have more bits than this.
pub fn RunningTotal.has_put_off(self, bits: Int) -> Bool { @bound.bit_length() > bits }

// Whether long terms have come to a simple fraction, as 1/N and (N - 1)/N do. A few steps of
// Euclid's algorithm show that, and it's then quicker to reduce it than to go on.
pub fn RunningTotal.has_canceled_out(self) -> Bool {
  if @bound.bit_length() < long_bits { return false }

  var a = @top.magnitude, b = @bottom
  for _ in 0..8 {
    division = a.div_rem(b) else return true
    (a, b) = (b, division.remainder)
  }

  b.is_zero()
}

// Returns the total in lowest terms, without its sign.
pub fn RunningTotal.reduced_magnitude(self) -> Quantity {
  claim result.value().equals(@magnitude())

  // The sign makes no difference to what cancels.
  proof if is_library_gcd_right() { either_sign(@bound.value(), @value(), @magnitude()) }
  if @bound.to_u64() == 1 { return reduced_by(copy @top.magnitude, copy @bottom, @bound) }
  @reduced_magnitude_given(@bound, common_factor(@top.magnitude, @bound))
}

// Returns each `reduced_magnitude`. Totals with much the same long denominator share one gcd.
pub fn reduced_magnitudes(totals: [RunningTotal]) -> List<Quantity> {
  claim result.size == totals.size
  claim every i, total in totals { result[i].value().equals(total.magnitude()) }

  if totals.size < fewest_to_share { return magnitudes_one_by_one(totals) }
  longest = totals.max_by(total => total.bottom.bit_length()) else panic("there are several")
  magnitudes_sharing(totals, longest.bottom)
}

fn magnitudes_sharing(totals: [RunningTotal], bottom: Nat) -> List<Quantity> {
  claim result.size == totals.size
  claim every i, total in totals { result[i].value().equals(total.magnitude()) }

  // A zero holds the place of one that doesn't join in, and costs the others nothing.
  tops = totals.map(total => total.top_to_share(bottom))
  if tops.count(top => not top.is_zero()) < fewest_to_share { return magnitudes_one_by_one(totals) }
  factors = common_factors(tops, bottom)
  List.filled_by(totals.size, i => {
    if tops[i].is_zero() {
      totals[i].reduced_magnitude()
    } else {
      totals[i].reduced_magnitude_given(bottom, factors[i])
    }
  })
}

fn magnitudes_one_by_one(totals: [RunningTotal]) -> List<Quantity> {
  claim result.size == totals.size
  claim every i, total in totals { result[i].value().equals(total.magnitude()) }

  var reduced = List<Quantity>()
  for total in totals { reduced.push(total.reduced_magnitude()) }
  reduced
}

// Returns its top if it gains by sharing a gcd with this bottom, and otherwise zero.
fn RunningTotal.top_to_share(self, bottom: Nat) -> Nat {
  claim result.value() == 0
    or (result.value() == @magnitude().top and is_combination(bottom.value(), @value()))

  if not are_similarly_long(@bound, bottom) { return Nat.zero() }
  times = exact_quotient(bottom, @bottom) else return Nat.zero()
  proof by_weights(bottom.value(), @value(), 0, times.value())
  @top.magnitude
}

// Reduces it, given a bound and what that shares with the top.
fn RunningTotal.reduced_magnitude_given(self, bound: Nat, in_top: Nat) -> Quantity {
  proved require if is_library_gcd_right() {
    is_combination(bound.value(), @value())
      and is_combination(in_top.value(), Fraction { top: @magnitude().top, bottom: bound.value() })
  }

  claim result.value().equals(@magnitude())

  common = gcd_of(@bottom, in_top)
  proof if is_library_gcd_right() {
    given = @magnitude()
    by_weights(given.top, given, 1, 0)
    by_weights(given.bottom, given, 0, 1)

    // The bound is a combination of the top and the bottom, and so is each gcd that comes of it.
    either_sign(bound.value(), @value(), given)
    combines_through(in_top.value(), given.top, bound.value(), given)
    combines_through(common.value(), given.bottom, in_top.value(), given)
  }

  reduced_by(copy @top.magnitude, copy @bottom, common)
}

fn RunningTotal.with_term(self, term: Quantity, is_negative: Bool) -> RunningTotal {
  spec signed = Fraction {
    top: if is_negative { -term.value().top } else { term.value().top },
    bottom: term.value().bottom,
  }

  claim result.value().equals(@value().plus(signed))

  both = overlap(@bottom, term.denominator)
  change = Integer.from_sign_and_magnitude(is_negative, term.numerator.mul(both.only_left))
  top = Integer.from_sign_and_magnitude(@top.negative, @top.magnitude.mul(both.only_right))
    .add(change)
  bottom = @bottom.mul(both.only_right)

  // The denominator is always a bound, so this takes whichever is shorter.
  is_shorter = @bound.bit_length() + both.shared.bit_length() < bottom.bit_length()
  bound = if is_shorter { @bound.mul(both.shared) } else { bottom }
  proof {
    sum = Fraction { top: top.value(), bottom: bottom.value() }
    adds_over(both, @value(), @bound.value(), signed, sum)
    by_weights(sum.bottom, sum, 0, 1)
    if is_library_gcd_right() {
      // The term has nothing to cancel, whatever its sign.
      lowest_has_one(term.value())
      either_sign(1, term.value(), signed)
    }
  }

  RunningTotal { top, bottom, bound }
}
