import json
import ./helpers { amount }

type Top = Int where 0 <= it <= 1_000
type Bottom = Int where 1 <= it <= 1_000

test "three thirds are exactly one" {
  third = Quantity(1, 3)
  expect third.add(third).add(third) == Quantity(1)
  expect third.mul(Quantity(3)) == Quantity(1)
}

test "a quantity is in lowest terms" (top: Count, bottom: Divisor) {
  made = Quantity(top, bottom)
  expect made.numerator.to_u64() == u64(top / top.gcd(bottom))
  expect made.denominator.to_u64() == u64(bottom / top.gcd(bottom))
}

test "equal results are ==, however they were reached" (a: Top, b: Bottom, c: Top, d: Bottom) {
  left = Quantity(a, b)
  right = Quantity(c, d)
  expect left.add(right) == Quantity(a * d + c * b, b * d)
  expect left.mul(right) == Quantity(a * c, b * d)
  expect left.add(right).checked_sub(right) == left
  expect left.compare(right) == (a * d - c * b).sign()
  if c > 0 { expect left.checked_div(right) == Quantity(a * d, b * c) }
}

test "a product can outgrow an Int" {
  largest = Quantity(Int.max_value())
  square = largest.mul(largest)
  expect square.numerator.decimal() == "85070591730234615847396907784232501249"
  expect square.checked_div(largest) == largest
}

expect Quantity(1, 3).checked_sub(Quantity(1, 2)) is none
expect Quantity(1).checked_div(Quantity(0)) is none
expect Quantity.from_big(Nat.from_u64(1), Nat.zero()) is none

test "both ways of rounding up give the next multiple of the step" {
  (exact, step, rounded) =
    each(("7", "5", "10"), ("10", "5", "10"), ("0", "5", "0"), ("10000/9371", "0.0001", "1.0672"))
  expect amount(exact).checked_round_up(amount(step)) == amount(rounded)
  expect amount(exact).round_up(amount(step)) == amount(rounded)
}

test "rounding up to a step of zero gives none" {
  expect Quantity(each(7, 0)).checked_round_up(amount("0")) is none
}

// A claim says nothing of a call that panics, so this makes the calls.
test "arithmetic answers or returns none" (a: Count, b: Divisor, c: Count, d: Divisor) {
  left = Quantity(each(a, 0), b)
  right = Quantity(each(c, 0), d)
  expect left.add(right).is_zero() == (left.is_zero() and right.is_zero())
  expect left.mul(right).is_zero() == (left.is_zero() or right.is_zero())
  expect (left.checked_sub(right) is none) == (left.compare(right) < 0)
  expect (left.checked_div(right) is none) == right.is_zero()
  expect (left.checked_round_up(right) is none) == right.is_zero()
  if not right.is_zero() { expect left.checked_round_up(right) == left.round_up(right) }
}

expect Quantity(12, 4).to_int() == 3
expect Quantity(1, 2).to_int() is none
expect Quantity(Int.max_value()).add(Quantity(1)).to_int() is none

test "a quantity prints as a decimal if it has one, and otherwise as a fraction" {
  expect "{Quantity(0)} {Quantity(100)} {Quantity(19, 8)} {Quantity(201, 2)}" == "0 100 2.375 100.5"
  expect "{Quantity(1, 1024)} {Quantity(1, 625)}" == "0.0009765625 0.0016"
  expect "{Quantity(1, 3)} {Quantity(70, 60)}" == "1/3 7/6"
}

test "whole numbers, decimals and fractions are read" {
  expect Quantity.read("012") == Quantity(12) and Quantity.read("12.") == Quantity(12)
  expect Quantity.read("0.250") == Quantity(1, 4) and Quantity.read(".25") == Quantity(1, 4)
  expect Quantity.read("2/6") == Quantity(1, 3)
}

test "other text is refused" {
  text =
    each("", ".", "-1", "+1", " 1", "1,5", "1.2.3", "1/0", "1/", "/2", "1/2/3", "1 1/2", "0.5/2")
  expect Quantity.read(text) is none
}

test "a quantity reads back from its text" (top: Count, bottom: Divisor) {
  made = Quantity(top, bottom)
  expect Quantity.read("{made}") == made
}

test "a quantity of thousands of digits reads back" {
  digits = "7".repeat(6_000) + ".5"
  expect Quantity.read(digits) is some(huge) and "{huge}" == digits
}

test "JSON holds a quantity as its text" {
  expect json.encode(Quantity(1, 3)) == `"1/3"`
  expect json.decode<Quantity>(`"0.5"`) == Quantity(1, 2)
  expect json.decode<Quantity>("0.1") == Quantity(1, 10)
}

test "a JSON number with a sign before it is refused" {
  expect json.try_decode<Quantity>(each("-1", "-1e3", "-1E-2")) is none
}

test "to_fixed rounds as it's told" {
  expect Quantity(2, 3).to_fixed(2, :half_up) == "0.67"
  expect Quantity(2, 3).to_fixed(2, :down) == "0.66"
  expect Quantity(1, 1000).to_fixed(2, :up) == "0.01"
  expect Quantity(5, 2).to_fixed(0, :half_even) == "2"
  expect Quantity(12).to_fixed(1, :down) == "12.0"
}

type Places = Int where 0 <= it <= 6

// Checks the digits against the rounding of plain Ints.
fn expect_rounded(top: Top, bottom: Bottom, places: Places, rounding: Round) {
  scale = Int(10).pow(places)
  rounded = top.mul_div(scale, bottom, rounding) else panic("a test's numbers are small")
  decimals = if places == 0 { "" } else { ".{(rounded % scale).zero_pad(places)}" }
  expect Quantity(top, bottom).to_fixed(places, rounding) == "{rounded / scale}{decimals}"
}

test "to_fixed agrees with rounding Ints" (top: Top, bottom: Bottom, places: Places) {
  for rounding in Round.all { expect_rounded(top, bottom, places, rounding) }
}

test "to_fixed breaks a tie as it's told" {
  expect_rounded(each(0..17), 8, each(0, 1, 2), each(Round.all))
}
