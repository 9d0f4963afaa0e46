type Top = Int where 0 <= it <= 1_000
type Bottom = Int where 1 <= it <= 1_000

test "three thirds are exactly one" {
  third = Quantity(1, 3)
  expect third.add(third).add(third) == Quantity(1)
  expect third.mul(Quantity(3)) == Quantity(1)
}

test "a quantity is in lowest terms" (top: Count, bottom: Divisor) {
  made = Quantity(top, bottom)
  expect made.numerator.to_u64() == u64(top / top.gcd(bottom))
  expect made.denominator.to_u64() == u64(bottom / top.gcd(bottom))
}

test "equal results are ==, however they were reached" (a: Top, b: Bottom, c: Top, d: Bottom) {
  left = Quantity(a, b)
  right = Quantity(c, d)
  expect left.add(right) == Quantity(a * d + c * b, b * d)
  expect left.mul(right) == Quantity(a * c, b * d)
  expect left.add(right).checked_sub(right) == left
  expect left.compare(right) == (a * d - c * b).sign()
  if c > 0 { expect left.checked_div(right) == Quantity(a * d, b * c) }
}

test "a product can outgrow an Int" {
  largest = Quantity(Int.max_value())
  square = largest.mul(largest)
  expect square.numerator.decimal() == "85070591730234615847396907784232501249"
  expect square.checked_div(largest) == largest
}

expect Quantity(1, 3).checked_sub(Quantity(1, 2)) is none
expect Quantity(1).checked_div(Quantity(0)) is none
expect Quantity.from_big(Nat.from_u64(1), Nat.zero()) is none
