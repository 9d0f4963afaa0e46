import random
import ./helpers { product_of, random_factors }

fn times_tens(number: Nat, twos: Size, fives: Size) -> Nat {
  number.mul(Nat.from_u64(5).pow(fives)).shl(twos)
}

test "a long decimal cancels just what the gcd would, however much that is" (seed: Int) {
  var rng = random.new(seed)
  rest = Nat.from_u64(3).pow(each(0, 2, 37, 60))
  bottom = times_tens(rest, each(0, 5, 600) + rng.below(2), each(0, 5, 300) + rng.below(2))
  most = each(2, 50, 700)
  digits = Nat.from_bytes(rng.bytes(100)).mul(Nat.from_u64(3).pow(rng.below(4)))
  top = times_tens(digits, rng.below(most), rng.below(most))
  expect common_factor(top, bottom) == top.gcd(bottom)
}

fn without_gcd(top: Nat, bottom: Nat) -> Nat? { decimal_factor(top, bottom, try as_tens(bottom)) }

test "a decimal with little to cancel needs no long gcd" {
  top = Nat.from_u64(103).pow(3_000).mul(Nat.from_u64(60))
  expect without_gcd(top, times_tens(Nat.from_u64(1), 6_000, 6_000))?.to_u64() == 20
  expect without_gcd(top, times_tens(Nat.from_u64(21), 6_000, 0))?.to_u64() == 12
  expect without_gcd(top.shl(900), times_tens(Nat.from_u64(1), 0, 6_000))?.to_u64() == 5
  expect without_gcd(top, Nat.from_u64(7).pow(6_000)) is none
}

test "tops that are taken together each cancel just what the gcd would" (seed: Int) {
  var rng = random.new(seed)
  factors = random_factors(edit rng)
  bottom = each(product_of(factors, 1.0, edit rng), times_tens(Nat.from_u64(3), 600, 300))
  chance = each(0.0, 0.1, 0.9)
  tops = List.filled_by(rng.below(6), _ => {
    digits = Nat.from_bytes(rng.bytes(50 * rng.below(4))).mul(product_of(factors, chance, edit rng))
    times_tens(digits, rng.below(20), rng.below(20))
  })

  expect common_factors(tops, bottom) == tops.map(top => top.gcd(bottom))
}

test "both routes to an overlap leave just what the gcd would" (seed: Int) {
  var rng = random.new(seed)
  factors = random_factors(edit rng)
  left = product_of(factors, each(0.0, 0.2, 0.9), edit rng)
  right = product_of(factors, each(0.0, 0.2, 0.9), edit rng)
  both = overlap(left, right)
  expect both.shared == left.gcd(right)
  expect both.only_left.mul(both.shared) == left and both.only_right.mul(both.shared) == right
  expect overlap_by_dividing_first(left, right) == both
}
