import random

fn times_tens(number: Nat, twos: Size, fives: Size) -> Nat {
  number.mul(Nat.from_u64(5).pow(fives)).shl(twos)
}

test "a long decimal cancels just what the gcd would, however much that is" (seed: Int) {
  var rng = random.new(seed)
  rest = Nat.from_u64(3).pow(each(0, 2, 37, 60))
  bottom = times_tens(rest, each(0, 5, 600) + rng.below(2), each(0, 5, 300) + rng.below(2))
  most = each(2, 50, 700)
  digits = Nat.from_bytes(rng.bytes(100)).mul(Nat.from_u64(3).pow(rng.below(4)))
  top = times_tens(digits, rng.below(most), rng.below(most))
  expect common_factor(top, bottom) == top.gcd(bottom)
}

test "a decimal with little to cancel needs no long gcd" {
  top = Nat.from_u64(103).pow(3_000).mul(Nat.from_u64(60))
  expect decimal_factor(top, times_tens(Nat.from_u64(1), 6_000, 6_000))?.to_u64() == 20
  expect decimal_factor(top, times_tens(Nat.from_u64(21), 6_000, 0))?.to_u64() == 12
  expect decimal_factor(top.shl(900), times_tens(Nat.from_u64(1), 0, 6_000))?.to_u64() == 5
  expect decimal_factor(top, Nat.from_u64(7).pow(6_000)) is none
}
