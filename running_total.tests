import random
import ./helpers { made_of, random_factors }
import ./test/support/fractions { over }

test "a running total comes to what plain addition does" (seed: Int) {
  var rng = random.new(seed), plain = Quantity(0), running = RunningTotal(Quantity(0))
  factors = random_factors(edit rng)
  chance = each(0.1, 0.5, 1.0)
  for _ in 0..6 {
    term = made_of(factors, chance, edit rng)
    plain = plain.add(term)
    running.add(term)
    expect running.reduced_magnitude() == plain
  }

  // With this last term, the whole denominator cancels.
  whole = plain.round_up(Quantity(1))
  running.add(whole.checked_sub(plain) else panic("it was rounded up"))
  expect running.reduced_magnitude() == whole
}

test "totals that are reduced together come to what they do alone" (seed: Int) {
  var rng = random.new(seed), running = RunningTotal(Quantity(0)), totals = List<RunningTotal>()
  factors = random_factors(edit rng)
  chance = each(0.5, 1.0)
  for _ in 0..rng.below(12) {
    if rng.chance(0.1) { running = RunningTotal(Quantity(0)) }
    running.add(made_of(factors, chance, edit rng))
    totals.push(running)
  }

  expect reduced_magnitudes(totals) == totals.map(total => total.reduced_magnitude())
}

test "long terms are seen to have canceled out only once they have" {
  share = over(Nat.from_u64(2).pow(1_000), Nat.from_u64(3).pow(700))
  var running = RunningTotal(share)
  running.add(share)
  expect not running.has_canceled_out()
  running.add(Quantity(each(0, 3, 29), 12))
  running.subtract(share.add(share))
  expect running.has_canceled_out()
}
