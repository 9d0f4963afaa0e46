import big { Nat }
import random
import ./helpers { made_of, random_factors }
import ./netting { supply_for }
import ./test/support/amounts { over, rest_of }

// Nets each day by itself, as a plan would, with everything in lowest terms.
fn one_by_one(needs: [Need], stock: Quantity, batch: BatchSize?) -> List<Outcome> {
  var carried = stock, outcomes = List<Outcome>()
  for need in needs {
    supply = supply_for(need.gross, carried.add(need.delivered), batch)
    outcomes.push(Outcome { ordered: supply.planned, left_over: supply.left_over })
    carried = supply.left_over
  }

  outcomes
}

test "long fractions are carried as they would be one day at a time" (seed: Int) {
  var rng = random.new(seed)
  factors = random_factors(edit rng)
  needs = List.filled_by(rng.below(12), _ => Need {
    gross: made_of(factors, if rng.chance(0.8) { 0.95 } else { 0.1 }, edit rng),
    delivered: if rng.chance(0.2) { made_of(factors, rng.float(), edit rng) } else { Quantity(0) },
  })

  stock = if rng.chance(0.5) { made_of(factors, rng.float(), edit rng) } else { Quantity(0) }
  batch: BatchSize? = each(none, Quantity(5, 3))
  expect carry(needs, stock, batch) == one_by_one(needs, stock, batch)
}

test "a long run of days is carried across its groups, even if a day leaves nothing" {
  bottom = each(Nat.from_u64(3).pow(400), Nat.from_u64(10).pow(200))
  share = over(Nat.from_u64(7).pow(220), bottom)
  rest = rest_of(share)
  needs = List.filled_by(2 * group_size + 5, day => Need {
    gross: if day % 3 == 1 { rest } else { share },
    delivered: Quantity(0),
  })

  stock = Quantity(each(0, 30))
  batch: BatchSize? = each(none, Quantity(1))
  expect carry(needs, stock, batch) == one_by_one(needs, stock, batch)
}
