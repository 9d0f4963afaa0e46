import big { Nat }
import random
import ./helpers { made_of, random_factors }
import ./netting { supply_for }
import ./test/support/fractions { over, rest_of }

fn unmet_row(day: Int, gross: Quantity, delivered: Quantity) -> Row<Int> {
  zero = Quantity(0)
  Row {
    day,
    requested: gross,
    contributions: Map(),
    gross,
    delivered,
    ordered: zero,
    left_over: zero,
  }
}

fn all_together(take rows: List<Row<Int>>, stock: Quantity, batch: BatchSize?) -> List<Row<Int>> {
  carry(edit rows, stock, batch)
  rows
}

// Nets each day by itself, as a plan would, with everything in lowest terms.
fn one_by_one(unmet: [Row<Int>], stock: Quantity, batch: BatchSize?) -> List<Row<Int>> {
  var carried = stock, rows = List<Row<Int>>()
  for row in unmet {
    supply = supply_for(row.gross, carried.add(row.delivered), batch)
    rows.push(Row { ..row, ordered: supply.planned, left_over: supply.left_over })
    carried = supply.left_over
  }

  rows
}

test "long fractions are carried as they would be one day at a time" (seed: Int) {
  var rng = random.new(seed)
  factors = random_factors(edit rng)
  rows = List.filled_by(
    rng.below(12),
    day => unmet_row(
      day,
      gross: made_of(factors, if rng.chance(0.8) { 0.95 } else { 0.1 }, edit rng),
      delivered: if rng.chance(0.2) {
        made_of(factors, rng.float(), edit rng)
      } else {
        Quantity(0)
      },
    ),
  )

  stock = if rng.chance(0.5) { made_of(factors, rng.float(), edit rng) } else { Quantity(0) }
  batch: BatchSize? = each(none, Quantity(5, 3))
  expect all_together(rows, stock, batch) == one_by_one(rows, stock, batch)
}

test "a long run of days is carried across its groups, even if a day leaves nothing" {
  bottom = each(Nat.from_u64(3).pow(400), Nat.from_u64(10).pow(200))
  share = over(Nat.from_u64(7).pow(220), bottom)
  rest = rest_of(share)
  rows = List.filled_by(
    2 * group_size + 5,
    day => unmet_row(day, gross: if day % 3 == 1 { rest } else { share }, delivered: Quantity(0)),
  )

  stock = Quantity(each(0, 30))
  batch: BatchSize? = each(none, Quantity(1))
  expect all_together(rows, stock, batch) == one_by_one(rows, stock, batch)
}
