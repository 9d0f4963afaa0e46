import big { Nat }
import random
import ./helpers { made_of, random_factors }
import ./test/support/fractions { over, rest_of }

test "long and short terms come to what adding them in turn does" (seed: Int) {
  var rng = random.new(seed)
  factors = random_factors(edit rng)
  terms = List.filled_by(rng.below(8), _ => made_of(factors, rng.float(), edit rng))
  expect sum(terms) == added_in_turn(terms)
}

test "long terms that cancel each other leave no long denominator behind" {
  var terms = List<Quantity>()
  for i in 0..100 {
    bottom = Nat.from_u64(1).shl(600).add(Nat.from_u64(u64(2 * i + 1)))
    share = over(Nat.from_u64(1), bottom)
    terms.extend([share, rest_of(share)])
  }

  expect sum(terms) == Quantity(100)
  expect not running_total_of(terms).has_put_off(601)
}

test "days that are added together come to what they do alone" (seed: Int) {
  var rng = random.new(seed)
  factors = random_factors(edit rng)
  usual = List.filled_by(rng.below(5), _ => made_of(factors, rng.float(), edit rng))
  days = List.filled_by(if rng.chance(0.1) { group_size + 5 } else { rng.below(8) }, _ => {
    usual.filter_map(term => match rng.below(20) {
      0 => none
      1 => made_of(factors, rng.float(), edit rng)
      else => term.mul(Quantity(rng.below(1_000), 1 + rng.below(30)))
    })
  })

  sums = sum_each(List.filled_by(days.size, day => DayTerms { day, terms: days[day] }))
  expect sums == List.filled_by(days.size, day => DaySum { day, sum: added_in_turn(days[day]) })
}

test "long terms that partly cancel each other leave only a few denominators behind" {
  factors = List.filled_by(101, i => Nat.from_u64(1).shl(600).add(Nat.from_u64(u64(2 * i + 1))))
  terms = List.filled_by(100, i => { over(Nat.from_u64(2), factors[i].mul(factors[i + 1])) })

  expect sum(terms) == added_in_turn(terms)
  expect not running_total_of(terms).has_put_off((most_growth + 1) * 1_201)
}
