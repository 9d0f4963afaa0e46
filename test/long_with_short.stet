// A plan keeps combining a long total with a short quantity. This checks that every way of doing so
// takes about as long as reading the total, and not the square of that.

import big { Nat }
import quantities { Bill, Edge, Quantity, Request }
import ./support/fractions { over }
import ./support/timing { best_time, exit_code, is_within_limit }

// The longest of these takes about 50 passes over the digits, and one gcd of two long numbers takes
// thousands.
const max_passes = 400.0

const tries = 5

fn main() -> u8 {
  long = over(Nat.from_u64(1_001).pow(60_000), Nat.from_u64(1_000).pow(60_000))
  short = Quantity(7, 30)
  large = Quantity(Int.max_value()).mul(Quantity(Int.max_value(), 3))

  bill = Bill<Text>.new([Edge { parent: "dough", child: "flour", quantity: short }])
  var request = Request<Text>()
  request.add_demand("dough", long)
  request.add_stock("dough", short)
  request.add_stock("flour", short)
  request.set_batch_size("flour", short)

  // What's left of the long demand is carried into days whose own demand is short.
  var dated = Request<Text>()
  dated.add_demand("dough", long)
  dated.set_batch_size("flour", short)
  for day in 0..4 { dated.add_demand_on("flour", short, day) }

  times = [
    ("long + short", best_time(tries, runs: 1, () => long.add(short))),
    ("short + long", best_time(tries, runs: 1, () => short.add(long))),
    ("long - short", best_time(tries, runs: 1, () => long.checked_sub(short))),
    ("short - long", best_time(tries, runs: 1, () => large.checked_sub(long))),
    ("long * short", best_time(tries, runs: 1, () => long.mul(short))),
    ("short * long", best_time(tries, runs: 1, () => short.mul(long))),
    ("long / short", best_time(tries, runs: 1, () => long.checked_div(short))),
    ("short / long", best_time(tries, runs: 1, () => short.checked_div(long))),
    ("compare", best_time(tries, runs: 1, () => long.compare(short))),
    ("round_up", best_time(tries, runs: 1, () => long.round_up(short))),
    ("plan", best_time(tries, runs: 1, () => bill.plan(request))),
    ("schedule", best_time(tries, runs: 1, () => bill.schedule(request))),
    ("schedule of several days", best_time(tries, runs: 1, () => bill.schedule(dated))),
  ]

  one_pass = best_time(tries, runs: 1, () => long.numerator.div_rem(Nat.from_u64(30)))
  exit_code(times.map(((name, took)) => is_within_limit(name, took, one_pass, max_passes)))
}
