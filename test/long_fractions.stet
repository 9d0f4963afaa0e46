// A plan keeps combining a long total with a short quantity. This checks that every way of doing so
// takes about as long as reading the total, and not the square of that.

import big { Nat }
import quantities { Bill, Edge, Quantity, Request }
import ./support/amounts { over }

// The longest of these takes about 50 passes over the digits, and one gcd of two long numbers takes
// thousands.
const max_passes = 400

// Takes the best of several runs, since the machine may be busy.
fn time_of<T, E>(work: fn() -> T fails E) -> Duration {
  var best = 1h
  for _ in 0..5 {
    started = Clock.monotonic()
    _ = work()
    best = min(best, Clock.monotonic() - started)
  }

  best
}

fn main() -> u8 {
  long = over(Nat.from_u64(1_001).pow(60_000), Nat.from_u64(1_000).pow(60_000))
  short = Quantity(7, 30)
  large = Quantity(Int.max_value()).mul(Quantity(Int.max_value(), 3))

  bill = Bill<Text>.new([Edge { parent: "dough", child: "flour", quantity: short }])
  var request = Request<Text>()
  request.add_demand("dough", long)
  request.add_stock("dough", short)
  request.add_stock("flour", short)
  request.set_batch_size("flour", short)

  // What's left of the long demand is carried into days whose own demand is short.
  var dated = Request<Text>()
  dated.add_demand("dough", long)
  dated.set_batch_size("flour", short)
  for day in 0..4 { dated.add_demand_on("flour", short, day) }

  times = [
    ("long + short", time_of(() => long.add(short))),
    ("short + long", time_of(() => short.add(long))),
    ("long - short", time_of(() => long.checked_sub(short))),
    ("short - long", time_of(() => large.checked_sub(long))),
    ("long * short", time_of(() => long.mul(short))),
    ("short * long", time_of(() => short.mul(long))),
    ("long / short", time_of(() => long.checked_div(short))),
    ("short / long", time_of(() => short.checked_div(long))),
    ("compare", time_of(() => long.compare(short))),
    ("round_up", time_of(() => long.round_up(short))),
    ("plan", time_of(() => bill.plan(request))),
    ("schedule", time_of(() => bill.schedule(request))),
    ("schedule of several days", time_of(() => bill.schedule(dated))),
  ]

  one_pass = time_of(() => long.numerator.div_rem(Nat.from_u64(30)))
  var code: u8 = 0
  for (name, took) in times {
    passes = took.float_seconds() / one_pass.float_seconds()
    Console.print("{name}: {took}, or {passes.to_fixed(0)} passes")
    if passes > F64(max_passes) { code = 1 }
  }

  code
}
