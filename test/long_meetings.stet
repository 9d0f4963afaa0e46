// Draws small bills in which long totals meet, at a shared part and in what it carries from day to
// day. A gcd of two long numbers is by far the slowest step, so this counts the time in those.

import big { Nat }
import quantities { Bill, Edge, Quantity, Request }
import random
import ./support/amounts { over }

const days = 40
const repeats = 10

// How many gcds a kind of total may cost for a plan's line and for a schedule's row, however many
// parents the part has. A `twelfth` is a decimal times a short fraction.
table Kind | per_line: F64 | per_row: F64 {
  decimal  | 0.5           | 0.5
  twelfth  | 0.5           | 0.5
  fraction | 2.0           | 1.0
}

fn seconds_for<T, E>(count: Size, work: fn() -> T fails E) -> F64 {
  started = Clock.monotonic()
  for _ in 0..count { _ = work() }
  (Clock.monotonic() - started).float_seconds()
}

// Returns a denominator of about 15,000 digits, so that a gcd outweighs the passes over it.
fn denominator_of(kind: Kind, edit rng: random.Rng) -> Nat {
  decimal = Nat.from_u64(5).pow(15_000 + rng.below(500)).shl(rng.below(15_000))
  match kind {
    :decimal => decimal
    :twelfth => decimal.mul(Nat.from_u64(12))
    :fraction => Nat.from_bytes(rng.bytes(6_250))
  }
}

// Part 0 has several parents, each of which is asked for in long quantities of this kind.
fn is_quick(kind: Kind, has_stock: Bool, has_batches: Bool, edit rng: random.Rng) -> Bool {
  bottom = denominator_of(kind, edit rng)
  bytes = bottom.bit_length() / 8
  var edges = List<Edge<Int>>(), request = Request<Int>()
  for parent in 1..=5 + rng.below(4) {
    edges.push(Edge { parent, child: 0, quantity: Quantity(1 + rng.below(300), 100) })
    for day in 0..days {
      request.add_demand_on(parent, over(Nat.from_bytes(rng.bytes(bytes)), bottom), day)
    }
  }

  if has_stock { request.add_stock(0, Quantity(rng.below(10_000), 100)) }
  if has_batches { request.set_batch_size(0, Quantity(1 + rng.below(50), 10)) }
  bill = Bill.new(edges)
  top = Nat.from_bytes(rng.bytes(bytes))

  // The machine's speed comes and goes, so the three take turns, for about as long as each other,
  // and each keeps its best time.
  var gcds = F64.infinity(), plans = F64.infinity(), schedule = F64.infinity()
  for _ in 0..5 {
    gcds = min(gcds, seconds_for(repeats, () => top.gcd(bottom)))
    plans = min(plans, seconds_for(repeats, () => bill.plan(request)))
    schedule = min(schedule, seconds_for(1, () => bill.schedule(request)))
  }

  per_line = plans / gcds
  per_row = schedule / F64(days) / (gcds / F64(repeats))
  Console.print(
    "{kind}, stock {has_stock}, batches {has_batches}: {per_line.to_fixed(2)} gcds a line, {per_row.to_fixed(2)} a row"
  )
  per_line <= kind.per_line and per_row <= kind.per_row
}

fn main() -> u8 {
  var rng = random.new(1), code: u8 = 0
  for kind in Kind.all {
    for has_stock in [false, true] {
      for has_batches in [false, true] {
        if not is_quick(kind, has_stock, has_batches, edit rng) { code = 1 }
      }
    }
  }

  code
}
