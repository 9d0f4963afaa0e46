// Draws small bills in which long totals meet, at a shared part and in what it carries from day to
// day. A gcd of two long numbers is by far the slowest step, so this counts the time in those.

import big { Nat }
import quantities { Bill, Edge, Quantity, Request }
import random

const days = 40

// How many gcds a kind of total may cost for a plan's line and for a schedule's row, however many
// parents the part has. A `twelfth` is a decimal times a short fraction.
table Kind | per_line: F64 | per_row: F64 {
  decimal  | 0.5           | 0.5
  twelfth  | 0.5           | 0.5
  fraction | 2.0           | 1.0
}

// Takes the best of several runs, since the machine may be busy.
fn seconds_for<T, E>(work: fn() -> T fails E) -> F64 {
  var best = 1h
  for _ in 0..5 {
    started = Clock.monotonic()
    _ = work()
    best = min(best, Clock.monotonic() - started)
  }

  best.float_seconds()
}

// Returns a denominator of about 6,000 digits.
fn denominator_of(kind: Kind, edit rng: random.Rng) -> Nat {
  decimal = Nat.from_u64(5).pow(6_000 + rng.below(500)).shl(rng.below(6_000))
  match kind {
    :decimal => decimal
    :twelfth => decimal.mul(Nat.from_u64(12))
    :fraction => Nat.from_bytes(rng.bytes(2_500))
  }
}

// Part 0 has several parents, each of which is asked for in long quantities of this kind.
fn is_quick(kind: Kind, has_stock: Bool, has_batches: Bool, edit rng: random.Rng) -> Bool {
  bottom = denominator_of(kind, edit rng)
  bytes = bottom.bit_length() / 8
  var edges = List<Edge<Int>>(), request = Request<Int>()
  for parent in 1..=5 + rng.below(4) {
    edges.push(Edge { parent, child: 0, quantity: Quantity(1 + rng.below(300), 100) })
    for day in 0..days {
      demand = Quantity.from_big(Nat.from_bytes(rng.bytes(bytes)), bottom)
      request.add_demand_on(parent, demand else panic("the denominator isn't zero"), day)
    }
  }

  if has_stock { request.add_stock(0, Quantity(rng.below(10_000), 100)) }
  if has_batches { request.set_batch_size(0, Quantity(1 + rng.below(50), 10)) }
  bill = Bill.new(edges)
  top = Nat.from_bytes(rng.bytes(bytes))
  one_gcd = seconds_for(() => top.gcd(bottom))
  per_line = seconds_for(() => bill.plan(request)) / one_gcd
  per_row = seconds_for(() => bill.schedule(request)) / one_gcd / F64(days)
  Console.print(
    "{kind}, stock {has_stock}, batches {has_batches}: {per_line.to_fixed(2)} gcds a line, {per_row.to_fixed(2)} a row"
  )
  per_line <= kind.per_line and per_row <= kind.per_row
}

fn main() -> u8 {
  var rng = random.new(1), code: u8 = 0
  for kind in Kind.all {
    for has_stock in [false, true] {
      for has_batches in [false, true] {
        if not is_quick(kind, has_stock, has_batches, edit rng) { code = 1 }
      }
    }
  }

  code
}
