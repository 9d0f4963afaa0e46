// Draws small bills in which long totals meet, at a shared part and in what it carries from day to
// day. A gcd of two long numbers is by far the slowest step, so this counts the time in those.

import big { Nat }
import quantities { Bill, Edge, Quantity, Request }
import random
import ./support/fractions { over }
import ./support/timing { average_time, exit_code, is_within_limit }

const days = 40
const repeats = 10

// How many gcds a kind of total may cost for a plan's line and for a schedule's row, however many
// parents the part has. A `twelfth` is a decimal times a short fraction.
table Kind | per_line: F64 | per_row: F64 {
  decimal  | 0.5           | 0.5
  twelfth  | 0.5           | 0.5
  fraction | 2.0           | 1.0
}

// Returns a denominator of about 15,000 digits, so that a gcd outweighs the passes over it.
fn denominator_of(kind: Kind, edit rng: random.Rng) -> Nat {
  decimal = Nat.from_u64(5).pow(15_000 + rng.below(500)).shl(rng.below(15_000))
  match kind {
    :decimal => decimal
    :twelfth => decimal.mul(Nat.from_u64(12))
    :fraction => Nat.from_bytes(rng.bytes(6_250))
  }
}

// Part 0 has several parents, each of which is asked for in long quantities of this kind.
fn takes_few_gcds(kind: Kind, has_stock: Bool, has_batches: Bool, edit rng: random.Rng) -> Bool {
  bottom = denominator_of(kind, edit rng)
  bytes = bottom.bit_length() / 8
  var edges = List<Edge<Int>>(), request = Request<Int>()
  for parent in 1..=5 + rng.below(4) {
    edges.push(Edge { parent, child: 0, quantity: Quantity(1 + rng.below(300), 100) })
    for day in 0..days {
      request.add_demand_on(parent, over(Nat.from_bytes(rng.bytes(bytes)), bottom), day)
    }
  }

  if has_stock { request.add_stock(0, Quantity(rng.below(10_000), 100)) }
  if has_batches { request.set_batch_size(0, Quantity(1 + rng.below(50), 10)) }
  bill = Bill.new(edges)
  top = Nat.from_bytes(rng.bytes(bytes))

  // The machine's speed comes and goes, so the three take turns, for about as long as each other,
  // and each keeps its best time.
  var gcd = 1h, line = 1h, row = 1h
  for _ in 0..5 {
    gcd = min(gcd, average_time(repeats, () => top.gcd(bottom)))
    line = min(line, average_time(repeats, () => bill.plan(request)))
    row = min(row, average_time(runs: 1, () => bill.schedule(request)) / days)
  }

  name = "{kind}, stock {has_stock}, batches {has_batches}"
  is_line_quick = is_within_limit("{name}, a line", line, gcd, kind.per_line)
  is_row_quick = is_within_limit("{name}, a row", row, gcd, kind.per_row)
  is_line_quick and is_row_quick
}

fn main() -> u8 {
  var rng = random.new(1), verdicts = List<Bool>()
  for kind in Kind.all {
    for has_stock in [false, true] {
      for has_batches in [false, true] {
        verdicts.push(takes_few_gcds(kind, has_stock, has_batches, edit rng))
      }
    }
  }

  exit_code(verdicts)
}
