// Times bills whose edges are short, but which carry long totals from day to day.

import big { Nat }
import quantities { Bill, Edge, Quantity, Request }
import ./support/fractions { over }
import ./support/timed_bills { check, time_year_of_yields }
import ./support/timing { exit_code, is_ever_within_limit, timed }

type Children = plain | stocked | batched

fn time_deep_chain(children: Children) -> Duration {
  var edges =
    List.filled_by(3_000, i => Edge<Int> { parent: i, child: i + 1, quantity: Quantity(103, 100) })
  var request = Request<Int>()
  for day in 0..50 { request.add_demand_on(0, Quantity(1), day) }
  ample = over(Nat.from_u64(10).pow(50), Nat.from_u64(1))
  for child in 3_001..=4_000 {
    edges.push(Edge { parent: 3_000, child, quantity: Quantity(3) })
    if children is :stocked { request.add_stock(child, ample) }
    if children is :batched { request.set_batch_size(child, Quantity(5)) }
  }

  bill = Bill.new(edges)
  (schedule, took) = timed(() => bill.schedule(request))
  check("{schedule.orders.size}", if children is :stocked { "150050" } else { "200050" })
  if children is :batched {
    for child in 3_001..=4_000 {
      check(schedule.rows[child][0].left_over.to_fixed(6, :half_up), "0.895713")
      check(schedule.rows[child][49].left_over.to_fixed(6, :half_up), "4.785625")
    }
  }

  took
}

fn main() -> u8 {
  exit_code([
    is_ever_within_limit(
      "yields in batches",
      time: () => time_year_of_yields(:exact, has_batches: true),
      time_plain: () => time_year_of_yields(:rounded, has_batches: true),
      limit: 20.0,
      tries: 3,
    ),
    is_ever_within_limit(
      "a chain with stock",
      time: () => time_deep_chain(:stocked),
      time_plain: () => time_deep_chain(:plain),
      limit: 4.0,
      tries: 3,
    ),
    is_ever_within_limit(
      "a chain with batches",
      time: () => time_deep_chain(:batched),
      time_plain: () => time_deep_chain(:plain),
      limit: 4.0,
      tries: 3,
    ),
  ])
}
