// Times bills whose edges are short, but which carry long totals from day to day.

import quantities { Bill, Edge, Quantity, Request }
import ./support/amounts { amount }
import ./support/timed_bills { check, is_quick, time_year_of_yields }

type Children = plain | stocked | batched

fn time_deep_chain(children: Children) -> Duration {
  var edges =
    List.filled_by(3_000, i => Edge<Int> { parent: i, child: i + 1, quantity: amount("1.03") })
  var request = Request<Int>()
  for day in 0..50 { request.add_demand_on(0, Quantity(1), day) }
  for child in 3_001..=4_000 {
    edges.push(Edge { parent: 3_000, child, quantity: Quantity(3) })
    if children is :stocked { request.add_stock(child, amount("1e50")) }
    if children is :batched { request.set_batch_size(child, Quantity(5)) }
  }

  bill = Bill.new(edges)
  started = Clock.monotonic()
  schedule = bill.schedule(request)
  took = Clock.monotonic() - started
  check("{schedule.orders.size}", if children is :stocked { "150050" } else { "200050" })
  if children is :batched {
    for child in 3_001..=4_000 {
      check(schedule.rows[child][0].left_over.to_fixed(6, :half_up), "0.895713")
      check(schedule.rows[child][49].left_over.to_fixed(6, :half_up), "4.785625")
    }
  }

  took
}

fn main() -> u8 {
  verdicts = [
    is_quick("yields in batches", 20, is_hard => time_year_of_yields(true, not is_hard)),
    is_quick(
      "a chain with stock",
      4,
      is_hard => time_deep_chain(if is_hard { :stocked } else { :plain }),
    ),
    is_quick(
      "a chain with batches",
      4,
      is_hard => time_deep_chain(if is_hard { :batched } else { :plain }),
    ),
  ]

  if verdicts.has(false) { 1 } else { 0 }
}
