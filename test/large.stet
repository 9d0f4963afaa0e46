// Plans and schedules a bill of 100,000 parts and nearly a million edges, checks the totals, and
// prints how long it took.

import quantities { Bill, Edge, Quantity, Request }
import ./support/timing { timed }

const levels = 20
const width = 5_000
const children = 10

// Every part but the last level's is a mixture of ten on the next level, whose shares add up to
// one. So each level needs the same total as the one above it.
fn mixtures() -> List<Edge<Text>> {
  var edges = List<Edge<Text>>()
  for level in 0..levels - 1 {
    for column in 0..width {
      for i in 1..=children {
        child = name(level + 1, (column * 7 + i * i * 31) % width)
        edges.push(Edge { parent: name(level, column), child, quantity: Quantity(i, 55) })
      }
    }
  }

  edges
}

fn name(level: Int, column: Int) -> Text { "{level}-{column}" }

fn main() -> u8 {
  edges = mixtures()
  var request = Request<Text>()
  for column in 0..width { request.add_demand(name(0, column), Quantity(column + 1)) }

  (bill, making) = timed(() => Bill.new(edges))
  (plan, planning) = timed(() => bill.plan(request))
  (containers, tracing) = timed(() => bill.where_used(name(levels - 1, 0)))
  Console.print("bill {making}, plan {planning}, where used {tracing} for {containers.size} parts")

  var raw_materials = Quantity(0)
  for column in 0..width {
    raw_materials = raw_materials.add(plan[name(levels - 1, column)].gross)
  }

  if raw_materials != Quantity(width * (width + 1) / 2) {
    Log.line("the last level totals {raw_materials}, which isn't what was asked for")
    return 1
  }

  for level in 0..levels {
    for column in 0..width { request.set_lead_time(name(level, column), level) }
  }

  (orders, scheduling) = timed(() => bill.schedule(request).orders)
  Console.print("schedule {scheduling} for {orders.size} orders")

  // Each level has one lead time, so each part has one order.
  if orders.size != plan.size
      or orders.any(order => order.quantity != plan[order.part].supply.planned) {
    Log.line("the orders aren't what the plan says to get")
    return 1
  }

  0
}
