// Bills whose shapes would defeat a tree expansion, a recursion or an Int.

import big { Nat }
import quantities { Bill, Edge, Loop, Quantity, Request }
import random
import ../test/support/fractions { over }

fn link(parent: Int, child: Int) -> Edge<Int> { Edge { parent, child, quantity: Quantity(1) } }

fn one_of(part: Int) -> Request<Int> {
  var request = Request<Int>()
  request.add_demand(part, Quantity(1))
  request
}

test "200 stacked diamonds have 2^200 paths, and each is counted" {
  var edges = List<Edge<Int>>()
  for top in 0..600 by 3 {
    for side in [top + 1, top + 2] { edges.extend([link(top, side), link(side, top + 3)]) }
  }

  bill = Bill.new(edges)
  paths = over(Nat.from_u64(2).pow(200), Nat.from_u64(1))
  expect paths == bill.plan(one_of(0))[600].gross
  expect paths == bill.where_used(600)[0]
}

test "a chain may be very deep, and so may a loop" {
  depth = 100_000
  var edges = List.filled_by(depth, i => link(depth - i - 1, depth - i))
  bill = Bill.new(edges)
  expect bill.plan(one_of(0))[depth].gross == Quantity(1)
  expect bill.where_used(depth).size == depth

  edges.push(link(depth, 0))
  _ = Bill.new(edges) catch Loop { parts } {
    expect parts.size == depth + 1
    return
  }

  panic("the loop wasn't refused")
}

test "a part may have very many parents, each of which needs a fraction of it" {
  count = 50_000
  var edges = List<Edge<Int>>(), request = Request<Int>()
  for parent in 1..=count {
    edges.push(Edge { parent, child: 0, quantity: Quantity(parent, 7) })
    request.add_demand(parent, Quantity(1))
  }

  bill = Bill.new(edges)
  line = bill.plan(request)[0]
  expect line.contributions.size == count and line.gross == Quantity(count * (count + 1), 14)
  containers = bill.where_used(0)
  expect containers.size == count
  expect containers.all((parent, quantity) => quantity == Quantity(parent, 7))
}

test "a part's parents may all need it in different fractions" {
  // These add up to count / (count + 1), but in this order the sums on the way are very long.
  count = 50_000
  var edges = List<Edge<Int>>(), request = Request<Int>(), rng = random.new(1)
  for parent in 1..=count {
    edges.push(Edge { parent, child: 0, quantity: Quantity(1, parent * (parent + 1)) })
    request.add_demand(parent, Quantity(1))
  }

  rng.shuffle(edit edges)
  expect Bill.new(edges).plan(request)[0].gross == Quantity(count, count + 1)
}

test "200 stacked diamonds with a slower side spread 2^200 paths over 201 days" {
  var edges = List<Edge<Int>>(), request = Request<Int>()
  for top in 0..600 by 3 {
    for side in [top + 1, top + 2] { edges.extend([link(top, side), link(side, top + 3)]) }
    request.set_lead_time(top + 1, 1)
  }

  request.add_demand_on(0, Quantity(1), 200)
  schedule = Bill.new(edges).schedule(request)
  rows = schedule.rows[600]
  expect rows.map(row => row.day) == List.filled_by(201, day => day)
  expect rows[0].gross == Quantity(1) and rows[1].gross == Quantity(200)

  var ordered = Quantity(0)
  for order in schedule.orders {
    if order.part == 600 { ordered = ordered.add(order.quantity) }
  }

  expect over(Nat.from_u64(2).pow(200), Nat.from_u64(1)) == ordered
}

test "a very deep chain may start a billion days late" {
  count = 100_000
  var request = one_of(0)
  for part in 0..count { request.set_lead_time(part, 10_000) }
  orders = Bill.new(List.filled_by(count - 1, i => link(i, i + 1))).schedule(request).orders
  expect orders.size == count and orders.all(order => order.is_late)
  expect orders[0].part == count - 1 and orders[0].start == -1_000_000_000
}
