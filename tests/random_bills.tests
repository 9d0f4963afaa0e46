// Checks bills of up to 40 parts against slow models and the rules in NOTES.md. The five parts of
// model.tests are too few for a long answer, or for many parts that are out of order.

import quantities { Bill, Edge, Loop, Quantity, Request }
import random
import ./ranked_edges { ranked_edges }

const part_count = 40

fn random_edges(edit rng: random.Rng) -> List<Edge<Int>> {
  ranked_edges(part_count, 3 * part_count, edit rng, (parent, child, edit draws) => {
    Edge<Int> { parent, child, quantity: Quantity(draws.below(8), 1 + draws.below(6)) }
  })
}

fn is_linked(edges: [Edge<Int>], parent: Int, child: Int) -> Bool {
  edges.any(edge => edge.parent == parent and edge.child == child)
}

fn expected_order(edges: [Edge<Int>], loose_parts: [Int]) -> List<Int> {
  var mentioned = List<Int>(), order = List<Int>()
  for edge in edges {
    mentioned.push_unique(edge.parent)
    mentioned.push_unique(edge.child)
  }

  for part in loose_parts { mentioned.push_unique(part) }
  for part in mentioned { place(edit order, part, edges, mentioned) }
  order
}

// Lists a part, after moving ahead of it any parents that aren't listed yet.
fn place(edit order: List<Int>, part: Int, edges: [Edge<Int>], mentioned: [Int]) {
  if order.has(part) { return }
  for other in mentioned {
    if is_linked(edges, other, part) { place(edit order, other, edges, mentioned) }
  }

  order.push(part)
}

test "a plan lists parts by first mention, with parents moved ahead" (seed: Int) {
  var rng = random.new(seed)
  edges = random_edges(edit rng)
  loose_parts = List.filled_by(rng.below(8), _ => rng.below(2 * part_count))
  bill = Bill.new(edges, loose_parts)
  order = expected_order(edges, loose_parts)
  expect bill.parents.keys() == order

  // The order of the request makes no difference.
  var request = Request<Int>()
  for part in rng.sample(order, order.size / 2) { request.add_demand(part, Quantity(1)) }
  expect bill.plan(request).keys() == order
}

// A refusal is proved to show a real loop, but not that `Bill.new` gets that far without a panic.
test "an edge back up a path is refused, with a loop through that edge" (seed: Int) {
  var rng = random.new(seed)
  var edges = random_edges(edit rng)
  top = rng.below(part_count)
  var bottom = top
  while rng.choice(edges.filter(edge => edge.parent == bottom)) is some(edge) {
    bottom = edge.child
  }

  back = Edge<Int> { parent: bottom, child: top, quantity: Quantity(rng.below(2)) }
  edges.insert(rng.below(edges.size + 1), back)
  _ = Bill.new(edges) catch Loop { parts } {
    expect parts.find(bottom) is some(at) and parts[(at + 1) % parts.size] == top
    return
  }

  panic("the loop wasn't refused")
}

// Follows every path upward by itself, and adds its product to each part that it reaches.
fn trace_up(edit found: Map<Int, Quantity>, edges: [Edge<Int>], part: Int, inside: Quantity) {
  for edge in edges {
    if edge.child != part { continue }
    by_this_path = inside.mul(edge.quantity)
    found[edge.parent] = (found.get(edge.parent) else Quantity(0)).add(by_this_path)
    trace_up(edit found, edges, edge.parent, by_this_path)
  }
}

test "where_used agrees with following every path, and lists parents later" (seed: Int) {
  var rng = random.new(seed)
  edges = random_edges(edit rng)
  bill = Bill.new(edges)
  for part in bill.parents.keys() {
    var expected = Map<Int, Quantity>()
    trace_up(edit expected, edges, part, Quantity(1))
    containers = bill.where_used(part)
    expect containers == expected
    for edge in edges {
      if containers.position(edge.child) is some(at) {
        expect containers.position(edge.parent) is some(later) and at < later
      }
    }
  }
}

fn random_quantity(edit rng: random.Rng) -> Quantity {
  Quantity(1 + rng.below(40), 1 + rng.below(4))
}

// Most days are close together, and some are at the limits.
fn random_day(edit rng: random.Rng) -> Int {
  if rng.below(8) == 0 { 10_000 * (2 * rng.below(2) - 1) } else { rng.below(9) - 4 }
}

fn random_request(edit rng: random.Rng, delivery_count: Int, closed_count: Int) -> Request<Int> {
  var request = Request<Int>()
  for _ in 0..part_count / 2 {
    request.add_demand_on(rng.below(part_count), random_quantity(edit rng), random_day(edit rng))
    request.add_stock(rng.below(part_count), random_quantity(edit rng))
    request.set_batch_size(rng.below(part_count), random_quantity(edit rng))
    request.set_lead_time(rng.below(part_count), random_day(edit rng).abs())
  }

  for _ in 0..delivery_count {
    request.add_delivery(rng.below(part_count), random_quantity(edit rng), random_day(edit rng))
  }

  for _ in 0..closed_count { request.close_day(random_day(edit rng)) }
  request
}

fn total(terms: [Quantity]) -> Quantity {
  var so_far = Quantity(0)
  for term in terms { so_far = so_far.add(term) }
  so_far
}

test "without deliveries, a part's orders add up to what the plan says to get" (seed: Int) {
  var rng = random.new(seed)
  bill = Bill.new(random_edges(edit rng), List.filled_by(part_count, part => part))
  request = random_request(edit rng, 0, closed_count: each(0, 7))
  orders = bill.schedule(request).orders
  for part, line in bill.plan(request) {
    own = orders.filter(order => order.part == part)
    expect total(own.map(order => order.quantity)) == line.supply.planned
  }
}

// Totals the entries up to the end of a day.
fn total_by(entries: [(Int, Quantity)], last: Int) -> Quantity {
  total(entries.filter(((day, _)) => day <= last).map(((_, quantity)) => quantity))
}

// This reads only the list of orders, which is what a user acts on, and none of the rows.
test "carrying out the orders never leaves me short, and no batch could wait" (seed: Int) {
  var rng = random.new(seed)
  edges = random_edges(edit rng)
  request = random_request(edit rng, part_count, closed_count: each(0, 7))
  orders = Bill.new(edges, List.filled_by(part_count, part => part)).schedule(request).orders
  for part in 0..part_count {
    own = orders.filter(order => order.part == part)
    arriving = (request.deliveries.get(part) else Map()).map((day, quantity) => (day, quantity))
      + own.map(order => (order.due, order.quantity))
    var used = (request.demand_by_day.get(part) else Map()).map((day, quantity) => (day, quantity))
    for edge in edges.filter(edge => edge.child == part) {
      for order in orders.filter(order => order.part == edge.parent) {
        used.push((order.start, order.quantity.mul(edge.quantity)))
      }
    }

    stock = request.stock.get(part) else Quantity(0)
    for (day, _) in used {
      expect stock.add(total_by(arriving, day)).compare(total_by(used, day)) >= 0
    }

    for order in own {
      spare = stock.add(total_by(arriving, order.due)).checked_sub(total_by(used, order.due))
        else panic("I'm short on the day that an order is due")
      expect if request.batch_sizes.get(part) is some(size) {
        spare.compare(size) < 0
      } else {
        spare.is_zero()
      }
    }
  }
}

test "every order starts on the last open day that leaves it its lead time" (seed: Int) {
  var rng = random.new(seed)
  bill = Bill.new(random_edges(edit rng), List.filled_by(part_count, part => part))
  request = random_request(edit rng, part_count, closed_count: 7)
  closed = request.calendar.closed.map(day => Int(day))
  for order in bill.schedule(request).orders {
    latest = order.due - (request.lead_times.get(order.part) else 0)
    expect order.start <= latest and not closed.has(order.start)
    for day in order.start + 1..=latest { expect closed.has(day) }
  }
}
