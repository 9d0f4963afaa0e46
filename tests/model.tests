// Compares the package with a slow model, written from SPEC.md. The model follows every path, and
// counts in Ints.

import quantities { Bill, Edge, Loop, Quantity, Request }

// With only five parts, most of them are shared.
const part_count = 5

type Part = Int where 0 <= it < part_count
type Sixths = Int where 0 <= it <= 18
type BatchSixths = Int where 1 <= it <= 30

data Link { parent: Part, child: Part, sixths: Sixths }
type Entry = want(Part, Sixths) | have(Part, Sixths) | batch(Part, BatchSixths)

// The model's number for 1. An entry and each of up to four links divide by 6, and that stays
// exact.
const one = 6 * 6 * 6 * 6 * 6

data Expected { gross: Int, from_stock: Int, planned: Int, left_over: Int }

fn expected(links: [Link], entries: [Entry], part: Part) -> Expected {
  var gross = 0, on_hand = 0, batch: Int? = none
  for entry in entries {
    match entry {
      :want(named, sixths) => if named == part { gross += sixths * one / 6 }
      :have(named, sixths) => if named == part { on_hand += sixths * one / 6 }
      :batch(named, sixths) => if named == part { batch = sixths * one / 6 }
    }
  }

  for parent in 0..part_count { gross += contribution(links, entries, parent, part) }
  net = max(gross - on_hand, 0)
  planned = if batch is some(size) { net.round_up(size) } else { net }
  Expected { gross, from_stock: gross - net, planned, left_over: on_hand + planned - gross }
}

fn contribution(links: [Link], entries: [Entry], parent: Part, child: Part) -> Int {
  sixths = sixths_between(links, parent, child)
  if sixths == 0 { 0 } else { expected(links, entries, parent).planned * sixths / 6 }
}

fn sixths_between(links: [Link], parent: Part, child: Part) -> Int {
  links.filter(link => link.parent == parent and link.child == child).sum(link => link.sixths)
}

// Expands one unit of `top` into a tree, and adds up the `part` in it.
fn amount_in(links: [Link], top: Part, part: Part) -> Int {
  if top == part { return one }
  var amount = 0
  for child in 0..part_count {
    sixths = sixths_between(links, top, child)
    if sixths > 0 { amount += amount_in(links, child, part) * sixths / 6 }
  }

  amount
}

fn is_linked(links: [Link], parent: Int, child: Int) -> Bool {
  links.any(link => link.parent == parent and link.child == child)
}

// Whether a path of up to `steps` links leads down from `top` to `part`.
fn contains(links: [Link], top: Int, part: Int, steps: Int = part_count) -> Bool {
  if steps == 0 { return false }
  for child in 0..part_count {
    if is_linked(links, top, child) and (child == part or contains(links, child, part, steps - 1)) {
      return true
    }
  }

  false
}

// Keeps each link that doesn't close a loop.
fn without_loops(links: [Link]) -> List<Link> {
  var kept = List<Link>()
  for link in links {
    if link.parent != link.child and not contains(kept, link.child, link.parent) { kept.push(link) }
  }

  kept
}

fn bill_of(links: [Link]) -> Bill<Int> {
  edges = links.map(link => Edge<Int> {
    parent: link.parent,
    child: link.child,
    quantity: Quantity(link.sixths, 6),
  })

  Bill.new(edges, List.filled_by(part_count, part => part))
}

fn request_of(entries: [Entry]) -> Request<Int> {
  var request = Request<Int>()
  for entry in entries {
    match entry {
      :want(part, sixths) => request.add_demand(part, Quantity(sixths, 6))
      :have(part, sixths) => request.add_stock(part, Quantity(sixths, 6))
      :batch(part, sixths) => request.set_batch_size(part, Quantity(sixths, 6))
    }
  }

  request
}

test "a plan agrees with the model" (drawn: List<Link>, entries: List<Entry>) {
  links = without_loops(drawn)
  plan = bill_of(links).plan(request_of(entries))
  expect plan.size == part_count
  for part, line in plan {
    model = expected(links, entries, part)
    expect line.gross == Quantity(model.gross, one)
    expect line.supply.from_stock == Quantity(model.from_stock, one)
    expect line.supply.net == Quantity(model.gross - model.from_stock, one)
    expect line.supply.planned == Quantity(model.planned, one)
    expect line.supply.left_over == Quantity(model.left_over, one)
    for parent in 0..part_count {
      needed = contribution(links, entries, parent, part)
      expect line.contributions.get(parent) == if needed > 0 { Quantity(needed, one) } else { none }
    }
  }
}

test "where_used agrees with expanding every tree" (drawn: List<Link>, part: Part) {
  links = without_loops(drawn)
  containers = bill_of(links).where_used(part)
  for top in 0..part_count {
    expect containers.has(top) == contains(links, top, part)
    if containers.has(top) {
      expect containers[top] == Quantity(amount_in(links, top, part), one)
    }
  }
}

test "a bill is refused just when a part contains itself, with a real loop" (links: List<Link>) {
  _ = bill_of(links) catch Loop { parts } {
    expect parts.size > 0 and Set.of(parts).size == parts.size
    for i, part in parts { expect is_linked(links, part, parts[(i + 1) % parts.size]) }
    return
  }

  for part in 0..part_count { expect not contains(links, part, part) }
}
