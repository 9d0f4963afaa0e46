// Compares schedules with a slow model, written from the rules in README.md. The model visits every
// day, even the empty ones, and counts in Ints.

import quantities { Bill, Edge, Order, Quantity, Request, Row, Schedule }
import random
import ./ranked_edges { ranked_edges }

// With so few parts and days, much is shared and many things fall on one day.
const part_count = 5
const last_day = 3
const longest_lead = 2

// Closed days can move an order back as far as the day before the first that an entry names.
const first_day = -last_day - 1 - part_count * longest_lead

// The model's number for 1. An entry and each of up to four links divide by 6, and that stays
// exact.
const one = 6 * 6 * 6 * 6 * 6

data Link { parent: Int, child: Int, sixths: Int }
type Kind = want | want_today | have | deliver | batch | lead | close

// The number is of sixths, or for a lead time, of days.
data Entry { kind: Kind, part: Int, number: Int, day: Int }

fn random_links(edit rng: random.Rng) -> List<Link> {
  ranked_edges(part_count, 12, edit rng, (parent, child, edit draws) => {
    Link { parent, child, sixths: draws.below(13) }
  })
}

fn random_entry(edit rng: random.Rng) -> Entry {
  kind = Kind.all[rng.below(Kind.all.size)]
  number = match kind {
    :batch => 1 + rng.below(18)
    :lead => rng.below(longest_lead + 1)
    :close => 0
    :want | :want_today | :have | :deliver => rng.below(13)
  }

  day = if kind is :want_today { 0 } else { rng.below(2 * last_day + 1) - last_day }
  Entry { kind, part: rng.below(part_count), number, day }
}

fn request_of(entries: [Entry]) -> Request<Int> {
  var request = Request<Int>()
  for entry in entries {
    quantity = Quantity(entry.number, 6)
    match entry.kind {
      :want => request.add_demand_on(entry.part, quantity, entry.day)
      :want_today => request.add_demand(entry.part, quantity)
      :have => request.add_stock(entry.part, quantity)
      :deliver => request.add_delivery(entry.part, quantity, entry.day)
      :batch => request.set_batch_size(entry.part, quantity)
      :lead => request.set_lead_time(entry.part, entry.number)
      :close => request.close_day(entry.day)
    }
  }

  request
}

fn amount_of(entries: [Entry], is_counted: fn(Entry) -> Bool) -> Int {
  entries.filter(is_counted).sum(entry => entry.number * one / 6)
}

// `started` has how much of each part is started on each day, and gets this part's orders too.
fn expected_rows(
  part: Int,
  links: [Link],
  entries: [Entry],
  edit started: Map<(Int, Int), Int>,
) -> List<Row<Int>> {
  own = entries.filter(entry => entry.part == part)
  var rows = List<Row<Int>>(), held = amount_of(own, entry => entry.kind is :have)
  for day in first_day..=last_day {
    var needs = Map<Int, Int>()
    for link in links.filter(link => link.child == part) {
      made = started.get((link.parent, day)) else 0
      needs.get_or_insert(link.parent, 0) += made * link.sixths / 6
    }

    needs.retain((_, need) => need > 0)
    requested = amount_of(own, entry => entry.kind is :want | :want_today and entry.day == day)
    gross = requested + needs.values().sum()
    delivered = amount_of(own, entry => entry.kind is :deliver and entry.day == day)
    var ordered = max(gross - held - delivered, 0)
    if own.last_where(entry => entry.kind is :batch) is some(batch) {
      ordered = ordered.round_up(batch.number * one / 6)
    }

    held += delivered + ordered - gross
    started.get_or_insert((part, start_of(part, day, entries)), 0) += ordered
    if gross > 0 or delivered > 0 {
      rows.push(Row {
        day,
        requested: Quantity(requested, one),
        contributions: Map.of_pairs(needs.map((parent, need) => (parent, Quantity(need, one)))),
        gross: Quantity(gross, one),
        delivered: Quantity(delivered, one),
        ordered: Quantity(ordered, one),
        left_over: Quantity(held, one),
      })
    }
  }

  rows
}

fn lead_of(part: Int, entries: [Entry]) -> Int {
  entries.last_where(entry => entry.kind is :lead and entry.part == part)?.number else 0
}

fn start_of(part: Int, due: Int, entries: [Entry]) -> Int {
  var start = due - lead_of(part, entries)
  while entries.any(entry => entry.kind is :close and entry.day == start) { start -= 1 }
  start
}

fn expected(parts: [Int], links: [Link], entries: [Entry]) -> Schedule<Int> {
  var rows = Map<Int, List<Row<Int>>>(), started = Map<(Int, Int), Int>()
  for part in parts {
    rows[part] = expected_rows(part, links, entries, edit started)
  }

  var orders = List<Order<Int>>()
  for start in first_day..=last_day {
    for part in parts {
      for row in rows[part] {
        if row.ordered.is_zero() or start_of(part, row.day, entries) != start { continue }
        orders.push(Order { part, quantity: row.ordered, start, due: row.day, is_late: start < 0 })
      }
    }
  }

  Schedule { rows, orders }
}

test "a schedule agrees with the model" (seed: Int) {
  var rng = random.new(seed)
  links = random_links(edit rng)
  has_closed_days = each(false, true)
  entries = List
    .filled_by(rng.below(48), _ => random_entry(edit rng))
    .filter(entry => has_closed_days or entry.kind is not :close)
  edges = links.map(link => Edge<Int> {
    parent: link.parent,
    child: link.child,
    quantity: Quantity(link.sixths, 6),
  })

  bill = Bill.new(edges, List.filled_by(part_count, part => part))
  schedule = bill.schedule(request_of(entries))
  model = expected(bill.parents.keys(), links, entries)
  expect schedule == model

  // Maps are == in any order, so their orders are compared here.
  expect schedule.rows.keys() == model.rows.keys()
  for part, rows in schedule.rows {
    expect rows.map(row => row.contributions.keys())
      == model.rows[part].map(row => row.contributions.keys())
  }
}
