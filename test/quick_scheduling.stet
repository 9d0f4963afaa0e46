// Checks that a schedule's work follows its edges and its rows. Each of these bills has few of
// both, but would be slow if some pass went over the edges times the days.

import quantities { Bill, Edge, Quantity, Request }
import ./support/timing { best_time, exit_code, is_within_limit }

const width = 20_000

// Each shape is compared with a plain one of the same size, so that the machine's speed doesn't
// matter. A pass over the edges times the days would be hundreds of times slower.
const most_times_slower = 20.0

// Part 0 has `width` children, and is asked for on as many days.
fn time_wide_parent(per_unit: Quantity, stock: Quantity, is_closed: Bool = false) -> Duration {
  var request = new_request(is_closed)
  request.add_stock(0, stock)
  for i in 0..width { request.add_demand_on(0, Quantity(1), i - width / 2) }
  scheduling_time(
    List.filled_by(width, i => Edge<Int> { parent: 0, child: i + 1, quantity: per_unit }),
    request,
  )
}

// Part 0 has `width` parents, which are asked for on this many different days.
fn time_shared_child(day_count: Int, is_closed: Bool = false) -> Duration {
  var request = new_request(is_closed)
  for i in 0..width {
    request.add_demand_on(i + 1, Quantity(1), i % day_count - width / 2)
  }

  scheduling_time(
    List.filled_by(width, i => Edge<Int> { parent: i + 1, child: 0, quantity: Quantity(1) }),
    request,
  )
}

// If `is_closed`, every day that can be closed is, so all of the orders start together.
fn new_request(is_closed: Bool) -> Request<Int> {
  var request = Request<Int>()
  if is_closed {
    for day in -10_000..=10_000 { request.close_day(day) }
  }

  request
}

fn scheduling_time(edges: [Edge<Int>], request: Request<Int>) -> Duration {
  bill = Bill.new(edges)
  best_time(tries: 3, runs: 1, () => {
    if bill.schedule(request).rows[0].is_empty() { panic("part 0 has some demand") }
  })
}

fn main() -> u8 {
  plain = time_shared_child(day_count: 1)
  times = [
    ("many parents on different days", time_shared_child(width)),
    ("many orders over edges of zero", time_wide_parent(Quantity(0), Quantity(0))),
    ("many rows that stock covers", time_wide_parent(Quantity(1), Quantity(width))),
    ("many parents in a long closure", time_shared_child(width, is_closed: true)),
    (
      "many orders that start together",
      time_wide_parent(Quantity(1), Quantity(0), is_closed: true),
    ),
  ]

  exit_code(times.map(((name, took)) => is_within_limit(name, took, plain, most_times_slower)))
}
