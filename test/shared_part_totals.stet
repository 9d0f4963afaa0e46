// Times bills whose edges are short, but whose long totals meet at shared parts.

import quantities { Bill, Edge, Quantity, Request }
import ./support/timed_bills { check, time_year_of_yields }
import ./support/timing { exit_code, is_ever_within_limit, timed }
import ./support/yields { Edges, yields }

fn time_deep_yields(edges: Edges) -> Duration {
  bill = yields(levels: 12, width: 1_000, children: 10, edges)
  var request = Request<Int>()
  for i in 0..1_000 { request.add_demand(i, Quantity(1)) }

  (plan, took) = timed(() => bill.plan(request))
  if edges is :exact {
    check(plan[11_000].gross.to_fixed(6, :half_up), "356225602067.290422")
  }

  took
}

// Each level has two parts. Unless they're shared, the edges that cross between them are zero.
fn time_deep_decimals(is_shared: Bool) -> Duration {
  var edges = List<Edge<Int>>(), request = Request<Int>()
  for level in 0..7_999 {
    for (from, to, hundredths) in [(0, 0, 103), (0, 1, 107), (1, 0, 51), (1, 1, 49)] {
      quantity = Quantity(if is_shared or from == to { hundredths } else { 0 }, 100)
      edges.push(Edge { parent: 2 * level + from, child: 2 * level + 2 + to, quantity })
    }
  }

  bill = Bill.new(edges)
  for top in 0..2 { request.add_demand(top, Quantity(1)) }

  (plan, took) = timed(() => bill.plan(request))
  check("{plan.size}", "16000")
  if is_shared {
    check([2, 3, 4, 5].map(part => "{plan[part].gross}").join(" "), "1.54 1.56 2.3818 2.4122")
  }

  took
}

// Returns the most that rounding each edge up to four decimals raises any part's gross demand by,
// in percent, on the first day of the year of yields.
fn cost_of_rounding() -> Quantity {
  var request = Request<Int>(), most = Quantity(1)
  for i in 0..200 { request.add_demand(i, Quantity(1 + i % 50)) }
  exact = yields(levels: 7, width: 200, children: 5, :exact).plan(request)
  for part, line in yields(levels: 7, width: 200, children: 5, :rounded).plan(request) {
    ratio = line.gross.checked_div(exact[part].gross) else panic("every part is needed")
    if ratio.compare(Quantity(1)) < 0 { panic("rounding up never lowers a gross demand") }
    if ratio.compare(most) > 0 { most = ratio }
  }

  most.mul(Quantity(100)).checked_sub(Quantity(100)) else panic("it's at least 100")
}

fn main() -> u8 {
  check(cost_of_rounding().to_fixed(3, :up), "0.031")
  exit_code([
    is_ever_within_limit(
      "a year of yields",
      time: () => time_year_of_yields(:exact, has_batches: false),
      time_plain: () => time_year_of_yields(:rounded, has_batches: false),
      limit: 20.0,
      tries: 3,
    ),
    is_ever_within_limit(
      "deep yields",
      time: () => time_deep_yields(:exact),
      time_plain: () => time_deep_yields(:rounded),
      limit: 90.0,
      tries: 3,
    ),
    is_ever_within_limit(
      "deep decimals",
      time: () => time_deep_decimals(is_shared: true),
      time_plain: () => time_deep_decimals(is_shared: false),
      limit: 15.0,
      tries: 3,
    ),
  ])
}
