// The bills of yields that the scripts on long totals share, and the checks of their answers.

import quantities { Bill, Edge, Quantity, Request, Row }
import ./timing { timed }

// Whether each edge is the exact fraction, or is rounded up to four decimals.
pub type Edges = exact | rounded

pub fn check(found: Str, expected: Str) {
  if found == expected { return }
  Log.line("found {found}, but expected {expected}")
  panic("an answer is wrong")
}

pub fn yields(levels: Size, width: Size, children: Size, kind: Edges) -> Bill<Int> {
  var edges = List<Edge<Int>>()
  for parent in 0..(levels - 1) * width {
    for k in 0..children {
      exact = Quantity(10_000, 8_000 + 37 * edges.size % 2_000)
      quantity = if kind is :rounded { exact.round_up(Quantity(1, 10_000)) } else { exact }
      child = (parent / width + 1) * width + (children * parent + k) % width
      edges.push(Edge { parent, child, quantity })
    }
  }

  Bill.new(edges)
}

fn rounded_figures(row: Row<Int>) -> Text {
  "{row.day} {row.gross.to_fixed(6, :half_up)} {row.ordered} {row.left_over.to_fixed(6, :half_up)}"
}

pub fn time_year_of_yields(edges: Edges, has_batches: Bool) -> Duration {
  bill = yields(levels: 7, width: 200, children: 5, edges)
  var request = Request<Int>()
  for i in 0..200 {
    for day in 0..365 {
      request.add_demand_on(i, Quantity(1 + (i + 7 * day) % 50), day)
    }

    if has_batches { request.set_batch_size(1_200 + i, Quantity(5)) }
  }

  (schedule, took) = timed(() => bill.schedule(request))
  check("{schedule.orders.size}", "511000")
  if has_batches and edges is :exact {
    rows = schedule.rows[1_200]
    check(rounded_figures(rows[0]), "0 771893.351808 771895 1.648192")
    check(rounded_figures(rows[1]), "1 770182.545630 770185 4.102562")
    check(rounded_figures(rows[364]), "364 772639.750457 772640 3.326056")
  }

  took
}
