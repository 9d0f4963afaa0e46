// The year of yields that two scripts time, and how they check their answers.

import quantities { Quantity, Request, Row }
import ./timing { timed }
import ./yields { Edges, yields }

pub fn check(found: Str, expected: Str) {
  if found == expected { return }
  Log.line("found {found}, but expected {expected}")
  panic("an answer is wrong")
}

fn rounded_figures(row: Row<Int>) -> Text {
  "{row.day} {row.gross.to_fixed(6, :half_up)} {row.ordered} {row.left_over.to_fixed(6, :half_up)}"
}

pub fn time_year_of_yields(edges: Edges, has_batches: Bool) -> Duration {
  bill = yields(levels: 7, width: 200, children: 5, edges)
  var request = Request<Int>()
  for i in 0..200 {
    for day in 0..365 {
      request.add_demand_on(i, Quantity(1 + (i + 7 * day) % 50), day)
    }

    if has_batches { request.set_batch_size(1_200 + i, Quantity(5)) }
  }

  (schedule, took) = timed(() => bill.schedule(request))
  check("{schedule.orders.size}", "511000")
  if has_batches and edges is :exact {
    rows = schedule.rows[1_200]
    check(rounded_figures(rows[0]), "0 771893.351808 771895 1.648192")
    check(rounded_figures(rows[1]), "1 770182.545630 770185 4.102562")
    check(rounded_figures(rows[364]), "364 772639.750457 772640 3.326056")
  }

  took
}
