// What the scripts on long totals share. They check the answers, and compare each time with that of
// a like bill, so that the machine's speed doesn't matter.

import quantities { Bill, Edge, Quantity, Request, Row }

pub fn check(found: Str, expected: Str) {
  if found == expected { return }
  Log.line("found {found}, but expected {expected}")
  panic("an answer is wrong")
}

pub fn yields(levels: Size, width: Size, children: Size, is_rounded: Bool) -> Bill<Int> {
  var edges = List<Edge<Int>>()
  for parent in 0..(levels - 1) * width {
    for k in 0..children {
      exact = Quantity(10_000, 8_000 + 37 * edges.size % 2_000)
      quantity = if is_rounded { exact.round_up(Quantity(1, 10_000)) } else { exact }
      child = (parent / width + 1) * width + (children * parent + k) % width
      edges.push(Edge { parent, child, quantity })
    }
  }

  Bill.new(edges)
}

fn figures(row: Row<Int>) -> Text {
  "{row.day} {row.gross.to_fixed(6, :half_up)} {row.ordered} {row.left_over.to_fixed(6, :half_up)}"
}

pub fn time_year_of_yields(has_batches: Bool, is_rounded: Bool) -> Duration {
  bill = yields(7, 200, 5, is_rounded)
  var request = Request<Int>()
  for i in 0..200 {
    for day in 0..365 {
      request.add_demand_on(i, Quantity(1 + (i + 7 * day) % 50), day)
    }

    if has_batches { request.set_batch_size(1_200 + i, Quantity(5)) }
  }

  started = Clock.monotonic()
  schedule = bill.schedule(request)
  took = Clock.monotonic() - started
  check("{schedule.orders.size}", "511000")
  if has_batches and not is_rounded {
    rows = schedule.rows[1_200]
    check(figures(rows[0]), "0 771893.351808 771895 1.648192")
    check(figures(rows[1]), "1 770182.545630 770185 4.102562")
    check(figures(rows[364]), "364 772639.750457 772640 3.326056")
  }

  took
}

// `time` runs the hard bill or the like one. It gets three tries, since the machine may be busy.
pub fn is_quick<E>(name: Str, most_times_slower: Int, time: fn(Bool) -> Duration fails E) -> Bool {
  for _ in 0..3 {
    like = time(false)
    hard = time(true)
    Console.print("{name}: {hard}, against {like}")
    if hard <= like * most_times_slower { return true }
  }

  Log.line("{name} took over {most_times_slower} times as long as a like bill")
  false
}
