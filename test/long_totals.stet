// Plans and schedules bills whose edges are short but whose totals are long. It checks the answers,
// and compares each time with that of a like bill, so that the machine's speed doesn't matter.

import quantities { Bill, Edge, Quantity, Request, Row }

fn amount(text: Str) -> Quantity { Quantity.read(text) else panic("a test's quantity is valid") }

fn check(found: Str, expected: Str) {
  if found == expected { return }
  Log.line("found {found}, but expected {expected}")
  panic("an answer is wrong")
}

fn yields(levels: Size, width: Size, children: Size, is_rounded: Bool) -> Bill<Int> {
  var edges = List<Edge<Int>>()
  for parent in 0..(levels - 1) * width {
    for k in 0..children {
      exact = Quantity(10_000, 8_000 + 37 * edges.size % 2_000)
      quantity = if is_rounded { exact.round_up(Quantity(1, 10_000)) } else { exact }
      child = (parent / width + 1) * width + (children * parent + k) % width
      edges.push(Edge { parent, child, quantity })
    }
  }

  Bill.new(edges)
}

fn figures(row: Row<Int>) -> Text {
  "{row.day} {row.gross.to_fixed(6, :half_up)} {row.ordered} {row.left_over.to_fixed(6, :half_up)}"
}

fn time_year_of_yields(has_batches: Bool, is_rounded: Bool) -> Duration {
  bill = yields(7, 200, 5, is_rounded)
  var request = Request<Int>()
  for i in 0..200 {
    for day in 0..365 {
      request.add_demand_on(i, Quantity(1 + (i + 7 * day) % 50), day)
    }

    if has_batches { request.set_batch_size(1_200 + i, Quantity(5)) }
  }

  started = Clock.monotonic()
  schedule = bill.schedule(request)
  took = Clock.monotonic() - started
  check("{schedule.orders.size}", "511000")
  if has_batches and not is_rounded {
    rows = schedule.rows[1_200]
    check(figures(rows[0]), "0 771893.351808 771895 1.648192")
    check(figures(rows[1]), "1 770182.545630 770185 4.102562")
    check(figures(rows[364]), "364 772639.750457 772640 3.326056")
  }

  took
}

fn time_deep_yields(is_rounded: Bool) -> Duration {
  bill = yields(12, 1_000, 10, is_rounded)
  var request = Request<Int>()
  for i in 0..1_000 { request.add_demand(i, Quantity(1)) }

  started = Clock.monotonic()
  plan = bill.plan(request)
  took = Clock.monotonic() - started
  if not is_rounded {
    check(plan[11_000].gross.to_fixed(6, :half_up), "356225602067.290422")
  }

  took
}

// Each level has two parts. Unless they're shared, the edges that cross between them are zero.
fn time_deep_decimals(is_shared: Bool) -> Duration {
  var edges = List<Edge<Int>>(), request = Request<Int>()
  for level in 0..7_999 {
    for (from, to, hundredths) in [(0, 0, 103), (0, 1, 107), (1, 0, 51), (1, 1, 49)] {
      quantity = Quantity(if is_shared or from == to { hundredths } else { 0 }, 100)
      edges.push(Edge { parent: 2 * level + from, child: 2 * level + 2 + to, quantity })
    }
  }

  bill = Bill.new(edges)
  for top in 0..2 { request.add_demand(top, Quantity(1)) }

  started = Clock.monotonic()
  plan = bill.plan(request)
  took = Clock.monotonic() - started
  check("{plan.size}", "16000")
  if is_shared {
    check([2, 3, 4, 5].map(part => "{plan[part].gross}").join(" "), "1.54 1.56 2.3818 2.4122")
  }

  took
}

type Children = plain | stocked | batched

fn time_deep_chain(children: Children) -> Duration {
  var edges =
    List.filled_by(3_000, i => Edge<Int> { parent: i, child: i + 1, quantity: amount("1.03") })
  var request = Request<Int>()
  for day in 0..50 { request.add_demand_on(0, Quantity(1), day) }
  for child in 3_001..=4_000 {
    edges.push(Edge { parent: 3_000, child, quantity: Quantity(3) })
    if children is :stocked { request.add_stock(child, amount("1e50")) }
    if children is :batched { request.set_batch_size(child, Quantity(5)) }
  }

  bill = Bill.new(edges)
  started = Clock.monotonic()
  schedule = bill.schedule(request)
  took = Clock.monotonic() - started
  check("{schedule.orders.size}", if children is :stocked { "150050" } else { "200050" })
  if children is :batched {
    for child in 3_001..=4_000 {
      check(schedule.rows[child][0].left_over.to_fixed(6, :half_up), "0.895713")
      check(schedule.rows[child][49].left_over.to_fixed(6, :half_up), "4.785625")
    }
  }

  took
}

// `time` runs the hard bill or the like one. It gets three tries, since the machine may be busy.
fn is_quick<E>(name: Str, most_times_slower: Int, time: fn(Bool) -> Duration fails E) -> Bool {
  for _ in 0..3 {
    like = time(false)
    hard = time(true)
    Console.print("{name}: {hard}, against {like}")
    if hard <= like * most_times_slower { return true }
  }

  Log.line("{name} took over {most_times_slower} times as long as a like bill")
  false
}

fn main() -> u8 {
  verdicts = [
    is_quick("a year of yields", 20, is_hard => time_year_of_yields(false, not is_hard)),
    is_quick("the same in batches", 20, is_hard => time_year_of_yields(true, not is_hard)),
    is_quick("deep yields", 90, is_hard => time_deep_yields(not is_hard)),
    is_quick("deep decimals", 15, is_hard => time_deep_decimals(is_hard)),
    is_quick(
      "a chain with stock",
      4,
      is_hard => time_deep_chain(if is_hard { :stocked } else { :plain }),
    ),
    is_quick(
      "a chain with batches",
      4,
      is_hard => time_deep_chain(if is_hard { :batched } else { :plain }),
    ),
  ]

  if verdicts.has(false) { 1 } else { 0 }
}
