// The orders that a part's rows call for, and what they need of its children.

part proofs/orders

import ./calendar { Calendar }
import ./days { ByDay, LeadTime }
import ./exact_terms { is_product }
import ./fraction { Fraction }
import ./quantity { Quantity }
import ./request { Request }
import ./rows { Row, is_earliest_first }
import ./tally { has_grown, is_total_of, stays_total }

pub data Order<Part> {
  part: Part,
  // This is never zero.
  quantity: Quantity,
  // The day that its own parts are needed. It's the last open day that leaves its whole lead time.
  start: Int,
  due: Int,
  // Whether it starts before day 0.
  is_late: Bool,
}

// Returns an order for each row that has one, in the order of the rows. This is the only place
// that works out when an order starts.
pub fn orders_of<Part: Key + Copy + Owned>(
  part: Part,
  rows: [Row<Part>],
  request: Request<Part>,
) -> List<Order<Part>> {
  spec timing = timing_of(request, part)

  claim are_orders_of(result, part, rows, timing) and start_as_rows_do(result, rows, timing)
  claim if is_earliest_first(rows) { is_sorted_by_due(result) }

  lead_time = request.lead_times.get(part) else 0
  var orders = List<Order<Part>>()
  for at, row in rows {
    // On each day, the orders start just what the rows so far call for.
    invariant start_as_rows_do(orders, rows[..at], timing)

    spec before = orders
    if not row.ordered.is_zero() {
      start = start_day(row.day, lead_time, request.calendar)
      orders.push(Order { part, quantity: row.ordered, start, due: row.day, is_late: start < 0 })
    }

    proof still_start_as_rows_do(before, orders, rows[..at + 1], timing)
  }

  orders
}

fn start_day(due: Int, lead_time: LeadTime, calendar: Calendar) -> Int {
  claim result == calendar.last_open(due - lead_time)

  // A bill has at most 2^30 levels, and each goes back by at most 10,000 days and the closed ones.
  latest = due.checked_sub(lead_time) else panic("a schedule's days fit in an Int")
  calendar.open_on_or_before(latest)
}

// Returns how much of a part is started on each day, by all of its orders together.
pub fn started_by_day<Part: Key + Copy + Owned>(orders: [Order<Part>]) -> ByDay {
  claim has_totals_by_start(result, orders)

  var started = ByDay()
  for at, order in orders {
    // `started` has each day's total for the orders so far.
    invariant has_totals_by_start(started, orders[..at])

    spec before = started
    tally.add(edit started, order.start, order.quantity)
    proof still_has_totals(before, started, orders[..at], order)
  }

  started
}

// Returns what each parent needs of a part on each day, given the part's `uses` and how much of
// each parent is started on each day.
pub fn contributions_by_day<Part: Key + Copy + Owned>(
  uses: Map<Part, Quantity>,
  started: Map<Part, ByDay>,
) -> Map<Int, Map<Part, Quantity>> {
  claim every day, needs in result {
    every parent, needed in needs {
      if has_no_zeros(started) { is_called_for(needed, parent, day, uses, started) }
    }
  }

  claim every parent, per_unit in uses {
    per_unit.is_zero()
      or (started.get(parent) is some(starts) and are_listed(starts, parent, result))
  }

  var by_day = Map<Int, Map<Part, Quantity>>()
  for parent, per_unit in uses {
    invariant every day, needs in by_day {
      every each, needed in needs {
        if has_no_zeros(started) { is_called_for(needed, each, day, uses, started) }
      }
    }

    invariant every each, amount in uses {
      _rest.has(each)
        or amount.is_zero()
        or (started.get(each) is some(starts) and are_listed(starts, each, by_day))
    }

    // An edge of zero adds to no row, so it mustn't cost a pass over the parent's days.
    if per_unit.is_zero() { continue }
    starts = started.get(parent) else panic("a parent is settled before its child")
    spec before = by_day
    for start, quantity in starts {
      invariant every day, needs in by_day {
        every each, needed in needs {
          if has_no_zeros(started) { is_called_for(needed, each, day, uses, started) }
        }
      }

      invariant every day, needs in before {
        every each, _ in needs { by_day.get(day) is some(now) and now.has(each) }
      }

      invariant every day, _ in starts {
        _rest.has(day) or (by_day.get(day) is some(needs) and needs.has(parent))
      }

      needed = quantity.mul(per_unit)
      prove is_product(needed, quantity, per_unit)
      prove if has_no_zeros(started) { is_called_for(needed, parent, start, uses, started) }
      by_day.get_or_insert(start, Map())[parent] = needed
    }
  }

  by_day
}

// All that decides when one part's orders start. Only claims use this.
pub spec data Timing { lead_time: Int, calendar: Calendar }

pub spec fn timing_of<Part: Key + Copy + Owned>(request: Request<Part>, part: Part) -> Timing {
  Timing { lead_time: request.lead_times.get(part) else 0, calendar: request.calendar }
}

pub spec fn Timing.start_for(self, due: Int) -> Int { @calendar.last_open(due - @lead_time) }

// Whether the order is for what this row orders, which isn't zero, and starts on the right day.
pub spec fn is_order_of<Part: Key + Copy + Owned>(
  order: Order<Part>,
  row: Row<Part>,
  timing: Timing,
) -> Bool {
  order.quantity == row.ordered
    and row.ordered.value().top > 0
    and order.due == row.day
    and order.start == timing.start_for(row.day)
    and order.is_late == (order.start < 0)
}

pub spec fn are_orders_of<Part: Key + Copy + Owned>(
  orders: [Order<Part>],
  part: Part,
  rows: [Row<Part>],
  timing: Timing,
) -> Bool {
  (every order in orders {
    order.part == part and any row in rows { is_order_of(order, row, timing) }
  })
    and every row in rows {
      row.ordered.value().top == 0 or any order in orders { is_order_of(order, row, timing) }
    }
}

// Whether each order is due later than the one before.
pub spec fn is_sorted_by_due<Part: Key>(orders: [Order<Part>]) -> Bool {
  every j, order in orders {
    every i in 0..j { orders[i].due < order.due }
  }
}

// The quantities of the rows' orders that start on this day.
pub spec fn starting_on<Part: Key + Copy + Owned>(
  day: Int,
  rows: [Row<Part>],
  timing: Timing,
) -> [Fraction] {
  rows
    .filter(row => row.ordered.value().top > 0 and timing.start_for(row.day) == day)
    .map(row => row.ordered.value())
}

// Whether `starts` has just the days on which the rows' orders start, each with their total.
pub spec fn is_started_by<Part: Key + Copy + Owned>(
  starts: ByDay,
  rows: [Row<Part>],
  timing: Timing,
) -> Bool {
  opaque

  (every day: Int { is_total_of(starts.get(day), starting_on(day, rows, timing)) })
    and (every _, quantity in starts { quantity.value().top > 0 })
    and every row in rows {
      row.ordered.value().top == 0 or any day, _ in starts { day == timing.start_for(row.day) }
    }
}

pub spec fn has_no_zeros<Part: Key>(started: Map<Part, ByDay>) -> Bool {
  every _, starts in started {
    every _, quantity in starts { quantity.value().top > 0 }
  }
}

// Whether this is what the parent needs for all that it starts on this day.
pub spec fn is_called_for<Part: Key + Copy + Owned>(
  needed: Quantity,
  parent: Part,
  day: Int,
  uses: Map<Part, Quantity>,
  started: Map<Part, ByDay>,
) -> Bool {
  opaque

  uses.get(parent) is some(per_unit)
    and needed.value().top > 0
    and started.get(parent) is some(starts)
    and starts.get(day) is some(quantity)
    and is_product(needed, quantity, per_unit)
}

// Whether the parent has a contribution on each day that one of its orders starts.
pub spec fn are_listed<Part: Key + Copy + Owned>(
  starts: ByDay,
  parent: Part,
  by_day: Map<Int, Map<Part, Quantity>>,
) -> Bool {
  every day, _ in starts { by_day.get(day) is some(needs) and needs.has(parent) }
}
