// The orders that a part's rows call for, and what they need of its children.

import ./calendar { Calendar }
import ./days { ByDay, LeadTime }
import ./exact_terms { is_product }
import ./fraction { Fraction }
import ./quantity { Quantity }
import ./rows { Row, is_earliest_first }
import ./tally { has_grown, is_total_of, stays_total }

pub data Order<Part> {
  part: Part,
  // This is never zero.
  quantity: Quantity,
  // The day that its own parts are needed. It's the last open day that leaves its whole lead time.
  start: Int,
  due: Int,
  // Whether it starts before day 0.
  is_late: Bool,
}

// Returns an order for each row that has one, in the order of the rows.
pub fn orders_of<Part: Key + Copy + Owned>(
  part: Part,
  rows: [Row<Part>],
  lead_time: LeadTime,
  calendar: Calendar,
) -> List<Order<Part>> {
  claim are_orders_of(result, part, rows, lead_time, calendar)
  claim if is_earliest_first(rows) { is_list_for(result, part) }

  var orders = List<Order<Part>>()
  for row in rows {
    if row.ordered.is_zero() { continue }

    start = start_day(row.day, lead_time, calendar)
    orders.push(Order { part, quantity: row.ordered, start, due: row.day, is_late: start < 0 })
  }

  orders
}

// Returns how much of a part is started on each day, by all of its orders together.
pub fn started_by_day<Part: Key + Copy + Owned>(
  rows: [Row<Part>],
  lead_time: LeadTime,
  calendar: Calendar,
) -> ByDay {
  claim is_started_by(result, rows, lead_time, calendar)

  var started = ByDay()
  for at, row in rows {
    // `started` has each day's total for the rows so far.
    invariant is_started_by(started, rows[..at], lead_time, calendar)

    spec before = started
    if not row.ordered.is_zero() {
      tally.add(edit started, start_day(row.day, lead_time, calendar), row.ordered)
    }

    proof still_started_by(before, started, rows[..at + 1], lead_time, calendar)
  }

  started
}

fn start_day(due: Int, lead_time: LeadTime, calendar: Calendar) -> Int {
  claim result == calendar.last_open(due - lead_time)

  // A bill has at most 2^30 levels, and each goes back by at most 10,000 days and the closed ones.
  latest = due.checked_sub(lead_time) else panic("a schedule's days fit in an Int")
  calendar.open_on_or_before(latest)
}

// Returns what each parent needs of a part on each day, given the part's `uses` and how much of
// each parent is started on each day.
pub fn contributions_by_day<Part: Key + Copy + Owned>(
  uses: Map<Part, Quantity>,
  started: Map<Part, ByDay>,
) -> Map<Int, Map<Part, Quantity>> {
  claim every day, needs in result {
    every parent, needed in needs {
      if has_no_zeros(started) { is_called_for(needed, parent, day, uses, started) }
    }
  }

  claim every parent, per_unit in uses {
    per_unit.is_zero()
      or (started.get(parent) is some(starts) and are_listed(starts, parent, result))
  }

  var by_day = Map<Int, Map<Part, Quantity>>()
  for parent, per_unit in uses {
    invariant every day, needs in by_day {
      every each, needed in needs {
        if has_no_zeros(started) { is_called_for(needed, each, day, uses, started) }
      }
    }

    invariant every each, amount in uses {
      _rest.has(each)
        or amount.is_zero()
        or (started.get(each) is some(starts) and are_listed(starts, each, by_day))
    }

    // An edge of zero adds to no row, so it mustn't cost a pass over the parent's days.
    if per_unit.is_zero() { continue }
    starts = started.get(parent) else panic("a parent is settled before its child")
    spec before = by_day
    for start, quantity in starts {
      invariant every day, needs in by_day {
        every each, needed in needs {
          if has_no_zeros(started) { is_called_for(needed, each, day, uses, started) }
        }
      }

      invariant every day, needs in before {
        every each, _ in needs { by_day.get(day) is some(now) and now.has(each) }
      }

      invariant every day, _ in starts {
        _rest.has(day) or (by_day.get(day) is some(needs) and needs.has(parent))
      }

      needed = quantity.mul(per_unit)
      prove is_product(needed, quantity, per_unit)
      prove if has_no_zeros(started) { is_called_for(needed, parent, start, uses, started) }
      by_day.get_or_insert(start, Map())[parent] = needed
    }
  }

  by_day
}

// Whether the order is for what this row orders, which isn't zero, and starts on the right day.
pub spec fn is_order_of<Part: Key + Copy + Owned>(
  order: Order<Part>,
  row: Row<Part>,
  lead_time: Int,
  calendar: Calendar,
) -> Bool {
  order.quantity == row.ordered
    and row.ordered.value().top > 0
    and order.due == row.day
    and order.start == calendar.last_open(row.day - lead_time)
    and order.is_late == (order.start < 0)
}

pub spec fn are_orders_of<Part: Key + Copy + Owned>(
  orders: [Order<Part>],
  part: Part,
  rows: [Row<Part>],
  lead_time: Int,
  calendar: Calendar,
) -> Bool {
  (every order in orders {
    order.part == part and any row in rows { is_order_of(order, row, lead_time, calendar) }
  })
    and every row in rows {
      row.ordered.value().top == 0
        or any order in orders { is_order_of(order, row, lead_time, calendar) }
    }
}

// Whether these are all orders for this part, and each is due later than the one before.
pub spec fn is_list_for<Part: Key>(orders: [Order<Part>], part: Part) -> Bool {
  every j, order in orders {
    order.part == part and every i in 0..j { orders[i].due < order.due }
  }
}

// The quantities of the rows' orders that start on this day.
pub spec fn starting_on<Part: Key + Copy + Owned>(
  day: Int,
  rows: [Row<Part>],
  lead_time: Int,
  calendar: Calendar,
) -> [Fraction] {
  rows
    .filter(row => row.ordered.value().top > 0 and calendar.last_open(row.day - lead_time) == day)
    .map(row => row.ordered.value())
}

// Whether `starts` has just the days on which the rows' orders start, each with their total.
pub spec fn is_started_by<Part: Key + Copy + Owned>(
  starts: ByDay,
  rows: [Row<Part>],
  lead_time: Int,
  calendar: Calendar,
) -> Bool {
  opaque

  (every day: Int {
    is_total_of(starts.get(day), starting_on(day, rows, lead_time, calendar))
  })
    and (every _, quantity in starts { quantity.value().top > 0 })
    and every row in rows {
      row.ordered.value().top == 0
        or any day, _ in starts { day == calendar.last_open(row.day - lead_time) }
    }
}

pub spec fn has_no_zeros<Part: Key>(started: Map<Part, ByDay>) -> Bool {
  every _, starts in started {
    every _, quantity in starts { quantity.value().top > 0 }
  }
}

// Whether this is what the parent needs for all that it starts on this day.
pub spec fn is_called_for<Part: Key + Copy + Owned>(
  needed: Quantity,
  parent: Part,
  day: Int,
  uses: Map<Part, Quantity>,
  started: Map<Part, ByDay>,
) -> Bool {
  opaque

  uses.get(parent) is some(per_unit)
    and needed.value().top > 0
    and started.get(parent) is some(starts)
    and starts.get(day) is some(quantity)
    and is_product(needed, quantity, per_unit)
}

// Whether the parent has a contribution on each day that one of its orders starts.
pub spec fn are_listed<Part: Key + Copy + Owned>(
  starts: ByDay,
  parent: Part,
  by_day: Map<Int, Map<Part, Quantity>>,
) -> Bool {
  every day, _ in starts { by_day.get(day) is some(needs) and needs.has(parent) }
}

// The last row adds its order to the day that it starts, and to no other.
pub proof fn last_start<Part: Key + Copy + Owned>(
  day: Int,
  rows: [Row<Part>],
  lead_time: Int,
  calendar: Calendar,
) {
  spec end = rows.size - 1

  require end >= 0

  claim starting_on(day, rows, lead_time, calendar)
    == if rows[end].ordered.value().top > 0
        and calendar.last_open(rows[end].day - lead_time) == day {
          starting_on(day, rows[..end], lead_time, calendar) + [rows[end].ordered.value()]
        } else {
          starting_on(day, rows[..end], lead_time, calendar)
        }
}

// Adding the last row's order to its start day keeps every day's total in step with the rows.
proof fn still_started_by<Part: Key + Copy + Owned>(
  before: ByDay,
  after: ByDay,
  rows: [Row<Part>],
  lead_time: Int,
  calendar: Calendar,
) {
  spec end = rows.size - 1

  require end >= 0, is_started_by(before, rows[..end], lead_time, calendar)
  require if rows[end].ordered.value().top > 0 {
    any start, _ in after {
      start == calendar.last_open(rows[end].day - lead_time)
        and has_grown(before, after, start, rows[end].ordered)
    }
  } else {
    identical(before, after)
  }

  claim is_started_by(after, rows, lead_time, calendar)

  last = rows[end]
  prove every day: Int {
    is_total_of(after.get(day), starting_on(day, rows, lead_time, calendar))
  } by {
    if last.ordered.value().top > 0 and calendar.last_open(last.day - lead_time) == day {
      earlier = starting_on(day, rows[..end], lead_time, calendar)
      stays_total(before.get(day), earlier, last.ordered, after[day])
    }
  }
}
