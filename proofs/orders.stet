// Why adding up a part's orders by their start days gives the totals that its rows call for.

part of orders

// The quantities of the orders that start on this day.
pub spec fn quantities_on<Part: Key>(day: Int, orders: [Order<Part>]) -> [Fraction] {
  orders.filter(order => order.start == day).map(order => order.quantity.value())
}

pub spec fn start_as_rows_do<Part: Key + Copy + Owned>(
  orders: [Order<Part>],
  rows: [Row<Part>],
  timing: Timing,
) -> Bool {
  opaque

  every day: Int { quantities_on(day, orders) == starting_on(day, rows, timing) }
}

// Whether `starts` has just the days on which these orders start, each with their total.
pub spec fn has_totals_by_start<Part: Key>(starts: ByDay, orders: [Order<Part>]) -> Bool {
  opaque

  (every day: Int { is_total_of(starts.get(day), quantities_on(day, orders)) })
    and (every order in orders { starts.has(order.start) })
    and if every order in orders { order.quantity.value().top > 0 } {
      every _, quantity in starts { quantity.value().top > 0 }
    }
}

pub proof fn started_as_rows_say<Part: Key + Copy + Owned>(
  starts: ByDay,
  orders: [Order<Part>],
  part: Part,
  rows: [Row<Part>],
  timing: Timing,
) {
  require are_orders_of(orders, part, rows, timing), start_as_rows_do(orders, rows, timing)
  require has_totals_by_start(starts, orders)

  claim is_started_by(starts, rows, timing)
}

// The last row adds its order to the day that it starts, and to no other.
pub proof fn last_row_adds_to_its_start<Part: Key + Copy + Owned>(
  day: Int,
  rows: [Row<Part>],
  timing: Timing,
) {
  spec end = rows.size - 1

  require end >= 0

  claim starting_on(day, rows, timing)
    == if rows[end].ordered.value().top > 0 and timing.start_for(rows[end].day) == day {
      starting_on(day, rows[..end], timing) + [rows[end].ordered.value()]
    } else {
      starting_on(day, rows[..end], timing)
    }
}

proof fn order_adds_to_its_start<Part: Key>(day: Int, orders: [Order<Part>], order: Order<Part>) {
  spec before = quantities_on(day, orders)

  claim quantities_on(day, orders + [order])
    == if order.start == day { before + [order.quantity.value()] } else { before }
}

proof fn still_start_as_rows_do<Part: Key + Copy + Owned>(
  before: [Order<Part>],
  after: [Order<Part>],
  rows: [Row<Part>],
  timing: Timing,
) {
  spec end = rows.size - 1

  require end >= 0, start_as_rows_do(before, rows[..end], timing)
  require if rows[end].ordered.value().top > 0 {
    after.last() is some(order)
      and identical(after, before + [order])
      and is_order_of(order, rows[end], timing)
  } else {
    identical(after, before)
  }

  claim start_as_rows_do(after, rows, timing)

  // The row and its order add the same quantity to the same day.
  prove every day: Int { quantities_on(day, after) == starting_on(day, rows, timing) } by {
    last_row_adds_to_its_start(day, rows, timing)
    if after.last() is some(order) { order_adds_to_its_start(day, before, order) }
  }
}

proof fn still_has_totals<Part: Key>(
  before: ByDay,
  after: ByDay,
  orders: [Order<Part>],
  order: Order<Part>,
) {
  require has_totals_by_start(before, orders), has_grown(before, after, order.start, order.quantity)

  claim has_totals_by_start(after, orders + [order])

  // The prover finds this by itself, but only after a long search.
  prove if order.quantity.value().top > 0 { after[order.start].value().top > 0 }

  prove every day: Int {
    is_total_of(after.get(day), quantities_on(day, orders + [order]))
  } by {
    order_adds_to_its_start(day, orders, order)
    if order.start == day {
      stays_total(before.get(day), quantities_on(day, orders), order.quantity, after[day])
    }
  }
}
