// The orders that a part's rows call for, and what they need of its children.

import ./days { LeadTime }
import ./quantity { Quantity }
import ./rows { Row, is_earliest_first }
import ./tally { is_product }

pub data Order<Part> {
  part: Part,
  // This is never zero.
  quantity: Quantity,
  // The day that its own parts are needed, which is one lead time before it's due.
  start: Int,
  due: Int,
  // Whether it starts before day 0.
  is_late: Bool,
}

// Returns an order for each row that has one, in the order of the rows.
pub fn orders_of<Part: Key + Copy + Owned>(
  part: Part,
  rows: [Row<Part>],
  lead_time: LeadTime,
) -> List<Order<Part>> {
  claim are_orders_of(result, part, rows, lead_time)
  claim if is_earliest_first(rows) { is_list_for(result, part) }

  var orders = List<Order<Part>>()
  for row in rows {
    if row.ordered.is_zero() { continue }

    // A bill has at most 2^30 levels, and each goes back by at most 10,000 days.
    start = row.day.checked_sub(lead_time) else panic("a schedule's days fit in an Int")
    orders.push(Order { part, quantity: row.ordered, start, due: row.day, is_late: start < 0 })
  }

  orders
}

// Returns what each parent needs of a part on each day, given the part's `uses` and the orders that
// have been placed for its parents.
pub fn contributions_by_day<Part: Key + Copy + Owned>(
  uses: Map<Part, Quantity>,
  placed: Map<Part, List<Order<Part>>>,
) -> Map<Int, Map<Part, Quantity>> {
  claim every day, needs in result {
    every parent, needed in needs {
      if has_no_zeros(placed) { is_called_for(needed, parent, day, uses, placed) }
    }
  }

  claim every parent, per_unit in uses {
    per_unit.is_zero()
      or (placed.get(parent) is some(orders) and are_listed(orders, parent, result))
  }

  var by_day = Map<Int, Map<Part, Quantity>>()
  for parent, per_unit in uses {
    invariant every day, needs in by_day {
      every each, needed in needs {
        if has_no_zeros(placed) { is_called_for(needed, each, day, uses, placed) }
      }
    }

    invariant every each, amount in uses {
      _rest.has(each)
        or amount.is_zero()
        or (placed.get(each) is some(orders) and are_listed(orders, each, by_day))
    }

    // An edge of zero adds to no row, so it mustn't cost a pass over the parent's orders.
    if per_unit.is_zero() { continue }
    orders = placed.get(parent) else panic("a parent is settled before its child")
    spec before = by_day
    for at, order in orders {
      invariant every day, needs in by_day {
        every each, needed in needs {
          if has_no_zeros(placed) { is_called_for(needed, each, day, uses, placed) }
        }
      }

      invariant every day, needs in before {
        every each, _ in needs { by_day.get(day) is some(now) and now.has(each) }
      }

      invariant are_listed(orders[..at], parent, by_day)

      needed = order.quantity.mul(per_unit)
      prove is_product(needed, order.quantity, per_unit)
      prove if has_no_zeros(placed) { is_called_for(needed, parent, order.start, uses, placed) }
      by_day.get_or_insert(order.start, Map())[parent] = needed
    }
  }

  by_day
}

// Whether the order is for what this row orders, which isn't zero, and starts a lead time before.
pub spec fn is_order_of<Part: Key + Copy + Owned>(
  order: Order<Part>,
  row: Row<Part>,
  lead_time: Int,
) -> Bool {
  order.quantity == row.ordered
    and row.ordered.value().top > 0
    and order.due == row.day
    and order.start == row.day - lead_time
    and order.is_late == (order.start < 0)
}

pub spec fn are_orders_of<Part: Key + Copy + Owned>(
  orders: [Order<Part>],
  part: Part,
  rows: [Row<Part>],
  lead_time: Int,
) -> Bool {
  (every order in orders {
    order.part == part and any row in rows { is_order_of(order, row, lead_time) }
  })
    and every row in rows {
      row.ordered.value().top == 0 or any order in orders { is_order_of(order, row, lead_time) }
    }
}

// Whether these are all orders for this part, and each starts later than the one before.
pub spec fn is_list_for<Part: Key>(orders: [Order<Part>], part: Part) -> Bool {
  every j, order in orders {
    order.part == part and every i in 0..j { orders[i].start < order.start }
  }
}

pub spec fn has_no_zeros<Part: Key>(placed: Map<Part, List<Order<Part>>>) -> Bool {
  every _, orders in placed {
    every order in orders { order.quantity.value().top > 0 }
  }
}

// Whether this is what an order of the parent's needs, and that order starts on this day.
pub spec fn is_called_for<Part: Key + Copy + Owned>(
  needed: Quantity,
  parent: Part,
  day: Int,
  uses: Map<Part, Quantity>,
  placed: Map<Part, List<Order<Part>>>,
) -> Bool {
  opaque

  uses.get(parent) is some(per_unit)
    and needed.value().top > 0
    and placed.get(parent) is some(orders)
    and any order in orders {
      order.start == day and is_product(needed, order.quantity, per_unit)
    }
}

// Whether the parent has a contribution on each day that one of its orders starts.
pub spec fn are_listed<Part: Key + Copy + Owned>(
  orders: [Order<Part>],
  parent: Part,
  by_day: Map<Int, Map<Part, Quantity>>,
) -> Bool {
  every order in orders { by_day.get(order.start) is some(needs) and needs.has(parent) }
}
