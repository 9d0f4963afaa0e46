// The orders that a part's rows call for, and what they need of its children.

import ./days { LeadTime }
import ./quantity { Quantity }
import ./rows { Row }

pub data Order<Part> {
  part: Part,
  // This is never zero.
  quantity: Quantity,
  // The day that its own parts are needed, which is one lead time before it's due.
  start: Int,
  due: Int,
  // Whether it starts before day 0.
  is_late: Bool,
}

// Returns an order for each row that has one, in the order of the rows.
pub fn orders_of<Part: Key + Copy + Owned>(
  part: Part,
  rows: [Row<Part>],
  lead_time: LeadTime,
) -> List<Order<Part>> {
  var orders = List<Order<Part>>()
  for row in rows {
    if row.ordered.is_zero() { continue }

    // A bill has at most 2^30 levels, and each goes back by at most 10,000 days.
    start = row.day.checked_sub(lead_time) else panic("a schedule's days fit in an Int")
    orders.push(Order { part, quantity: row.ordered, start, due: row.day, is_late: start < 0 })
  }

  orders
}

// Returns what each parent needs of a part on each day, given the part's `uses` and the orders that
// have been placed for its parents.
pub fn contributions_by_day<Part: Key + Copy + Owned>(
  uses: Map<Part, Quantity>,
  placed: Map<Part, List<Order<Part>>>,
) -> Map<Int, Map<Part, Quantity>> {
  var by_day = Map<Int, Map<Part, Quantity>>()
  for parent, per_unit in uses {
    // An edge of zero adds to no row, so it mustn't cost a pass over the parent's orders.
    if per_unit.is_zero() { continue }
    orders = placed.get(parent) else panic("a parent is settled before its child")
    for order in orders {
      by_day.get_or_insert(order.start, Map())[parent] = order.quantity.mul(per_unit)
    }
  }

  by_day
}
