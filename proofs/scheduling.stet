// The terms and lemmas that the proof of `schedule` needs.

part of bill

// Whether `placed` has the orders of each part's rows.
spec fn are_placed<Part: Key + Copy + Owned>(
  placed: Map<Part, List<Order<Part>>>,
  all_rows: Map<Part, List<Row<Part>>>,
  request: Request<Part>,
) -> Bool {
  (every part: Part { placed.has(part) == all_rows.has(part) }) and every part, orders in placed {
    all_rows.get(part) is some(rows)
      and are_orders_of(orders, part, rows, lead_time_of(request, part))
      and is_list_for(orders, part)
  }
}

// Like `is_passed_down_by_day`, in terms of the parents' orders.
spec fn has_contributions<Part: Key + Copy + Owned>(
  rows: [Row<Part>],
  uses: Map<Part, Quantity>,
  placed: Map<Part, List<Order<Part>>>,
) -> Bool {
  opaque

  (every row in rows {
    every parent, needed in row.contributions {
      is_called_for(needed, parent, row.day, uses, placed)
    }
  })
    and every parent, per_unit in uses {
      if per_unit.value().top > 0 and placed.get(parent) is some(orders) {
        every order in orders {
          any row in rows { row.day == order.start and row.contributions.has(parent) }
        }
      }
    }
}

proof fn passed_down_by_day<Part: Key + Copy + Owned>(
  rows: [Row<Part>],
  uses: Map<Part, Quantity>,
  placed: Map<Part, List<Order<Part>>>,
  all_rows: Map<Part, List<Row<Part>>>,
  request: Request<Part>,
) {
  require has_contributions(rows, uses, placed), are_placed(placed, all_rows, request)
  require every parent, _ in uses { all_rows.has(parent) }

  claim is_passed_down_by_day(rows, uses, all_rows, request)

  prove every row in rows {
    every parent, needed in row.contributions { uses.has(parent) and needed.value().top > 0 }
  } by {
    prove is_called_for(needed, parent, row.day, uses, placed)
  }

  prove every parent, per_unit in uses {
    is_fed_by(rows, parent, per_unit, all_rows[parent], lead_time_of(request, parent))
  } by {
    prove are_orders_of(placed[parent], parent, all_rows[parent], lead_time_of(request, parent))
  }
}

proof fn gathered<Part: Key + Copy + Owned>(
  orders: [Order<Part>],
  placed: Map<Part, List<Order<Part>>>,
  all_rows: Map<Part, List<Row<Part>>>,
  request: Request<Part>,
) {
  require are_placed(placed, all_rows, request), has_same_orders(orders, placed)

  claim has_orders_of(orders, all_rows, request)
}

spec fn has_same_orders<Part: Key>(
  orders: [Order<Part>],
  placed: Map<Part, List<Order<Part>>>,
) -> Bool {
  (every order in orders { placed.get(order.part) is some(own) and own.has(order) })
    and every _, own in placed {
      every order in own { orders.has(order) }
    }
}
