// Works out what to order and when, in one pass from parents to children.

part of bill

pub data Schedule<Part: Key + Copy + Owned> {
  // Every part in the bill, each after its parents, with a row for each day on which it has some
  // demand or a delivery. The earliest is first.
  rows: Map<Part, List<Row<Part>>>,
  // Sorted by start day, then by the bill's order, and then by due day.
  orders: List<Order<Part>>,
}

// Works out the orders that meet the demand on time. The bill and the request are left as they
// were.
pub fn Bill.schedule(self, request: Request<Part>) -> Schedule<Part> fails UnknownPart<Part> {
  claim succeeds == knows_request(self, request)
  claim if fails UnknownPart { part } { not @has(part) and is_in_request(part, request) }
  claim if succeeds { result.rows.keys() == @parents.keys() }
  claim if succeeds {
    every part, rows in result.rows { follows_request(rows, request, part) }
  }

  claim if succeeds {
    every part, rows in result.rows {
      is_passed_down_by_day(rows, @parents[part], result.rows, request)
    }
  }

  claim if succeeds { has_orders_of(result.orders, result.rows, request) }
  claim if succeeds { is_sorted_by_start(result.orders, @parents) }
  claim if succeeds {
    every order in result.orders { starts_on_last_open_day(order, request) }
  }

  check_request(self, request)

  var rows = Map<Part, List<Row<Part>>>(), started = Map<Part, ByDay>()
  for at in 0..@parents.size {
    invariant rows.size == at and every i in 0..at { rows.key_at(i) == @parents.key_at(i) }
    invariant are_started(started, rows, request)
    invariant every part, each in rows { follows_request(each, request, part) }
    invariant every part, each in rows {
      is_passed_down_by_day(each, @parents[part], rows, request)
    }

    part = @parents.key_at(at)
    uses = @parents.value_at(at)
    prove not rows.has(part) and not started.has(part)
    prove every parent, _ in uses { rows.has(parent) }
    prove has_no_zeros(started)
    own_rows = settle_by_day(part, uses, started, request)
    proof passed_down_by_day(own_rows, uses, started, rows, request)

    // These orders aren't kept, but are made again once `started` has been freed. Each holds a copy
    // of every quantity, so keeping both would take up to a quarter more memory.
    own_orders = orders_of(part, own_rows, request)
    started[part] = started_by_day(own_orders)
    proof started_as_rows_say(started[part], own_orders, part, own_rows, timing_of(request, part))
    rows[part] = own_rows
  }

  orders = all_orders_by_start(rows, request)
  prove every part: Part { rows.position(part) == @parents.position(part) }
  Schedule { rows, orders }
}

// Without deliveries, dates never change how much: a part's orders add up to exactly what the plan
// says to get.
pub proof fn orders_add_up_to_plan<Part: Key + Copy + Owned>(
  bill: Bill<Part>,
  request: Request<Part>,
) {
  require request.deliveries.is_empty()

  // This holds of every request that can be made, as request.stet claims.
  require request.is_consistent()

  claim if bill.plan(request) returns plan and bill.schedule(request) returns schedule {
    every part, line in plan {
      total_ordered(schedule.orders, part).equals(line.supply.planned.value())
    }
  }

  if bill.plan(request) returns plan and bill.schedule(request) returns schedule {
    prove every part, line in plan {
      total_ordered(schedule.orders, part).equals(line.supply.planned.value())
    } by {
      plan_is_met(bill, request, plan, schedule, part)
    }
  }
}

fn settle_by_day<Part: Key + Copy + Owned>(
  part: Part,
  uses: Map<Part, Quantity>,
  started: Map<Part, ByDay>,
  request: Request<Part>,
) -> List<Row<Part>> {
  claim follows_request(result, request, part)
  claim if has_no_zeros(started) { has_contributions(result, uses, started) }

  flows = Flows {
    requested: request.demand_by_day.get(part) else Map(),
    contributions: contributions_by_day(uses, started),
    deliveries: request.deliveries.get(part) else Map(),
    stock: request.stock.get(part) else Quantity(0),
    batch: request.batch_sizes.get(part),
  }

  rows = flows.rows()
  prove every day, needs in flows.contributions {
    every parent, _ in needs {
      if has_no_zeros(started) {
        any row in rows { row.day == day and row.contributions.has(parent) }
      }
    }
  } by {
    prove is_called_for(needs[parent], parent, day, uses, started)
    prove flows.is_busy_on(day)
  }

  rows
}

// Returns all of the orders, sorted by start day, then in the order of the Map, and then by due
// day.
fn all_orders_by_start<Part: Key + Copy + Owned>(
  all_rows: Map<Part, List<Row<Part>>>,
  request: Request<Part>,
) -> List<Order<Part>> {
  spec are_in_order = every _, rows in all_rows { is_earliest_first(rows) }

  claim has_orders_of(result, all_rows, request)
  claim if are_in_order { is_sorted_by_start(result, all_rows) }

  var orders = List<Order<Part>>()
  for at in 0..all_rows.size {
    invariant every order in orders {
      all_rows.position(order.part) is some(i) and i < at and any row in all_rows.value_at(i) {
        is_order_of(order, row, timing_of(request, order.part))
      }
    }

    invariant every i in 0..at {
      every row in all_rows.value_at(i) {
        row.ordered.value().top == 0 or any order in orders {
          order.part == all_rows.key_at(i)
            and is_order_of(order, row, timing_of(request, order.part))
        }
      }
    }

    invariant every j in 0..orders.size {
      every i in 0..j {
        if are_in_order { is_tie_broken(orders[i], orders[j], all_rows) }
      }
    }

    // A request for a few products leaves most parts with no rows.
    rows = all_rows.value_at(at)
    if not rows.is_empty() { orders.append(orders_of(all_rows.key_at(at), rows, request)) }
  }

  // The sort is stable, so orders that start together stay as they are.
  orders.sort_by_int(order => order.start)
  orders
}

// Whether a part has the rows that its own demand and deliveries call for, and each day's gross
// demand is netted against what's there and rounded to its batches.
pub spec fn follows_request<Part: Key + Copy + Owned>(
  rows: [Row<Part>],
  request: Request<Part>,
  part: Part,
) -> Bool {
  opaque

  requested = request.demand_by_day.get(part) else ByDay()
  deliveries = request.deliveries.get(part) else ByDay()
  stock = value_or_zero(request.stock.get(part))
  batch = request.batch_sizes.get(part)
  is_earliest_first(rows)
    and (every row in rows { has_totals(row, requested, deliveries) and is_busy(row) })
    and has_days_of(rows, requested)
    and has_days_of(rows, deliveries)
    and is_carried_forward(rows, stock, batch)
    and is_just_in_time(rows, stock, batch)
}

pub spec fn has_days_of<Part: Key + Copy + Owned>(rows: [Row<Part>], amounts: ByDay) -> Bool {
  every day, amount in amounts { amount.value().top == 0 or has_day(rows, day) }
}

// Whether each parent contributes what it orders times its quantity, on the day that the order
// starts, and nothing else does.
pub spec fn is_passed_down_by_day<Part: Key + Copy + Owned>(
  rows: [Row<Part>],
  uses: Map<Part, Quantity>,
  all_rows: Map<Part, List<Row<Part>>>,
  request: Request<Part>,
) -> Bool {
  has_only_parents(rows, uses) and every parent, per_unit in uses {
    all_rows.get(parent) is some(sources)
      and is_fed_by(rows, parent, per_unit, sources, timing_of(request, parent))
  }
}

pub spec fn has_only_parents<Part: Key + Copy + Owned>(
  rows: [Row<Part>],
  uses: Map<Part, Quantity>,
) -> Bool {
  opaque

  every row in rows {
    every parent, needed in row.contributions { uses.has(parent) and needed.value().top > 0 }
  }
}

// Whether this parent's contributions are just those that its own rows, the `sources`, call for.
pub spec fn is_fed_by<Part: Key + Copy + Owned>(
  rows: [Row<Part>],
  parent: Part,
  per_unit: Quantity,
  sources: [Row<Part>],
  timing: Timing,
) -> Bool {
  opaque

  (every row in rows {
    made = total(starting_on(row.day, sources, timing))
    value_or_zero(row.contributions.get(parent)).equals(made.times(per_unit.value()))
  })
    and every source in sources {
      if source.ordered.value().top > 0 and per_unit.value().top > 0 {
        any row in rows {
          row.day == timing.start_for(source.day) and row.contributions.has(parent)
        }
      }
    }
}

// Whether the order starts on an open day that leaves it its whole lead time, and no later day
// would do.
pub spec fn starts_on_last_open_day<Part: Key + Copy + Owned>(
  order: Order<Part>,
  request: Request<Part>,
) -> Bool {
  latest = order.due - timing_of(request, order.part).lead_time
  not request.calendar.is_closed(order.start)
    and order.start <= latest
    and every day in order.start + 1..=latest { request.calendar.is_closed(day) }
}

// Whether the orders are just those that the rows show.
pub spec fn has_orders_of<Part: Key + Copy + Owned>(
  orders: [Order<Part>],
  all_rows: Map<Part, List<Row<Part>>>,
  request: Request<Part>,
) -> Bool {
  (every order in orders {
    all_rows.get(order.part) is some(rows)
      and any row in rows { is_order_of(order, row, timing_of(request, order.part)) }
  })
    and every part, rows in all_rows {
      every row in rows {
        row.ordered.value().top == 0 or any order in orders {
          order.part == part and is_order_of(order, row, timing_of(request, part))
        }
      }
    }
}

// Whether the orders are sorted by start day, then as their parts are in `parts`, and then by due
// day. There are no ties, so no order is listed twice.
pub spec fn is_sorted_by_start<Part: Key, V>(orders: [Order<Part>], parts: Map<Part, V>) -> Bool {
  every j in 0..orders.size {
    every i in 0..j {
      orders[i].start <= orders[j].start and is_tie_broken(orders[i], orders[j], parts)
    }
  }
}

pub spec fn is_tie_broken<Part: Key, V>(
  first: Order<Part>,
  second: Order<Part>,
  parts: Map<Part, V>,
) -> Bool {
  first.start != second.start
    or comes_before(parts, first.part, second.part)
    or (first.part == second.part and first.due < second.due)
}

pub spec fn total_ordered<Part: Key>(orders: [Order<Part>], part: Part) -> Fraction {
  total(orders.map(order => if order.part == part { order.quantity.value() } else { whole(0) }))
}
