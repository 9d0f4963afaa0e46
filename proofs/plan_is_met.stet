// Why a schedule with no deliveries orders just what the plan says to get. If that's so of a part's
// parents, then its days' gross demand adds up to the plan's, and so it's true of the part too.

part of bill

// What `plan` and `schedule` claim, for a request with no deliveries.
spec fn are_results<Part: Key + Copy + Owned>(
  bill: Bill<Part>,
  request: Request<Part>,
  plan: Plan<Part>,
  all_rows: Map<Part, List<Row<Part>>>,
) -> Bool {
  request.deliveries.is_empty()
    and request.is_consistent()
    and plan.keys() == bill.parents.keys()
    and all_rows.keys() == bill.parents.keys()
    and (every part, line in plan {
      adds_up(line, request.demand.get(part))
        and is_supplied(line, request, part)
        and bill.parents.get(part) is some(uses)
        and is_passed_down(line.contributions, uses, plan)
    })
    and every part, rows in all_rows {
      follows_request(rows, request, part)
        and bill.parents.get(part) is some(uses)
        and is_passed_down_by_day(rows, uses, all_rows, request)
    }
}

proof fn plan_is_met<Part: Key + Copy + Owned>(
  bill: Bill<Part>,
  request: Request<Part>,
  plan: Plan<Part>,
  schedule: Schedule<Part>,
  part: Part,
) {
  require are_results(bill, request, plan, schedule.rows), plan.has(part)
  require has_orders_of(schedule.orders, schedule.rows, request)
  require is_sorted_by_start(schedule.orders, bill.parents)

  claim total_ordered(schedule.orders, part).equals(plan[part].supply.planned.value())

  if plan.position(part) is some(at) {
    prove bill.parents.key_at(at) == part and schedule.rows.key_at(at) == part
    rows = schedule.rows[part]
    rows_meet_plan(bill, request, plan, schedule.rows, at)
    orders_total(schedule, request, bill.parents, part)
    same_value(
      total_ordered(schedule.orders, part),
      total(ordered_in(rows)),
      plan[part].supply.planned.value(),
    )
  }
}

proof fn rows_meet_plan<Part: Key + Copy + Owned>(
  bill: Bill<Part>,
  request: Request<Part>,
  plan: Plan<Part>,
  all_rows: Map<Part, List<Row<Part>>>,
  at: Int,
) {
  require are_results(bill, request, plan, all_rows), 0 <= at < bill.parents.size
  decreases at

  claim total(ordered_in(all_rows.value_at(at))).equals(plan.value_at(at).supply.planned.value())

  part = bill.parents.key_at(at)
  uses = bill.parents.value_at(at)
  rows = all_rows.value_at(at)
  line = plan.value_at(at)
  prove plan.key_at(at) == part and all_rows.key_at(at) == part
  prove follows_request(rows, request, part)
    and is_passed_down_by_day(rows, uses, all_rows, request)
  prove is_passed_down(line.contributions, uses, plan)
  prove every parent, per_unit in uses { is_same_share(rows, line.contributions, parent) } by {
    prove comes_before(bill.parents, parent, part)
    if bill.parents.position(parent) is some(earlier) {
      rows_meet_plan(bill, request, plan, all_rows, earlier)
      prove plan.key_at(earlier) == parent and all_rows.key_at(earlier) == parent
      sources = all_rows.value_at(earlier)
      prove follows_request(sources, request, parent)
      share_total(
        rows,
        line.contributions,
        parent,
        per_unit,
        sources,
        timing_of(request, parent),
        plan.value_at(earlier).supply.planned,
      )
    }
  }

  contributions_total(rows, line.contributions, uses)
  part_meets_plan(rows, line, request, part)
}

proof fn part_meets_plan<Part: Key + Copy + Owned>(
  rows: [Row<Part>],
  line: Line<Part>,
  request: Request<Part>,
  part: Part,
) {
  require request.deliveries.is_empty(),
    request.is_consistent(),
    follows_request(rows, request, part)
  require adds_up(line, request.demand.get(part)), is_supplied(line, request, part)
  require total(contributed_in(rows)).equals(total_of(line.contributions))

  claim total(ordered_in(rows)).equals(line.supply.planned.value())

  by_day = request.demand_by_day.get(part) else ByDay()
  deliveries = request.deliveries.get(part) else ByDay()
  requested = rows.map(row => row.requested.value())
  prove every row in rows { has_totals(row, by_day, deliveries) }
  requested_total(rows, by_day, deliveries)
  demand = value_or_zero(request.demand.get(part))
  prove total_of(by_day).equals(demand)
  same_value(total(requested), total_of(by_day), demand)
  same_value(total(requested), demand, line.requested.value())

  total_of_sums(gross_in(rows), requested, contributed_in(rows))
  same_sum(
    total(gross_in(rows)),
    total(requested),
    line.requested.value(),
    total(contributed_in(rows)),
    total_of(line.contributions),
  )
  same_value(
    total(gross_in(rows)),
    line.requested.value().plus(total_of(line.contributions)),
    line.gross.value(),
  )

  stock = value_or_zero(request.stock.get(part))
  orders_as_one(rows, stock, request.batch_sizes.get(part), line.gross.value(), line.supply)
}

proof fn requested_total<Part: Key + Copy + Owned>(
  rows: [Row<Part>],
  by_day: ByDay,
  deliveries: ByDay,
) {
  require is_earliest_first(rows), has_days_of(rows, by_day)
  require every row in rows { has_totals(row, by_day, deliveries) }

  claim total(rows.map(row => row.requested.value())).equals(total_of(by_day))

  total_by_key(rows.map(row => row.day), rows.map(row => row.requested.value()), by_day)
}

// A Map's total can be found by looking up any list of different keys that misses only zeros.
proof fn total_by_key<K: Key + Copy>(keys: [K], terms: [Fraction], amounts: Map<K, Quantity>) {
  require are_valid(terms), keys.size == terms.size, keys.all_distinct(key => key)
  require every i, term in terms { term.equals(value_or_zero(amounts.get(keys[i]))) }
  require every key, amount in amounts { amount.value().top == 0 or keys.has(key) }

  claim total(terms).equals(total_of(amounts))

  same_totals(keys, terms, amounts.keys(), terms_of(amounts))
}

spec fn contributed_in<Part: Key + Copy + Owned>(rows: [Row<Part>]) -> [Fraction] {
  claim are_valid(result)

  rows.map(row => total_of(row.contributions))
}

spec fn shares_in<Part: Key + Copy + Owned>(rows: [Row<Part>], parent: Part) -> [Fraction] {
  rows.map(row => value_or_zero(row.contributions.get(parent)))
}

// Whether this parent's contributions on all days add up to its contribution in the plan.
spec fn is_same_share<Part: Key + Copy + Owned>(
  rows: [Row<Part>],
  planned: Map<Part, Quantity>,
  parent: Part,
) -> Bool {
  opaque

  total(shares_in(rows, parent)).equals(value_or_zero(planned.get(parent)))
}

proof fn share_total<Part: Key + Copy + Owned>(
  rows: [Row<Part>],
  contributions: Map<Part, Quantity>,
  parent: Part,
  per_unit: Quantity,
  sources: [Row<Part>],
  timing: Timing,
  planned: Quantity,
) {
  require is_earliest_first(rows), is_earliest_first(sources)
  require is_fed_by(rows, parent, per_unit, sources, timing)
  require total(ordered_in(sources)).equals(planned.value())
  require is_product(contributions.get(parent), planned, per_unit)

  claim is_same_share(rows, contributions, parent)

  shares = shares_in(rows, parent)
  factor = per_unit.value()
  made = started_in(rows, sources, timing)
  total_of_products(shares, made, factor)
  if factor.top > 0 {
    started_total(rows, sources, timing)
    same_product(total(shares), total(made), planned.value(), factor, factor)
  }

  same_value(total(shares), planned.value().times(factor), value_or_zero(contributions.get(parent)))
}

// How much the `sources` start on each row's day.
spec fn started_in<Part: Key + Copy + Owned>(
  rows: [Row<Part>],
  sources: [Row<Part>],
  timing: Timing,
) -> [Fraction] {
  claim are_valid(result)

  rows.map(row => total(starting_on(row.day, sources, timing)))
}

// If each order starts on some row's day, then adding them up by start day counts each one once.
proof fn started_total<Part: Key + Copy + Owned>(
  rows: [Row<Part>],
  sources: [Row<Part>],
  timing: Timing,
) {
  require is_earliest_first(rows)
  require every source in sources {
    source.ordered.value().top == 0 or has_day(rows, timing.start_for(source.day))
  }

  decreases sources.size

  claim total(started_in(rows, sources, timing)).equals(total(ordered_in(sources)))

  after = started_in(rows, sources, timing)
  if sources.last() is some(last) {
    others = sources[..sources.size - 1]
    before = started_in(rows, others, timing)
    more = last.ordered.value()
    start = timing.start_for(last.day)
    started_total(rows, others, timing)
    prove every i, row in rows {
      after[i] == if more.top > 0 and row.day == start { before[i].plus(more) } else { before[i] }
    } by {
      last_row_adds_to_its_start(row.day, sources, timing)
    }

    if more.top > 0 and rows.find_where(row => row.day == start) is some(at) {
      prove after == before.with_item_at(at, after[at])
      term_grows(before, at, more, after[at])
    }

    prove total(ordered_in(sources)) == total(ordered_in(others)).plus(more)
    same_sum(total(after), total(before), total(ordered_in(others)), more, more)
  } else {
    total_of_zeros(after)
  }
}

spec fn from_parents<Part: Key>(contributions: Map<Part, Quantity>, parents: [Part]) -> Fraction {
  claim result.bottom > 0

  total(parents.map(parent => value_or_zero(contributions.get(parent))))
}

// Adding the contributions up day by day comes to the same as adding them up parent by parent.
proof fn contributions_total<Part: Key + Copy + Owned>(
  rows: [Row<Part>],
  planned: Map<Part, Quantity>,
  uses: Map<Part, Quantity>,
) {
  require has_only_parents(rows, uses), every parent, _ in planned { uses.has(parent) }
  require every parent, _ in uses { is_same_share(rows, planned, parent) }

  claim total(contributed_in(rows)).equals(total_of(planned))

  parents = uses.keys()
  by_day = rows.map(row => from_parents(row.contributions, parents))
  prove every row in rows {
    total_of(row.contributions).equals(from_parents(row.contributions, parents))
  } by {
    prove every parent, _ in row.contributions { uses.has(parent) }
    total_by_key(
      parents,
      parents.map(parent => value_or_zero(row.contributions.get(parent))),
      row.contributions,
    )
  }

  total_of_equals(contributed_in(rows), by_day)
  shares_total(rows, planned, parents)
  total_by_key(parents, parents.map(parent => value_or_zero(planned.get(parent))), planned)
}

proof fn shares_total<Part: Key + Copy + Owned>(
  rows: [Row<Part>],
  planned: Map<Part, Quantity>,
  parents: [Part],
) {
  require every parent in parents { is_same_share(rows, planned, parent) }
  decreases parents.size

  claim total(rows.map(row => from_parents(row.contributions, parents)))
    .equals(from_parents(planned, parents))

  by_day = rows.map(row => from_parents(row.contributions, parents))
  if parents.last() is some(last) {
    others = parents[..parents.size - 1]
    without_last = rows.map(row => from_parents(row.contributions, others))
    shares = shares_in(rows, last)
    shares_total(rows, planned, others)
    prove every i, row in rows { by_day[i] == without_last[i].plus(shares[i]) } by {
      last_parent(row.contributions, parents)
    }

    last_parent(planned, parents)
    total_of_sums(by_day, without_last, shares)
    same_sum(
      total(by_day),
      total(without_last),
      from_parents(planned, others),
      total(shares),
      value_or_zero(planned.get(last)),
    )
  } else {
    total_of_zeros(by_day)
  }
}

proof fn last_parent<Part: Key>(contributions: Map<Part, Quantity>, parents: [Part]) {
  spec end = parents.size - 1

  require end >= 0

  claim from_parents(contributions, parents) == from_parents(contributions, parents[..end])
    .plus(value_or_zero(contributions.get(parents[end])))
}

// The list has each of a part's orders once.
proof fn orders_total<Part: Key + Copy + Owned>(
  schedule: Schedule<Part>,
  request: Request<Part>,
  parents: Parents<Part>,
  part: Part,
) {
  require schedule.rows.has(part), is_earliest_first(schedule.rows[part])
  require has_orders_of(schedule.orders, schedule.rows, request)
  require is_sorted_by_start(schedule.orders, parents)

  claim total_ordered(schedule.orders, part).equals(total(ordered_in(schedule.rows[part])))

  rows = schedule.rows[part]
  orders = schedule.orders
  same_totals(
    orders.map(order => order.due),
    orders.map(order => if order.part == part { order.quantity.value() } else { whole(0) }),
    rows.map(row => row.day),
    ordered_in(rows),
  )
}
