// Works out how much of every part a request needs, in one pass from parents to children.

part of bill

// Has a line for every part in the bill, each after those of its parents.
pub type Plan<Part: Key + Copy + Owned> = Map<Part, Line<Part>>

pub data Line<Part: Key + Copy + Owned> {
  // What the request asked for directly.
  requested: Quantity,
  // What each parent needs. A parent that needs none in this plan is left out.
  contributions: Map<Part, Quantity>,
  // `requested` plus all of the contributions.
  gross: Quantity,
  // How the gross demand is met.
  supply: Supply,
}

// Works out the total needed of every part, whatever the day, and without the deliveries. The bill
// and the request are left as they were.
pub fn Bill.plan(self, request: Request<Part>) -> Plan<Part> fails UnknownPart<Part> {
  claim succeeds == knows_request(self, request)
  claim if fails UnknownPart { part } { not @has(part) and is_in_request(part, request) }
  claim if succeeds { result.keys() == @parents.keys() }
  claim if succeeds {
    every part, line in result { adds_up(line, request.demand.get(part)) }
  }

  claim if succeeds {
    every part, line in result { is_supplied(line, request, part) }
  }

  claim if succeeds {
    every part, line in result { is_passed_down(line.contributions, @parents[part], result) }
  }

  check_request(self, request)

  var lines = Plan<Part>()
  for at in 0..@parents.size {
    invariant lines.size == at and every i in 0..at { lines.key_at(i) == @parents.key_at(i) }
    invariant every part, line in lines { adds_up(line, request.demand.get(part)) }
    invariant every part, line in lines { is_supplied(line, request, part) }
    invariant every part, line in lines {
      is_passed_down(line.contributions, @parents[part], lines)
    }

    part = @parents.key_at(at)
    lines[part] = settle(part, contributions_of(@parents.value_at(at), lines), request)
  }

  lines
}

fn check_request<Part: Key + Copy + Owned>(bill: Bill<Part>, request: Request<Part>)
    fails UnknownPart<Part> {
  claim succeeds == knows_request(bill, request)
  claim if fails UnknownPart { part } { not bill.has(part) and is_in_request(part, request) }

  refuse_unknown(bill, request.demand)
  refuse_unknown(bill, request.stock)
  refuse_unknown(bill, request.batch_sizes)
  refuse_unknown(bill, request.deliveries)
  refuse_unknown(bill, request.lead_times)
}

fn refuse_unknown<Part: Key + Copy + Owned, V>(bill: Bill<Part>, named: Map<Part, V>)
    fails UnknownPart<Part> {
  claim succeeds == knows_all(bill, named)
  claim if fails UnknownPart { part } { named.has(part) and not bill.has(part) }

  for part, _ in named {
    if not bill.has(part) { fail UnknownPart<Part> { part } }
  }
}

fn contributions_of<Part: Key + Copy + Owned>(
  uses: Map<Part, Quantity>,
  settled: Plan<Part>,
) -> Map<Part, Quantity> {
  proved require every parent, _ in uses { settled.has(parent) }

  claim is_passed_down(result, uses, settled)

  var contributions = Map<Part, Quantity>()
  for parent, per_unit in uses {
    invariant every each, amount in contributions {
      uses.has(each) and not _rest.has(each) and not amount.is_zero()
    }

    invariant every each, amount in uses {
      _rest.has(each) or is_product(contributions.get(each), settled[each].supply.planned, amount)
    }

    line = settled.get(parent) else panic("a parent is settled before its child")
    planned = line.supply.planned
    needed = planned.mul(per_unit)
    prove is_product(if needed.is_zero() { none } else { needed }, planned, per_unit)
    if not needed.is_zero() { contributions[parent] = needed }
  }

  contributions
}

fn settle<Part: Key + Copy + Owned>(
  part: Part,
  take contributions: Map<Part, Quantity>,
  request: Request<Part>,
) -> Line<Part> {
  claim identical(result.contributions, old contributions)
  claim adds_up(result, request.demand.get(part)) and is_supplied(result, request, part)

  requested = request.demand.get(part) else Quantity(0)
  needed = sum(contributions.values())
  gross = requested.add(needed)
  proof {
    // The prover finds this by itself, but only after a long search.
    terms = contributions.values().map(term => term.value())
    same_sum(gross.value(), requested.value(), requested.value(), needed.value(), total(terms))
  }

  on_hand = request.stock.get(part) else Quantity(0)
  prove on_hand.value() == value_or_zero(request.stock.get(part))
  supply = supply_for(gross, on_hand, request.batch_sizes.get(part))
  Line { requested, contributions, gross, supply }
}

pub spec fn is_in_request<Part: Key + Copy + Owned>(part: Part, request: Request<Part>) -> Bool {
  request.demand.has(part)
    or request.stock.has(part)
    or request.batch_sizes.has(part)
    or request.deliveries.has(part)
    or request.lead_times.has(part)
}

pub spec fn knows_request<Part: Key + Copy + Owned>(
  bill: Bill<Part>,
  request: Request<Part>,
) -> Bool {
  knows_all(bill, request.demand)
    and knows_all(bill, request.stock)
    and knows_all(bill, request.batch_sizes)
    and knows_all(bill, request.deliveries)
    and knows_all(bill, request.lead_times)
}

pub spec fn knows_all<Part: Key + Copy + Owned, V>(bill: Bill<Part>, named: Map<Part, V>) -> Bool {
  every part, _ in named { bill.parents.has(part) }
}

// Whether the gross demand is the direct request plus the parents' contributions.
pub spec fn adds_up<Part: Key + Copy + Owned>(line: Line<Part>, demand: Quantity?) -> Bool {
  opaque

  terms = line.contributions.values().map(term => term.value())
  line.requested.value().equals(value_or_zero(demand))
    and line.gross.value().equals(line.requested.value().plus(total(terms)))
}

// Whether the whole gross demand is netted against the part's stock, and rounded to its batches.
pub spec fn is_supplied<Part: Key + Copy + Owned>(
  line: Line<Part>,
  request: Request<Part>,
  part: Part,
) -> Bool {
  opaque

  on_hand = value_or_zero(request.stock.get(part))
  batch = request.batch_sizes.get(part)
  follows_rules(line.supply, line.gross.value(), on_hand, batch)
    and does_no_harm(line.supply, line.gross.value(), on_hand, batch)
}

// Whether each parent contributes what's planned for it times its quantity, and nothing else does.
pub spec fn is_passed_down<Part: Key + Copy + Owned>(
  contributions: Map<Part, Quantity>,
  uses: Map<Part, Quantity>,
  lines: Plan<Part>,
) -> Bool {
  (every parent, needed in contributions { uses.has(parent) and not needed.is_zero() })
    and every parent, per_unit in uses {
      lines.get(parent) is some(line)
        and is_product(contributions.get(parent), line.supply.planned, per_unit)
    }
}
