// A bill of materials: which parts go into which, and how many of each.

part planning, scheduling, where_used, proofs/plan_is_met, proofs/scheduling, proofs/where_used

import ./days { ByDay }
import ./edges { Edge, is_named, parents_first }
import ./exact_terms { is_product, value_or_zero }
import ./fraction {
  Fraction, are_valid, same_product, same_sign, same_sum, same_totals, same_value, term_grows,
  total, total_of_equals, total_of_products, total_of_sums, total_of_zeros, whole,
}
import ./loops { is_loop, leads_on }
import ./netting { Supply, does_no_harm, follows_rules, supply_for }
import ./orders {
  Order, Timing, contributions_by_day, has_no_zeros, is_called_for, is_order_of, is_started_by,
  last_row_adds_to_its_start, orders_of, started_as_rows_say, started_by_day, starting_on,
  timing_of,
}
import ./quantities { Loop, UnknownPart }
import ./quantity { Quantity }
import ./request { Request }
import ./rows {
  Flows, Row, gross_in, has_day, has_totals, is_busy, is_carried_forward, is_earliest_first,
  is_just_in_time, ordered_in, orders_as_one,
}
import ./sums { sum }
import ./tally { has_grown, is_total_of, stays_total, terms_of, total_of }

// For each part, `parents` has the parts that it goes straight into, and how much of it one unit of
// each of those needs.
pub type Bill<Part: Key + Copy + Owned> { pub readonly parents: Map<Part, Map<Part, Quantity>> }
  // Every part comes after all of its parents, so none can contain itself.
  claim every child, uses in @parents {
    every parent, _ in uses { comes_before(@parents, parent, child) }
  }

// Makes a bill from edges in any order. Those with the same parent and child add up. `loose_parts`
// names any parts that should be in the bill even if no edge mentions them.
pub fn Bill.new(edges: [Edge<Part>], loose_parts: [Part] = []) -> Bill<Part> fails Loop<Part> {
  // Every loop is refused, and every refusal shows a real loop, with no part in it twice.
  claim every parts: List<Part> {
    if is_loop(parts, edges) { fails }
  }

  claim if fails Loop { parts } { is_loop(parts, edges) and parts.all_distinct(part => part) }

  // The bill says just what the edges do.
  claim if succeeds {
    every part: Part { result.has(part) == is_named(part, edges, loose_parts) }
  }

  claim if succeeds {
    every edge in edges { result.has(edge.parent) and result.has(edge.child) }
  }

  claim if succeeds {
    every child, uses in result.parents { matches(uses, edges, child) }
  }

  var parents = Map<Part, Map<Part, Quantity>>()
  order = parents_first(edges, loose_parts)
  for at, part in order {
    invariant every earlier in order[..at] { parents.has(earlier) }
    invariant every each, uses in parents { order.has(each) and uses.is_empty() }
    invariant every edge in edges {
      if parents.has(edge.child) { comes_before(parents, edge.parent, edge.child) }
    }

    parents[part] = Map()
  }

  for at, edge in edges {
    invariant every part: Part { parents.has(part) == order.has(part) }
    invariant every each in edges { comes_before(parents, each.parent, each.child) }
    invariant every child, uses in parents {
      every parent, _ in uses { comes_before(parents, parent, child) }
    }

    invariant every child, uses in parents { matches(uses, edges[..at], child) }

    spec before = parents
    if not parents.has(edge.child) { panic("every edge's child is in the bill") }
    tally.add(edit parents[edge.child], edge.parent, edge.quantity)
    prove every part: Part { parents.position(part) == before.position(part) }
    prove every child, uses in parents { matches(uses, edges[..at + 1], child) } by {
      still_matches(before[child], uses, edges[..at], edge, child)
    }
  }

  prove every parts: List<Part> { not is_loop(parts, edges) } by {
    order_rules_out_loop(parents, edges, parts)
  }

  Bill { parents }
}

pub fn Bill.has(self, part: Part) -> Bool { @parents.has(part) }

pub spec fn comes_before<Part: Key, V>(map: Map<Part, V>, first: Part, second: Part) -> Bool {
  map.position(first) is some(i) and map.position(second) is some(j) and i < j
}

// Whether `uses` has just the parents that the edges give this child, each with its total.
pub spec fn matches<Part: Key>(
  uses: Map<Part, Quantity>,
  edges: [Edge<Part>],
  child: Part,
) -> Bool {
  opaque

  every parent: Part { is_total_of(uses.get(parent), listed(edges, parent, child)) }
}

// The quantities of the edges between this parent and this child.
pub spec fn listed<Part: Key>(edges: [Edge<Part>], parent: Part, child: Part) -> [Fraction] {
  edges
    .filter(edge => edge.parent == parent and edge.child == child)
    .map(edge => edge.quantity.value())
}

// Adding an edge's quantity to its child's uses keeps every child's uses in step with the edges.
proof fn still_matches<Part: Key>(
  before: Map<Part, Quantity>,
  after: Map<Part, Quantity>,
  edges: [Edge<Part>],
  edge: Edge<Part>,
  child: Part,
) {
  require matches(before, edges, child)
  require if child == edge.child {
    has_grown(before, after, edge.parent, edge.quantity)
  } else {
    identical(before, after)
  }

  claim matches(after, edges + [edge], child)

  prove every parent: Part {
    is_total_of(after.get(parent), listed(edges + [edge], parent, child))
  } by {
    if parent == edge.parent and child == edge.child {
      prove listed(edges + [edge], parent, child)
        == listed(edges, parent, child) + [edge.quantity.value()]
      stays_total(before.get(parent), listed(edges, parent, child), edge.quantity, after[parent])
    } else {
      prove listed(edges + [edge], parent, child) == listed(edges, parent, child)
    }
  }
}

// Each step of a loop would lead to a later part, so it could never get back to the first.
proof fn order_rules_out_loop<Part: Key, V>(map: Map<Part, V>, edges: [Edge<Part>], parts: [Part]) {
  require every edge in edges { comes_before(map, edge.parent, edge.child) }

  claim not is_loop(parts, edges)

  if is_loop(parts, edges) {
    prove every i in 1..parts.size { comes_before(map, parts[i - 1], parts[i]) }

    // So the last part comes after the first, and yet it has to lead back there.
    prove every i in 1..parts.size { comes_before(map, parts[0], parts[i]) }
    prove leads_on(parts, parts.size - 1, edges)
  }
}
