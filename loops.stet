// What it means for a part to contain itself, and a check that a supposed loop is really there.

import ./edges { Edge }

// Whether an edge leads from each of these parts to the next, and from the last to the first.
pub spec fn is_loop<Part: Key>(parts: [Part], edges: [Edge<Part>]) -> Bool {
  parts.size > 0 and every i in 0..parts.size { leads_on(parts, i, edges) }
}

pub spec fn leads_on<Part: Key>(parts: [Part], at: Int, edges: [Edge<Part>]) -> Bool {
  require 0 <= at < parts.size

  next = if at == parts.size - 1 { parts[0] } else { parts[at + 1] }
  any edge in edges { edge.parent == parts[at] and edge.child == next }
}

// Says whether the parts form a loop with none of them repeated, in one pass over the edges.
pub fn is_simple_loop<Part: Key + Copy + Owned>(parts: [Part], edges: [Edge<Part>]) -> Bool {
  claim result == (is_loop(parts, edges) and parts.all_distinct(part => part))

  var places = Map<Part, Size>()
  for at, part in parts {
    invariant every i in 0..at { places.get(parts[i]) == i }
    invariant every each, i in places { i < at and parts[i] == each }

    if places.has(part) { return false }
    places[part] = at
  }

  var has_edge = List.filled(parts.size, false)
  for at, edge in edges {
    invariant every i in 0..parts.size { has_edge[i] == leads_on(parts, i, edges[..at]) }

    if places.get(edge.parent) is some(i) and edge.child == (parts.get(i + 1) else parts[0]) {
      if i >= has_edge.size { panic("a part's place is in the list") }
      has_edge[i] = true
    }
  }

  not parts.is_empty() and not has_edge.has(false)
}
