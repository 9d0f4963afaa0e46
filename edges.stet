// Puts the parts of a list of edges in order, or finds the loop that makes that impossible.

import graph { Graph }
import ./loops { is_loop, is_simple_loop }
import ./quantities { Loop }
import ./quantity { Quantity }

// One unit of the parent needs this quantity of the child.
pub data Edge<Part> { parent: Part, child: Part, quantity: Quantity }

pub spec fn is_named<Part: Key>(part: Part, edges: [Edge<Part>], loose_parts: [Part]) -> Bool {
  loose_parts.has(part) or any edge in edges { edge.parent == part or edge.child == part }
}

// Returns the loose parts and those that the edges mention, each after all of its parents.
pub fn parents_first<Part: Key + Copy + Owned>(
  edges: [Edge<Part>],
  loose_parts: [Part],
) -> List<Part> fails Loop<Part> {
  claim if fails Loop { parts: shown } {
    is_loop(shown, edges) and shown.all_distinct(part => part)
  }

  claim if succeeds {
    every part: Part { result.has(part) == is_named(part, edges, loose_parts) }
  }

  claim if succeeds {
    every edge in edges { result.has(edge.child) }
  }

  claim if succeeds {
    every edge in edges {
      every i, part in result {
        if part == edge.child { result[..i].has(edge.parent) }
      }
    }
  }

  parts = mentioned(edges, loose_parts)
  var links = edges.map(edge => (number(parts, edge.child), number(parts, edge.parent)))

  // The sort takes a part's parents in the order of their links, which has to be that of their
  // first mention.
  links.sort_by_int(link => link.1)
  order = sort(parts.size, links) catch cycle {
    // The library doesn't prove its cycles, so this one is checked before anyone is shown it.
    found = loop_of(cycle, parts)
    if not is_simple_loop(found.parts, edges) { panic("a cycle is a loop of the edges") }
    fail found
  }

  names: List<Part> = order.map(node => parts.key_at(node))
  prove every part: Part { names.has(part) == parts.has(part) } by {
    if parts.position(part) is some(at) {
      prove 0 <= at < parts.size
      prove any node in order { node == at }
    }
  }

  names
}

// The cycle leads from child to parent, so this turns it around. It starts at the same part.
fn loop_of<Part: Key + Copy + Owned>(cycle: graph.Cycle, parts: Set<Part>) -> Loop<Part> {
  names = parts.keys()
  var upward = cycle.nodes.map(node => names.get(node) else panic("a cycle's nodes are parts"))
  if upward.size > 1 { upward[1..].reverse() }
  Loop { parts: upward }
}

// Like `parents_first` for numbered parts, where each link is a child and its parent.
fn sort(count: Size, links: [(Int, Int)]) -> List<u32> {
  proved require every link in links { 0 <= link.0 < count and 0 <= link.1 < count }
  claim if succeeds {
    every node in result { node < count }
  }

  claim if succeeds {
    every each in 0..count {
      any node in result { node == each }
    }
  }

  claim if succeeds {
    every link in links {
      every i, node in result {
        if node == link.0 {
          any j in 0..i { result[j] == link.1 }
        }
      }
    }
  }

  upward = Graph.from_edges(count, links) else panic("a bill has at most 2^30 parts and edges")
  upward.reverse_toposort()
}

fn mentioned<Part: Key + Copy + Owned>(edges: [Edge<Part>], loose_parts: [Part]) -> Set<Part> {
  claim every part: Part { result.has(part) == is_named(part, edges, loose_parts) }
  claim every edge in edges { result.has(edge.parent) and result.has(edge.child) }

  var parts = Set<Part>()
  for at, edge in edges {
    // The prover finds this by itself for Ints, but not for every kind of part.
    invariant every part: Part { parts.has(part) == is_named(part, edges[..at], []) }

    parts.add(edge.parent)
    parts.add(edge.child)
  }

  parts.extend(loose_parts)
  parts
}

fn number<Part: Key>(parts: Set<Part>, part: Part) -> Int {
  parts.position(part) else panic("every part has a number")
}
