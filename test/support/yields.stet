// Makes a bill of yields such as 10000/9371, whose totals get long within a few levels.

import quantities { Bill, Edge, Quantity }

// Whether each edge is the exact fraction, or is rounded up to four decimals.
pub type Edges = exact | rounded

// Parts are numbered level by level, and each has this many children on the next level.
pub fn yields(levels: Size, width: Size, children: Size, kind: Edges) -> Bill<Int> {
  var edges = List<Edge<Int>>()
  for parent in 0..(levels - 1) * width {
    for k in 0..children {
      exact = Quantity(10_000, 8_000 + 37 * edges.size % 2_000)
      quantity = if kind is :rounded { exact.round_up(Quantity(1, 10_000)) } else { exact }
      child = (parent / width + 1) * width + (children * parent + k) % width
      edges.push(Edge { parent, child, quantity })
    }
  }

  Bill.new(edges)
}
