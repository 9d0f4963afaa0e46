// Looks upward from a part, to everything that contains it.

part of bill

// Returns everything that contains this part at any depth, each with how much of the part goes into
// one unit of it by all routes, before any stock or rounding. Each comes before its own parents.
// For just the direct parents, read `parents`.
pub fn Bill.where_used(self, part: Part) -> Map<Part, Quantity> fails UnknownPart<Part> {
  claim succeeds == @has(part)
  claim terminates

  start = @parents.position(part) else fail UnknownPart<Part> { part }
  var totals = Map<Part, Quantity>(), waiting = Heap<Int>(), containers = Map<Part, Quantity>()
  totals[part] = Quantity(1)
  waiting.push(start, is_later)

  // Taking the bill's latest part first means that a total is complete before it's passed up, so
  // no part is visited twice.
  var last_visited = @parents.size
  while waiting.pop(is_later) is some(at) {
    decreases last_visited

    if not 0 <= at < last_visited { panic("a parent comes before its child in the bill") }
    last_visited = at
    child = @parents.key_at(at)
    inside = totals.get(child) else panic("a queued part has a total")
    if at != start { containers[child] = inside }
    for parent, per_unit in @parents.value_at(at) {
      if not totals.has(parent) { waiting.push(@parents.position(parent) else never, is_later) }
      tally.add(edit totals, parent, inside.mul(per_unit))
    }
  }

  containers
}

fn is_later(a: Int, b: Int) -> Bool { a > b }
