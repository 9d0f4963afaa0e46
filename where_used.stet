// Looks upward from a part, to everything that contains it.

part of bill

// Returns everything that contains this part at any depth, each with how much of the part goes into
// one unit of it by all routes, before any stock or rounding. Each comes before its own parents.
// For just the direct parents, read `parents`.
pub fn Bill.where_used(self, part: Part) -> Map<Part, Quantity> fails UnknownPart<Part> {
  claim succeeds == @has(part)
  claim terminates
  claim if succeeds {
    not result.has(part) and has_amounts(result, @parents, part, 0)
  }

  // Nothing is missed: the part's parents are listed, and so are those of all that's listed.
  claim if succeeds { has_parents_of(result, @parents, part) }
  claim if succeeds {
    every child, _ in result { has_parents_of(result, @parents, child) }
  }

  // Nothing else is listed.
  claim if succeeds {
    every container, _ in result { is_reached(container, @parents, part, result) }
  }

  // The order is the reverse of the bill's, so each comes before its own parents.
  claim if succeeds { is_in_reverse(result, @parents) }

  start = @parents.position(part) else fail UnknownPart<Part> { part }
  var totals = Map<Part, Quantity>(), waiting = Heap<Int>(), containers = Map<Part, Quantity>()
  totals[part] = Quantity(1)
  waiting.push(start, is_later)

  // Taking the bill's latest part first means that a total is complete before it's passed up, so
  // no part is visited twice.
  var last_visited = @parents.size
  loop {
    decreases last_visited
    invariant 0 <= last_visited <= @parents.size
    invariant is_queue_of(waiting, totals, @parents, last_visited)

    // The totals are those of the routes through the parts that have been visited.
    invariant totals.get(part) is some(one) and one.value().equals(whole(1))
    invariant has_amounts(totals, @parents, part, last_visited)
    invariant every each, _ in totals { @parents.position(each) is some(i) and i <= start }

    // The containers are the visited parts, each with its final total.
    invariant every each, amount in containers {
      totals.get(each) == amount
        and @parents.position(each) is some(i)
        and last_visited <= i < start
    }

    invariant every each, _ in totals {
      if @parents.position(each) is some(i) and last_visited <= i {
        (each == part or containers.has(each)) and has_parents_of(totals, @parents, each)
      }
    }

    invariant every each, _ in totals {
      each == part or is_reached(each, @parents, part, containers)
    }

    invariant is_in_reverse(containers, @parents)

    spec queued = waiting
    at = waiting.pop(is_later) else break
    proof popped(queued, waiting, at, totals, @parents, last_visited)
    prove 0 <= at < last_visited and totals.has(@parents.key_at(at))

    // The proof rules out both of these panics, and quantities.stet says why they're here.
    if not 0 <= at < last_visited { panic("a parent comes before its child in the bill") }
    child = @parents.key_at(at)
    inside = totals.get(child) else panic("a queued part has a total")
    proof skip_unused(totals, @parents, part, at + 1, last_visited)
    last_visited = at
    spec before = totals
    if at != start { containers[child] = inside }

    // Its parents are all further up, so no total that's been used is changed.
    prove every each, _ in @parents.value_at(at) { @parents.position(each) is some(i) and i < at }
    prove not @parents.value_at(at).has(part)
    prove is_queue_of(waiting, totals, @parents, at)
    queue_parents(edit waiting, totals, self, at)
    pass_up(edit totals, @parents.value_at(at), inside)
    proof passed_up(before, totals, @parents, part, at)
  }

  proof skip_unused(totals, @parents, part, 0, last_visited)
  containers
}

// Queues the parents of the part at this position, unless they've been reached already.
fn queue_parents<Part: Key + Copy + Owned>(
  edit waiting: Heap<Int>,
  totals: Map<Part, Quantity>,
  bill: Bill<Part>,
  at: Int,
) {
  require 0 <= at < bill.parents.size

  spec parts = bill.parents.keys()
  spec was_in_order = is_queue_of(old waiting, totals, bill.parents, at)

  claim if was_in_order { is_heap(waiting.items(), is_later) }
  claim every i: Int {
    is_due = 0 <= i < at and (totals.has(parts[i]) or bill.parents.value_at(at).has(parts[i]))
    if was_in_order { is_queued_if(waiting, i, is_due) }
  }

  uses = bill.parents.value_at(at)
  for parent, _ in uses {
    invariant if was_in_order { is_heap(waiting.items(), is_later) }
    invariant every i: Int {
      is_due =
        0 <= i < at and (totals.has(parts[i]) or (uses.has(parts[i]) and not _rest.has(parts[i])))
      if was_in_order { is_queued_if(waiting, i, is_due) }
    }

    if not totals.has(parent) {
      waiting.push(bill.parents.position(parent) else panic("a parent is in the bill"), is_later)
    }
  }
}

// Adds to each parent's total what it gets through one child, which has this much `inside` it.
fn pass_up<Part: Key + Copy + Owned>(
  edit totals: Map<Part, Quantity>,
  uses: Map<Part, Quantity>,
  inside: Quantity,
) {
  claim every each: Part {
    has_gained((old totals).get(each), totals.get(each), inside, uses.get(each))
  }

  claim every each: Part {
    totals.has(each) == ((old totals).has(each) or uses.has(each))
  }

  claim every each: Part { uses.has(each) or totals.get(each) == (old totals).get(each) }

  for parent, per_unit in uses {
    invariant every each: Part {
      if uses.has(each) and not _rest.has(each) {
        totals.has(each)
          and has_gained((old totals).get(each), totals.get(each), inside, uses.get(each))
      } else {
        totals.get(each) == (old totals).get(each)
      }
    }

    spec before = totals.get(parent)
    more = inside.mul(per_unit)
    tally.add(edit totals, parent, more)
    prove has_gained(before, totals.get(parent), inside, per_unit) by {
      earlier = value_or_zero(before)
      same_sum(
        totals[parent].value(),
        earlier,
        earlier,
        more.value(),
        inside.value().times(per_unit.value()),
      )
    }
  }
}

fn is_later(a: Int, b: Int) -> Bool { a > b }

pub type Parents<Part: Key> = Map<Part, Map<Part, Quantity>>

// How much of `part` is in one unit of `container`, found by expanding it into a tree, or none if
// no route leads there. It only goes through the parts at position `from` and later, so 0 gives all
// of the routes.
pub spec fn amount_in<Part: Key>(
  container: Part,
  part: Part,
  parents: Parents<Part>,
  from: Int,
) -> Fraction? {
  decreases parents.size - from
  claim if result is some(amount) { amount.bottom > 0 }

  if not 0 <= from < parents.size { return none }
  by_others = amount_in(container, part, parents, from + 1)
  child = parents.key_at(from)
  per_unit = parents.value_at(from).get(container) else return by_others
  inside: Fraction? = if child == part {
    whole(1)
  } else {
    amount_in(child, part, parents, from + 1)
  }

  if inside is some(amount) {
    (by_others else whole(0)).plus(amount.times(per_unit.value()))
  } else {
    by_others
  }
}

// Whether `found` has just the containers that `amount_in` gives, with the same amounts.
pub spec fn has_amounts<Part: Key>(
  found: Map<Part, Quantity>,
  parents: Parents<Part>,
  part: Part,
  from: Int,
) -> Bool {
  every container: Part {
    container == part or is_amount(found.get(container), amount_in(container, part, parents, from))
  }
}

pub spec fn is_amount(held: Quantity?, exact: Fraction?) -> Bool {
  opaque

  if exact is some(amount) {
    held is some(quantity) and quantity.value().equals(amount)
  } else {
    held is none
  }
}

pub spec fn has_parents_of<Part: Key>(
  found: Map<Part, Quantity>,
  parents: Parents<Part>,
  child: Part,
) -> Bool {
  parents.get(child) is some(uses) and every parent, _ in uses { found.has(parent) }
}

// Whether the container is a parent of the part, or of something that's been found.
pub spec fn is_reached<Part: Key>(
  container: Part,
  parents: Parents<Part>,
  part: Part,
  found: Map<Part, Quantity>,
) -> Bool {
  any child, uses in parents { uses.has(container) and (child == part or found.has(child)) }
}

pub spec fn is_in_reverse<Part: Key>(found: Map<Part, Quantity>, parents: Parents<Part>) -> Bool {
  every i in 0..found.size {
    every j in 0..i { comes_before(parents, found.key_at(i), found.key_at(j)) }
  }
}
