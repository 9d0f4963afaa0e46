// The terms and lemmas that the proof of `where_used` needs.

part of bill

// Whether the heap has the position of each part before `end` that has a total, once.
spec fn is_queue_of<Part: Key>(
  waiting: Heap<Int>,
  totals: Map<Part, Quantity>,
  parents: Parents<Part>,
  end: Int,
) -> Bool {
  is_heap(waiting.items(), is_later) and every i: Int {
    is_queued_if(waiting, i, 0 <= i < min(end, parents.size) and totals.has(parents.key_at(i)))
  }
}

spec fn is_queued_if(waiting: Heap<Int>, at: Int, is_due: Bool) -> Bool {
  waiting.items().count_of(at) == if is_due { 1 } else { 0 }
}

// Whether a total has grown by what it gets through one child, if it's a parent of that child.
spec fn has_gained(
  before: Quantity?,
  after: Quantity?,
  inside: Quantity,
  per_unit: Quantity?,
) -> Bool {
  opaque

  if per_unit is some(factor) {
    after is some(sum)
      and sum.value().equals(value_or_zero(before).plus(inside.value().times(factor.value())))
  } else {
    after == before
  }
}

// No route goes through a part that doesn't contain the one that was asked about.
proof fn skip_unused<Part: Key>(
  totals: Map<Part, Quantity>,
  parents: Parents<Part>,
  part: Part,
  from: Int,
  to: Int,
) {
  require 0 <= from <= to <= parents.size, totals.has(part), has_amounts(totals, parents, part, to)
  require every i in from..to { not totals.has(parents.key_at(i)) }
  decreases to - from

  claim has_amounts(totals, parents, part, from)

  if from < to {
    skip_unused(totals, parents, part, from + 1, to)

    // This part has no total, so it has no route of its own to add to its parents'.
    prove amount_in(parents.key_at(from), part, parents, from + 1) is none
  }
}

// Passing up a part's total adds just the routes that go through that part.
proof fn passed_up<Part: Key>(
  before: Map<Part, Quantity>,
  after: Map<Part, Quantity>,
  parents: Parents<Part>,
  part: Part,
  at: Int,
) {
  require 0 <= at < parents.size, before.has(parents.key_at(at))
  require before.get(part) is some(one) and one.value().equals(whole(1))
  require has_amounts(before, parents, part, at + 1)
  require every each: Part {
    has_gained(
      before.get(each),
      after.get(each),
      before[parents.key_at(at)],
      parents.value_at(at).get(each),
    )
  }

  claim has_amounts(after, parents, part, at)

  child = parents.key_at(at)
  exact = if child == part {
    whole(1)
  } else {
    amount_in(child, part, parents, at + 1) else whole(0)
  }

  prove every each: Part {
    each == part or is_amount(after.get(each), amount_in(each, part, parents, at))
  } by {
    by_others = amount_in(each, part, parents, at + 1)
    if each != part and parents.value_at(at).get(each) is some(per_unit) {
      gains_a_route(before.get(each), after.get(each), by_others, before[child], exact, per_unit)
    }
  }
}

// The arithmetic of `passed_up`, for one parent.
proof fn gains_a_route(
  before: Quantity?,
  after: Quantity?,
  by_others: Fraction?,
  inside: Quantity,
  exact: Fraction,
  per_unit: Quantity,
) {
  require (by_others else whole(0)).bottom > 0, exact.bottom > 0, inside.value().equals(exact)
  require is_amount(before, by_others), has_gained(before, after, inside, per_unit)

  claim is_amount(after, (by_others else whole(0)).plus(exact.times(per_unit.value())))

  if after is some(sum) {
    same_sum(
      sum.value(),
      value_or_zero(before),
      by_others else whole(0),
      inside.value().times(per_unit.value()),
      exact.times(per_unit.value()),
    )
  }
}

// The latest part in the queue is the next one that has a total, going up the bill.
proof fn popped<Part: Key>(
  before: Heap<Int>,
  after: Heap<Int>,
  at: Int,
  totals: Map<Part, Quantity>,
  parents: Parents<Part>,
  end: Int,
) {
  require 0 <= end <= parents.size,
    is_queue_of(before, totals, parents, end),
    is_heap(after.items(), is_later)
  require is_permutation(after.items() + [at], before.items()),
    every i in before.items() { i <= at }

  claim 0 <= at < end and totals.has(parents.key_at(at))
  claim every i in at + 1..end { not totals.has(parents.key_at(i)) }
  claim is_queue_of(after, totals, parents, at)
}
