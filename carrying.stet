// Carries what's left of a part from each day to the next, and orders what a day lacks.
// sums.stet says how this fits in with the other code for long numbers.

import ./fraction { Fraction, same_balance }
import ./netting { BatchSize, is_least, same_spare }
import ./quantity { Quantity }
import ./running_total { RunningTotal, group_size, reduced_magnitudes }

// What a part needs on one day, and what arrives then.
pub data Need { gross: Quantity, delivered: Quantity }

// What's ordered to be due on that day, and what remains at its end.
pub data Outcome { ordered: Quantity, left_over: Quantity }

// Takes the days in turn, starting with the stock.
pub fn carry(needs: [Need], stock: Quantity, batch: BatchSize?) -> List<Outcome> {
  claim result.size == needs.size and are_covered(needs, result, stock.value(), batch)

  var outcomes = List<Outcome>()
  for at, need in needs {
    invariant at <= outcomes.size and are_covered(needs, outcomes, stock.value(), batch)

    // It may have been taken together with the days before it.
    if at < outcomes.size { continue }
    carried = if outcomes.last() is some(last) { last.left_over } else { stock }
    if batch is none and carried.is_zero() and need.delivered.is_zero() {
      // Most parts have nothing to net off or to round.
      outcome = Outcome { ordered: need.gross, left_over: Quantity(0) }
      prove is_covered(need, outcome.ordered, carried.value(), outcome.left_over.value(), batch)
      outcomes.push(outcome)
    } else {
      outcomes.append(carry_together(needs[at..], carried, batch))
    }
  }

  outcomes
}

// Takes the first day, and any after it whose demand is about as long as what's carried into them.
// What those leave over is only reduced at the end, when they can share a gcd.
fn carry_together(needs: [Need], carried: Quantity, batch: BatchSize?) -> List<Outcome> {
  claim are_covered(needs, result, carried.value(), batch) and (result.size > 0 or needs.size == 0)

  var held = RunningTotal(carried), orders = List<Quantity>(), left = List<RunningTotal>()
  for at, need in needs.first_items(group_size) {
    invariant orders.size == at and left.size == at
    invariant held.value() == held_before(at, left, carried)
    invariant every i in 0..at {
      left[i].value().top >= 0
        and is_covered(needs[i], orders[i], held_before(i, left, carried), left[i].value(), batch)
    }

    if at > 0 and (not held.is_about_as_long_as(need.gross) or held.has_canceled_out()) { break }
    orders.push(meet(need, edit held, batch))
    left.push(held)
  }

  left_over = reduced_magnitudes(left)
  prove every i in 0..orders.size {
    before = if i == 0 { carried.value() } else { left_over[i - 1].value() }
    is_covered(needs[i], orders[i], before, left_over[i].value(), batch)
  } by {
    before = if i == 0 { carried.value() } else { left_over[i - 1].value() }
    stays_covered(
      needs[i],
      orders[i],
      held_before(i, left, carried),
      before,
      left[i].value(),
      left_over[i].value(),
      batch,
    )
  }

  List.filled_by(orders.size, at => Outcome { ordered: orders[at], left_over: left_over[at] })
}

// Takes what's held through one day, and returns what has to be ordered for it.
fn meet(need: Need, edit held: RunningTotal, batch: BatchSize?) -> Quantity {
  spec before = (old held).value()

  claim is_covered(need, result, before, held.value(), batch) and held.value().top >= 0

  held.add(need.delivered)
  spec on_hand = held.value()
  held.subtract(need.gross)
  spec balance = held.value()
  ordered = top_up(edit held, batch)
  proof balances(need, ordered.value(), before, on_hand, balance, held.value())
  ordered
}

// Orders the least that brings what's held up to zero or more, and returns that.
fn top_up(edit held: RunningTotal, batch: BatchSize?) -> Quantity {
  spec balance = (old held).value()

  claim held.value().equals(balance.plus(result.value())) and held.value().top >= 0
  claim is_least(result.value(), held.value(), batch)

  if held.sign() >= 0 { return Quantity(0) }
  size = batch else return replace(edit held, RunningTotal(Quantity(0))).reduced_magnitude()
  ordered = held.rounded_up_magnitude(size)
  held.add(ordered)
  proof leaves_less_than_batch(balance, ordered.value(), held.value(), size.value())
  ordered
}

// Whether each day starts with what the one before left over, or at first with the stock. There may
// be more days to come.
pub spec fn are_covered(
  needs: [Need],
  outcomes: [Outcome],
  stock: Fraction,
  batch: BatchSize?,
) -> Bool {
  outcomes.size <= needs.size and every i, outcome in outcomes {
    before = if i == 0 { stock } else { outcomes[i - 1].left_over.value() }
    is_covered(needs[i], outcome.ordered, before, outcome.left_over.value(), batch)
  }
}

// Whether this order is the least that covers the day, given what's held before and after it.
pub spec fn is_covered(
  need: Need,
  ordered: Quantity,
  before: Fraction,
  after: Fraction,
  batch: BatchSize?,
) -> Bool {
  opaque

  after.equals(before.plus(need.delivered.value()).plus(ordered.value()).minus(need.gross.value()))
    and is_least(ordered.value(), after, batch)
}

// The rest is the proof that it doesn't matter when what's held is reduced.

spec fn held_before(at: Int, left: [RunningTotal], carried: Quantity) -> Fraction {
  if 0 < at <= left.size { left[at - 1].value() } else { carried.value() }
}

proof fn stays_covered(
  need: Need,
  ordered: Quantity,
  before: Fraction,
  like_before: Fraction,
  after: Fraction,
  like_after: Fraction,
  batch: BatchSize?,
) {
  require before.bottom > 0, like_before.bottom > 0, after.bottom > 0, like_after.bottom > 0
  require like_before.equals(before), like_after.equals(after)
  require is_covered(need, ordered, before, after, batch)

  claim is_covered(need, ordered, like_before, like_after, batch)

  delivered = need.delivered.value()
  gross = need.gross.value()
  same_spare(after, like_after, batch)
  same_balance(after, before.plus(delivered), like_before.plus(delivered), ordered.value(), gross)
}

proof fn balances(
  need: Need,
  ordered: Fraction,
  before: Fraction,
  on_hand: Fraction,
  balance: Fraction,
  after: Fraction,
) {
  spec delivered = need.delivered.value()
  spec gross = need.gross.value()

  require ordered.bottom > 0, on_hand.bottom > 0, balance.bottom > 0
  require on_hand.equals(before.plus(delivered)), balance.equals(on_hand.minus(gross))
  require after.equals(balance.plus(ordered))

  claim after.equals(before.plus(delivered).plus(ordered).minus(gross))

  prove after.equals(on_hand.plus(ordered).minus(gross))
  same_balance(after, on_hand, before.plus(delivered), ordered, gross)
}

proof fn leaves_less_than_batch(
  balance: Fraction,
  ordered: Fraction,
  after: Fraction,
  size: Fraction,
) {
  require balance.bottom > 0, ordered.bottom > 0, after.bottom > 0, size.bottom > 0
  require ordered.is_rounded_up(Fraction { top: -balance.top, bottom: balance.bottom }, size)
  require after.equals(balance.plus(ordered))

  claim after.top >= 0 and after.is_below(size)
}
