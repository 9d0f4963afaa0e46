// Carries what's left of a part from each day to the next, and orders what a day lacks.

import ./fraction { Fraction }
import ./netting { BatchSize, is_least }
import ./quantity { Quantity }
import ./running_total { RunningTotal, group_size, reduce_together }

// What a part needs on one day, and what arrives then.
pub data Need { gross: Quantity, delivered: Quantity }

// What's ordered to be due on that day, and what remains at its end.
pub data Outcome { ordered: Quantity, left_over: Quantity }

// Takes the days in turn, starting with the stock.
pub fn carry(needs: [Need], stock: Quantity, batch: BatchSize?) -> List<Outcome> {
  var outcomes = List<Outcome>()
  while outcomes.size < needs.size {
    rest = needs[outcomes.size..]
    carried = if outcomes.last() is some(last) { last.left_over } else { stock }
    if batch is none and carried.is_zero() and rest[0].delivered.is_zero() {
      // Most parts have nothing to net off or to round.
      outcomes.push(Outcome { ordered: rest[0].gross, left_over: Quantity(0) })
    } else {
      outcomes.append(carry_together(rest, carried, batch))
    }
  }

  outcomes
}

// Takes the first day, and any after it whose long fractions are like what's carried into them.
// What those leave over is only reduced at the end, when they can share a gcd.
fn carry_together(needs: [Need], carried: Quantity, batch: BatchSize?) -> List<Outcome> {
  var held = RunningTotal(carried), orders = List<Quantity>(), left = List<RunningTotal>()
  for at, need in needs.first_items(group_size) {
    if at > 0 and (not held.is_like(need.gross) or held.has_canceled_out()) { break }
    orders.push(meet(need, edit held, batch))
    left.push(held)
  }

  left_over = reduce_together(left)
  List.filled_by(orders.size, at => Outcome { ordered: orders[at], left_over: left_over[at] })
}

// Takes what's held through one day, and returns what has to be ordered for it.
fn meet(need: Need, edit held: RunningTotal, batch: BatchSize?) -> Quantity {
  held.add(need.delivered)
  held.subtract(need.gross)
  if held.sign() >= 0 { return Quantity(0) }

  if batch is some(size) {
    ordered = held.round_up(size)
    held.add(ordered)
    ordered
  } else {
    replace(edit held, RunningTotal(Quantity(0))).reduced()
  }
}
