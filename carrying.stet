// Carries what's left of a part from each day to the next, and orders what a day lacks.
// sums.stet says how this fits in with the other code for long numbers.

import ./fraction { Fraction, same_balance }
import ./netting { BatchSize, is_least, same_spare }
import ./quantity { Quantity }
import ./rows { Row, after, is_carried_forward, is_met }
import ./running_total { RunningTotal, group_size, reduced_magnitudes }

// Takes the days in turn, starting with the stock, and fills in what each row orders and leaves
// over.
pub fn carry<Part: Key + Copy + Owned>(
  edit rows: List<Row<Part>>,
  stock: Quantity,
  batch: BatchSize?,
) {
  claim has_same_needs(rows, old rows) and is_carried_forward(rows, stock.value(), batch)

  var done = 0
  for at in 0..rows.size {
    invariant at <= done <= rows.size and has_same_needs(rows, old rows)
    invariant is_carried_forward(rows[..done], stock.value(), batch)

    // It may have been taken together with the days before it.
    if at < done { continue }
    carried = if at == 0 { stock } else { rows[at - 1].left_over }
    if batch is none and carried.is_zero() and rows[at].delivered.is_zero() {
      // Most parts have nothing to net off or to round.
      spec before = carried.value()
      edit row = rows[at]
      row.ordered = row.gross
      row.left_over = Quantity(0)
      prove is_met(row, before, row.left_over.value(), batch)
      done = at + 1
    } else {
      held = RunningTotal(carried)
      done = at + carry_together(edit rows[at..], held, batch)
    }
  }
}

// Takes the first day, and any after it whose demand is about as long as what's carried into them.
// What those leave over is only reduced at the end, when they can share a gcd. Returns how many
// days it took.
fn carry_together<Part: Key + Copy + Owned>(
  edit rows: [Row<Part>],
  take held: RunningTotal,
  batch: BatchSize?,
) -> Size {
  spec carried = (old held).value()

  claim min(1, rows.size) <= result <= rows.size and has_same_needs(rows, old rows)
  claim is_carried_forward(rows[..result], carried, batch)

  var left = List<RunningTotal>()
  for at in 0..min(rows.size, group_size) {
    invariant left.size == at and has_same_needs(rows, old rows)
    invariant held.value() == held_before(at, left, carried)
    invariant every i in 0..at {
      left[i].value().top >= 0
        and is_met(rows[i], held_before(i, left, carried), left[i].value(), batch)
    }

    if at > 0 and (not held.is_about_as_long_as(rows[at].gross) or held.has_canceled_out()) {
      break
    }

    meet(edit rows[at], edit held, batch)
    left.push(held)
  }

  spec ordered = rows
  set_left_overs(edit rows, reduced_magnitudes(left))
  prove every i in 0..left.size {
    before = if i == 0 { carried } else { rows[i - 1].left_over.value() }
    is_met(rows[i], before, rows[i].left_over.value(), batch)
  } by {
    before = if i == 0 { carried } else { rows[i - 1].left_over.value() }
    stays_met(ordered[i], rows[i], held_before(i, left, carried), before, left[i].value(), batch)
  }

  left.size
}

fn set_left_overs<Part: Key + Copy + Owned>(edit rows: [Row<Part>], take amounts: List<Quantity>) {
  claim rows.size == (old rows).size and every i, row in rows {
    before = (old rows)[i]
    identical(row, Row { ..before, left_over: (old amounts).get(i) else before.left_over })
  }

  for at, amount in take amounts {
    // The proof rules this out, and quantities.stet says why it's here.
    edit row = rows.get(at) else panic("each amount is left over from a row")
    row.left_over = amount
  }
}

// Takes what's held through one day, and fills in what has to be ordered for it.
fn meet<Part: Key + Copy + Owned>(edit row: Row<Part>, edit held: RunningTotal, batch: BatchSize?) {
  spec before = (old held).value()

  claim identical(row, Row { ..old row, ordered: row.ordered })
  claim is_met(row, before, held.value(), batch) and held.value().top >= 0

  held.add(row.delivered)
  spec on_hand = held.value()
  held.subtract(row.gross)
  spec balance = held.value()
  row.ordered = top_up(edit held, batch)
  proof balances(row, before, on_hand, balance, held.value())
}

// Orders the least that brings what's held up to zero or more, and returns that.
fn top_up(edit held: RunningTotal, batch: BatchSize?) -> Quantity {
  spec balance = (old held).value()

  claim held.value().equals(balance.plus(result.value())) and held.value().top >= 0
  claim is_least(result.value(), held.value(), batch)

  if held.sign() >= 0 { return Quantity(0) }
  size = batch else return replace(edit held, RunningTotal(Quantity(0))).reduced_magnitude()
  ordered = held.rounded_up_magnitude(size)
  held.add(ordered)
  proof leaves_less_than_batch(balance, ordered.value(), held.value(), size.value())
  ordered
}

// Whether the rows differ only in what they order and leave over.
pub spec fn has_same_needs<Part: Key + Copy + Owned>(
  rows: [Row<Part>],
  before: [Row<Part>],
) -> Bool {
  rows.size == before.size and every i, row in rows {
    identical(row, Row { ..before[i], ordered: row.ordered, left_over: row.left_over })
  }
}

// The rest is the proof that it doesn't matter when what's held is reduced.

spec fn held_before(at: Int, left: [RunningTotal], carried: Fraction) -> Fraction {
  if 0 < at <= left.size { left[at - 1].value() } else { carried }
}

proof fn stays_met<Part: Key + Copy + Owned>(
  unreduced: Row<Part>,
  row: Row<Part>,
  before: Fraction,
  like_before: Fraction,
  left: Fraction,
  batch: BatchSize?,
) {
  require identical(row, Row { ..unreduced, left_over: row.left_over })
  require before.bottom > 0, like_before.bottom > 0, left.bottom > 0
  require like_before.equals(before), row.left_over.value().equals(left)
  require is_met(unreduced, before, left, batch)

  claim is_met(row, like_before, row.left_over.value(), batch)

  delivered = row.delivered.value()
  same_spare(left, row.left_over.value(), batch)
  same_balance(
    left,
    before.plus(delivered),
    like_before.plus(delivered),
    row.ordered.value(),
    row.gross.value(),
  )
}

proof fn balances<Part: Key + Copy + Owned>(
  row: Row<Part>,
  before: Fraction,
  on_hand: Fraction,
  balance: Fraction,
  left: Fraction,
) {
  spec delivered = row.delivered.value()
  spec gross = row.gross.value()
  spec ordered = row.ordered.value()

  require on_hand.bottom > 0, balance.bottom > 0
  require on_hand.equals(before.plus(delivered)), balance.equals(on_hand.minus(gross))
  require left.equals(balance.plus(ordered))

  claim left.equals(after(row, before))

  prove left.equals(on_hand.plus(ordered).minus(gross))
  same_balance(left, on_hand, before.plus(delivered), ordered, gross)
}

proof fn leaves_less_than_batch(
  balance: Fraction,
  ordered: Fraction,
  after: Fraction,
  size: Fraction,
) {
  require balance.bottom > 0, ordered.bottom > 0, after.bottom > 0, size.bottom > 0
  require ordered.is_rounded_up(Fraction { top: -balance.top, bottom: balance.bottom }, size)
  require after.equals(balance.plus(ordered))

  claim after.top >= 0 and after.is_below(size)
}
