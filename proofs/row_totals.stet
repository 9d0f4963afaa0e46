// What one part's rows come to over all days, if it has no deliveries.

part of rows

pub spec fn ordered_in<Part: Key + Copy + Owned>(rows: [Row<Part>]) -> [Fraction] {
  rows.map(row => row.ordered.value())
}

pub spec fn gross_in<Part: Key + Copy + Owned>(rows: [Row<Part>]) -> [Fraction] {
  rows.map(row => row.gross.value())
}

// Ordering day by day comes to the same as netting and rounding the whole demand at once.
pub proof fn orders_as_one<Part: Key + Copy + Owned>(
  rows: [Row<Part>],
  stock: Fraction,
  batch: BatchSize?,
  gross: Fraction,
  supply: Supply,
) {
  require stock.top >= 0, stock.bottom > 0, gross.bottom > 0, is_carried_forward(rows, stock, batch)
  require every row in rows { row.delivered.value().top == 0 }
  require total(gross_in(rows)).equals(gross)
  require follows_rules(supply, gross, stock, batch), does_no_harm(supply, gross, stock, batch)

  claim total(ordered_in(rows)).equals(supply.planned.value())

  ordered = total(ordered_in(rows))
  left = left_after(rows, stock, rows.size)
  total_is_least(rows, stock, batch, rows.size)
  total_has_term(ordered_in(rows))
  supply_is_least(supply, gross, stock, batch)
  same_change(
    left,
    supply.left_over.value(),
    ordered,
    supply.planned.value(),
    stock,
    total(gross_in(rows)),
    gross,
  )
  least_is_unique(ordered, left, supply.planned.value(), supply.left_over.value(), batch)
}

spec fn left_after<Part: Key + Copy + Owned>(
  rows: [Row<Part>],
  stock: Fraction,
  count: Int,
) -> Fraction {
  if 0 < count <= rows.size { rows[count - 1].left_over.value() } else { stock }
}

// The orders so far are together the least that covers the demand so far.
proof fn total_is_least<Part: Key + Copy + Owned>(
  rows: [Row<Part>],
  stock: Fraction,
  batch: BatchSize?,
  count: Int,
) {
  require stock.bottom > 0, is_carried_forward(rows, stock, batch), 0 <= count <= rows.size
  require every row in rows { row.delivered.value().top == 0 }
  decreases count

  claim left_after(rows, stock, count)
    .equals(stock.plus(total(ordered_in(rows[..count]))).minus(total(gross_in(rows[..count]))))
  claim is_least(total(ordered_in(rows[..count])), left_after(rows, stock, count), batch)

  if count > 0 {
    total_is_least(rows, stock, batch, count - 1)
    row = rows[count - 1]
    carried = left_after(rows, stock, count - 1)
    earlier = total(ordered_in(rows[..count - 1]))
    used = total(gross_in(rows[..count - 1]))
    prove gross_in(rows[..count]) == gross_in(rows[..count - 1]) + [row.gross.value()]
    prove total(ordered_in(rows[..count])) == earlier.plus(row.ordered.value())
    prove total(gross_in(rows[..count])) == used.plus(row.gross.value())
    prove is_met(row, carried, row.left_over.value(), batch)
    left = row.left_over.value()
    same_balance(
      left,
      carried.plus(row.delivered.value()),
      carried,
      row.ordered.value(),
      row.gross.value(),
    )
    same_balance(
      left,
      carried,
      stock.plus(earlier).minus(used),
      row.ordered.value(),
      row.gross.value(),
    )
    stays_least(earlier, carried, row.ordered.value(), row.gross.value(), left, batch)
  }
}

proof fn is_multiple(amount: Fraction, count: Whole, step: Fraction) {
  require amount.equals(whole(count.number).times(step))

  claim amount.is_multiple_of(step)
}

// A day with no order leaves no more than there was, and a day with one leaves less than a batch.
proof fn stays_least(
  earlier: Fraction,
  carried: Fraction,
  ordered: Fraction,
  gross: Fraction,
  left: Fraction,
  batch: BatchSize?,
) {
  require are_valid([earlier, carried, ordered, gross, left]), gross.top >= 0
  require left.equals(carried.plus(ordered).minus(gross))
  require is_least(earlier, carried, batch), is_least(ordered, left, batch)

  claim is_least(earlier.plus(ordered), left, batch)

  if ordered.top == 0 { prove not carried.is_below(left) }
  if batch is some(size) {
    step = size.value()
    prove every a: Whole {
      every b: Whole {
        if earlier.equals(whole(a.number).times(step))
            and ordered.equals(whole(b.number).times(step)) {
          earlier.plus(ordered).is_multiple_of(step)
        }
      }
    } by {
      is_multiple(earlier.plus(ordered), Whole { number: a.number + b.number }, step)
    }
  }
}

// With the same stock and demand, what's left over differs by just what's ordered.
proof fn same_change(
  a_left: Fraction,
  b_left: Fraction,
  a: Fraction,
  b: Fraction,
  stock: Fraction,
  gross: Fraction,
  like_gross: Fraction,
) {
  require are_valid([a_left, b_left, a, b, stock, gross, like_gross]), gross.equals(like_gross)
  require a_left.equals(stock.plus(a).minus(gross)), b_left.equals(stock.plus(b).minus(like_gross))

  claim a_left.minus(b_left).equals(a.minus(b))

  same_value(a_left.minus(a), stock.minus(gross), b_left.minus(b))
}

proof fn least_is_unique(
  a: Fraction,
  a_left: Fraction,
  b: Fraction,
  b_left: Fraction,
  batch: BatchSize?,
) {
  require are_valid([a, a_left, b, b_left]),
    a.top >= 0,
    b.top >= 0,
    a_left.top >= 0,
    b_left.top >= 0
  require a_left.minus(b_left).equals(a.minus(b))
  require is_least(a, a_left, batch), is_least(b, b_left, batch)

  claim a.equals(b)

  least_is_no_more(a, a_left, b, b_left, batch)
  least_is_no_more(b, b_left, a, a_left, batch)
}

// If it were more, it would be so by a whole batch, and that batch would be left over.
proof fn least_is_no_more(
  a: Fraction,
  a_left: Fraction,
  b: Fraction,
  b_left: Fraction,
  batch: BatchSize?,
) {
  require are_valid([a, a_left, b, b_left]), b.top >= 0, b_left.top >= 0
  require a_left.minus(b_left).equals(a.minus(b))
  require is_least(a, a_left, batch), is_least(b, b_left, batch)

  claim not b.is_below(a)

  if b.is_below(a) {
    prove not a_left.is_below(a.minus(b))
    if batch is some(size) { multiples_are_apart(a, b, size.value()) }
  }
}

proof fn multiples_are_apart(a: Fraction, b: Fraction, step: Fraction) {
  require are_valid([a, b, step]), step.top > 0, a.is_multiple_of(step), b.is_multiple_of(step)

  claim if b.is_below(a) { not a.minus(b).is_below(step) }

  prove every m: Whole {
    every n: Whole {
      if a.equals(whole(m.number).times(step)) and b.equals(whole(n.number).times(step)) {
        not b.is_below(a) or not a.minus(b).is_below(step)
      }
    }
  } by {
    same_order(a.minus(b), whole(m.number - n.number).times(step), step)
  }
}
