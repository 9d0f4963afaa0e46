// Takes one part through its days, from the earliest, and orders what each day lacks.

part proofs/row_totals

import ./carrying { carry }
import ./days { ByDay }
import ./exact_terms { is_sum, sum_of, value_or_zero }
import ./fraction {
  Fraction, Whole, are_valid, same_balance, same_order, same_sign, same_sum, same_value, total,
  total_has_term, whole,
}
import ./netting {
  BatchSize, Supply, does_no_harm, follows_rules, has_spare, is_least, supply_is_least,
}
import ./quantity { Quantity }
import ./sums { DaySum, DayTerms, sum_each }

// One part's demand on one day, where it comes from, and how it's met.
pub data Row<Part: Key + Copy + Owned> {
  day: Int,
  // What the request asked for on this day.
  requested: Quantity,
  // What each parent needs for its orders that start on this day. One that needs none is left out.
  contributions: Map<Part, Quantity>,
  // `requested` plus all of the contributions.
  gross: Quantity,
  // What was already on its way, and arrives on this day.
  delivered: Quantity,
  // What's ordered to be due on this day.
  ordered: Quantity,
  // What remains at the end of the day.
  left_over: Quantity,
}

// All that decides one part's rows.
pub data Flows<Part: Key + Copy + Owned> {
  requested: ByDay,
  contributions: Map<Int, Map<Part, Quantity>>,
  deliveries: ByDay,
  stock: Quantity,
  batch: BatchSize?,
}

// Returns a row for each day that has some demand or a delivery, earliest first.
pub fn Flows.rows(self) -> List<Row<Part>> {
  claim is_earliest_first(result)
  claim every row in result { has_totals(row, @requested, @deliveries) and is_busy(row) }
  claim every row in result { identical(row.contributions, @contributions_on(row.day)) }
  claim every day: Int {
    if @is_busy_on(day) { has_day(result, day) }
  }

  claim is_carried_forward(result, @stock.value(), @batch)
  claim is_just_in_time(result, @stock.value(), @batch)

  var rows = @unmet_rows()
  carry(edit rows, @stock, @batch)
  prove every row in rows { is_busy(row) } by { busy_day_has_busy_row(self, row) }
  proof carrying_is_just_in_time(rows, @stock.value(), @batch)
  rows
}

// Returns the rows with their demand and deliveries, but with nothing yet ordered or left over.
fn Flows.unmet_rows(self) -> List<Row<Part>> {
  claim is_earliest_first(result)
  claim every row in result {
    has_totals(row, @requested, @deliveries)
      and identical(row.contributions, @contributions_on(row.day))
  }

  claim every row in result { @is_busy_on(row.day) }
  claim every day: Int {
    if @is_busy_on(day) { has_day(result, day) }
  }

  days = @busy_days()
  if days.is_empty() { return [] }
  sums = sum_each(days.map(day => DayTerms { day, terms: @terms_on(day) }))
  sums.map(needed => @unmet_row(needed))
}

fn Flows.busy_days(self) -> List<Int> {
  claim every j in 0..result.size {
    every i in 0..j { result[i] < result[j] }
  }

  claim every day: Int { result.has(day) == @is_busy_on(day) }

  @days().filter(day => @has_any_on(day))
}

fn Flows.days(self) -> List<Int> {
  claim every j in 0..result.size {
    every i in 0..j { result[i] < result[j] }
  }

  claim every day: Int {
    if @requested.has(day) or @contributions.has(day) or @deliveries.has(day) { result.has(day) }
  }

  var days = @requested.keys() + @contributions.keys() + @deliveries.keys()
  days.sort()
  days.dedup()
  days
}

fn Flows.has_any_on(self, day: Int) -> Bool {
  claim result == @is_busy_on(day)

  (@contributions.get(day) is some(needs) and needs.any((_, needed) => not needed.is_zero()))
    or (@requested.get(day) is some(requested) and not requested.is_zero())
    or (@deliveries.get(day) is some(delivered) and not delivered.is_zero())
}

fn Flows.terms_on(self, day: Int) -> List<Quantity> {
  claim result == @contributions_on(day).values()

  if @contributions.get(day) is some(needs) { needs.values() } else { [] }
}

fn Flows.unmet_row(self, needed: DaySum) -> Row<Part> {
  spec terms = @contributions_on(needed.day).values()

  claim result.day == needed.day and identical(result.contributions, @contributions_on(needed.day))
  claim if is_sum(needed.sum.value(), terms) { has_totals(result, @requested, @deliveries) }

  day = needed.day
  requested = @requested.get(day) else Quantity(0)
  gross = requested.add(needed.sum)
  proof if is_sum(needed.sum.value(), terms) {
    same_sum(gross.value(), requested.value(), requested.value(), needed.sum.value(), sum_of(terms))
  }

  Row {
    day,
    requested,
    contributions: @contributions.get(day) else Map<Part, Quantity>(),
    gross,
    delivered: @deliveries.get(day) else Quantity(0),
    ordered: Quantity(0),
    left_over: Quantity(0),
  }
}

pub spec fn Flows.contributions_on(self, day: Int) -> Map<Part, Quantity> {
  @contributions.get(day) else Map<Part, Quantity>()
}

pub spec fn Flows.is_busy_on(self, day: Int) -> Bool {
  value_or_zero(@requested.get(day)).top > 0
    or value_or_zero(@deliveries.get(day)).top > 0
    or any _, needed in @contributions_on(day) { needed.value().top > 0 }
}

pub spec fn is_busy<Part: Key + Copy + Owned>(row: Row<Part>) -> Bool {
  row.gross.value().top > 0 or row.delivered.value().top > 0
}

pub spec fn has_day<Part: Key + Copy + Owned>(rows: [Row<Part>], day: Int) -> Bool {
  any row in rows { row.day == day }
}

pub spec fn is_earliest_first<Part: Key + Copy + Owned>(rows: [Row<Part>]) -> Bool {
  every j in 0..rows.size {
    every i in 0..j { rows[i].day < rows[j].day }
  }
}

// Whether the row has its day's request and deliveries, and its gross demand is that request plus
// the parents' contributions.
pub spec fn has_totals<Part: Key + Copy + Owned>(
  row: Row<Part>,
  requested: ByDay,
  deliveries: ByDay,
) -> Bool {
  opaque

  terms = row.contributions.values().map(term => term.value())
  row.requested.value().equals(value_or_zero(requested.get(row.day)))
    and row.delivered.value().equals(value_or_zero(deliveries.get(row.day)))
    and row.gross.value().equals(row.requested.value().plus(total(terms)))
}

// Whether each day starts with what the one before left over, or at first with the stock.
pub spec fn is_carried_forward<Part: Key + Copy + Owned>(
  rows: [Row<Part>],
  stock: Fraction,
  batch: BatchSize?,
) -> Bool {
  every i, row in rows {
    carried = if i == 0 { stock } else { rows[i - 1].left_over.value() }
    is_met(row, carried, row.left_over.value(), batch)
  }
}

// Whether the day's order is the least that covers its gross demand, and `left` is the rest.
pub spec fn is_met<Part: Key + Copy + Owned>(
  row: Row<Part>,
  carried: Fraction,
  left: Fraction,
  batch: BatchSize?,
) -> Bool {
  opaque

  left.equals(after(row, carried)) and is_least(row.ordered.value(), left, batch)
}

// What's held at the end of a row's day, which would be negative if there were a shortage.
pub spec fn after<Part: Key + Copy + Owned>(row: Row<Part>, before: Fraction) -> Fraction {
  before.plus(row.delivered.value()).plus(row.ordered.value()).minus(row.gross.value())
}

// What someone would hold after living through these days. It doesn't trust their `left_over`.
pub spec fn held_after<Part: Key + Copy + Owned>(rows: [Row<Part>], stock: Fraction) -> Fraction {
  claim if stock.bottom > 0 { result.bottom > 0 }

  last = rows.last() else return stock
  after(last, held_after(rows[..rows.size - 1], stock))
}

// What mustn't happen to the user, whatever the rules are: a shortage on any day, or a batch whose
// own day could have done without it.
pub spec fn is_just_in_time<Part: Key + Copy + Owned>(
  rows: [Row<Part>],
  stock: Fraction,
  batch: BatchSize?,
) -> Bool {
  every i, row in rows {
    held = held_after(rows[..i + 1], stock)
    held.top >= 0 and (row.ordered.value().top == 0 or not has_spare(held, batch))
  }
}

// The rest is the proof that no busy day is dropped, and that carrying forward is just in time.

proof fn busy_day_has_busy_row<Part: Key + Copy + Owned>(flows: Flows<Part>, row: Row<Part>) {
  require has_totals(row, flows.requested, flows.deliveries)
  require identical(row.contributions, flows.contributions_on(row.day))

  claim if flows.is_busy_on(row.day) { is_busy(row) }

  terms = row.contributions.values().map(term => term.value())
  total_has_term(terms)
  prove every parent, needed in row.contributions {
    needed.value().top == 0 or total(terms).top > 0
  } by {
    if row.contributions.position(parent) is some(at) { prove terms[at] == needed.value() }
  }

  same_sign(row.requested.value(), value_or_zero(flows.requested.get(row.day)))
  same_sign(row.delivered.value(), value_or_zero(flows.deliveries.get(row.day)))
  same_sign(row.gross.value(), row.requested.value().plus(total(terms)))
}

proof fn carrying_is_just_in_time<Part: Key + Copy + Owned>(
  rows: [Row<Part>],
  stock: Fraction,
  batch: BatchSize?,
) {
  require stock.bottom > 0, is_carried_forward(rows, stock, batch)

  claim is_just_in_time(rows, stock, batch)

  prove every i, row in rows {
    held = held_after(rows[..i + 1], stock)
    held.top >= 0 and (row.ordered.value().top == 0 or not has_spare(held, batch))
  } by {
    left_over_is_held(rows, stock, batch, i)
  }
}

proof fn left_over_is_held<Part: Key + Copy + Owned>(
  rows: [Row<Part>],
  stock: Fraction,
  batch: BatchSize?,
  at: Int,
) {
  require stock.bottom > 0, is_carried_forward(rows, stock, batch), 0 <= at < rows.size
  decreases at

  claim rows[at].left_over.value().equals(held_after(rows[..at + 1], stock))

  if at > 0 { left_over_is_held(rows, stock, batch, at - 1) }
  row = rows[at]
  carried = if at == 0 { stock } else { rows[at - 1].left_over.value() }
  before = held_after(rows[..at], stock)
  delivered = row.delivered.value()
  same_balance(
    row.left_over.value(),
    carried.plus(delivered),
    before.plus(delivered),
    row.ordered.value(),
    row.gross.value(),
  )
}
