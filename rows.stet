// Takes one part through its days, from the earliest, and orders what each day lacks.

import ./days { ByDay }
import ./netting { BatchSize, supply_for }
import ./quantity { Quantity }
import ./tally { sum }

// One part's demand on one day, where it comes from, and how it's met.
pub data Row<Part: Key + Copy + Owned> {
  day: Int,
  // What the request asked for on this day.
  requested: Quantity,
  // What each parent needs for an order that starts on this day. One that needs none is left out.
  contributions: Map<Part, Quantity>,
  // `requested` plus all of the contributions.
  gross: Quantity,
  // What was already on its way, and arrives on this day.
  delivered: Quantity,
  // What's ordered to be due on this day.
  ordered: Quantity,
  // What remains at the end of the day.
  left_over: Quantity,
}

// All that decides one part's rows.
pub data Flows<Part: Key + Copy + Owned> {
  requested: ByDay,
  contributions: Map<Int, Map<Part, Quantity>>,
  deliveries: ByDay,
  stock: Quantity,
  batch: BatchSize?,
}

// Returns a row for each day that has some demand or a delivery, earliest first.
pub fn Flows.rows(self) -> List<Row<Part>> {
  var rows = List<Row<Part>>()
  for day in @days() {
    row = @row_on(day, if rows.last() is some(last) { last.left_over } else { @stock })
    if not row.gross.is_zero() or not row.delivered.is_zero() { rows.push(row) }
  }

  rows
}

fn Flows.days(self) -> List<Int> {
  var days = @requested.keys() + @contributions.keys() + @deliveries.keys()
  days.sort()
  days.dedup()
  days
}

fn Flows.row_on(self, day: Int, carried: Quantity) -> Row<Part> {
  requested = @requested.get(day) else Quantity(0)
  contributions = @contributions.get(day) else Map<Part, Quantity>()
  gross = requested.add(sum(contributions.values()))
  delivered = @deliveries.get(day) else Quantity(0)
  supply = supply_for(gross, carried.add(delivered), @batch)
  Row {
    day,
    requested,
    contributions,
    gross,
    delivered,
    ordered: supply.planned,
    left_over: supply.left_over,
  }
}
