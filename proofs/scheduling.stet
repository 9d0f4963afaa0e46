// The terms and lemmas that the proof of `schedule` needs.

part of bill

// Whether `started` has what each part's rows start on each day.
spec fn are_started<Part: Key + Copy + Owned>(
  started: Map<Part, ByDay>,
  all_rows: Map<Part, List<Row<Part>>>,
  request: Request<Part>,
) -> Bool {
  (every part: Part { started.has(part) == all_rows.has(part) }) and every part, starts in started {
    all_rows.get(part) is some(rows) and is_started_by(starts, rows, timing_of(request, part))
  }
}

// Like `is_passed_down_by_day`, in terms of what the parents start.
spec fn has_contributions<Part: Key + Copy + Owned>(
  rows: [Row<Part>],
  uses: Map<Part, Quantity>,
  started: Map<Part, ByDay>,
) -> Bool {
  opaque

  (every row in rows {
    every parent, needed in row.contributions {
      is_called_for(needed, parent, row.day, uses, started)
    }
  })
    and every parent, per_unit in uses {
      if per_unit.value().top > 0 and started.get(parent) is some(starts) {
        every day, _ in starts {
          any row in rows { row.day == day and row.contributions.has(parent) }
        }
      }
    }
}

proof fn passed_down_by_day<Part: Key + Copy + Owned>(
  rows: [Row<Part>],
  uses: Map<Part, Quantity>,
  started: Map<Part, ByDay>,
  all_rows: Map<Part, List<Row<Part>>>,
  request: Request<Part>,
) {
  require has_contributions(rows, uses, started), are_started(started, all_rows, request)
  require every parent, _ in uses { all_rows.has(parent) }
  require is_earliest_first(rows)

  claim is_passed_down_by_day(rows, uses, all_rows, request)

  prove every parent, per_unit in uses {
    is_fed_by(rows, parent, per_unit, all_rows[parent], timing_of(request, parent))
  } by {
    fed_by(rows, uses, started, parent, all_rows[parent], timing_of(request, parent))
  }
}

proof fn fed_by<Part: Key + Copy + Owned>(
  rows: [Row<Part>],
  uses: Map<Part, Quantity>,
  started: Map<Part, ByDay>,
  parent: Part,
  sources: [Row<Part>],
  timing: Timing,
) {
  require has_contributions(rows, uses, started), uses.has(parent), started.has(parent)
  require is_started_by(started[parent], sources, timing), is_earliest_first(rows)

  claim is_fed_by(rows, parent, uses[parent], sources, timing)

  factor = uses[parent].value()
  prove every row in rows {
    made = total(starting_on(row.day, sources, timing))
    value_or_zero(row.contributions.get(parent)).equals(made.times(factor))
  } by {
    terms = starting_on(row.day, sources, timing)
    prove is_total_of(started[parent].get(row.day), terms)
    if row.contributions.get(parent) is some(needed) {
      prove is_called_for(needed, parent, row.day, uses, started)
      quantity = started[parent][row.day]
      same_product(needed.value(), quantity.value(), total(terms), factor, factor)
    } else {
      prove factor.top == 0 or not started[parent].has(row.day)
    }
  }
}
