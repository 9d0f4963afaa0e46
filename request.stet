// What a plan or a schedule starts from: the demand, the stock on hand, what's on its way, the
// batch sizes, the lead times and the closed days.

import ./calendar { Calendar }
import ./days { ByDay, Day, LeadTime, add_on, has_grown_on, total_for }
import ./exact_terms { value_or_zero }
import ./fraction { same_sum, same_value }
import ./netting { BatchSize }
import ./quantities { ClosedDayOutOfRange, DayOutOfRange, EmptyBatch, LeadTimeOutOfRange }
import ./quantity { Quantity }
import ./tally { has_grown }

pub type Request<Part: Key + Copy + Owned> {
  // Each part's demand on all days together.
  pub readonly demand: Map<Part, Quantity> = Map(),
  pub readonly stock: Map<Part, Quantity> = Map(),
  pub readonly batch_sizes: Map<Part, BatchSize> = Map(),
  // The same demand, by the day that it's due.
  pub readonly demand_by_day: Map<Part, ByDay> = Map(),
  pub readonly deliveries: Map<Part, ByDay> = Map(),
  pub readonly lead_times: Map<Part, LeadTime> = Map(),
  pub readonly calendar: Calendar = Calendar(),
}
  // A plan and a schedule start from the same demand. This is a claim on the methods, since each
  // importer would have to prove one on the fields again.
  claim every pub method {
    if (old self).is_consistent() { @is_consistent() }
  }

pub fn Request.new() -> Request<Part> {
  claim result.demand.is_empty() and result.stock.is_empty() and result.batch_sizes.is_empty()
  claim result.demand_by_day.is_empty() and result.deliveries.is_empty()
  claim result.lead_times.is_empty() and result.calendar.closed.is_empty()
  claim result.is_consistent()

  Request {}
}

// Asks for this much of a part, on top of what's been asked for already. It may be any part, and
// not only a finished product. It's due on day 0.
pub fn Request.add_demand(edit self, part: Part, quantity: Quantity) {
  claim has_grown(old @demand, @demand, part, quantity)
  claim has_grown_on(old @demand_by_day, @demand_by_day, part, 0, quantity)
  claim identical(self, Request { ..old self, demand: @demand, demand_by_day: @demand_by_day })

  @record_demand(part, quantity, 0)
}

// Like `add_demand`, for demand that's due on this day. It's a call of its own so that `add_demand`
// can't fail.
pub fn Request.add_demand_on(edit self, part: Part, quantity: Quantity, day: Int)
    fails DayOutOfRange<Part> {
  claim succeeds == (-10_000 <= day <= 10_000)
  claim if succeeds {
    has_grown(old @demand, @demand, part, quantity)
      and has_grown_on(old @demand_by_day, @demand_by_day, part, day, quantity)
  } else {
    identical(self, old self)
  }

  claim identical(self, Request { ..old self, demand: @demand, demand_by_day: @demand_by_day })

  due = Day.of(day) else fail DayOutOfRange<Part> { part, day }
  @record_demand(part, quantity, due)
}

fn Request.record_demand(edit self, part: Part, quantity: Quantity, day: Day) {
  claim if (old self).is_consistent() { @is_consistent() }

  spec before = self
  tally.add(edit @demand, part, quantity)
  add_on(edit @demand_by_day, part, day, quantity)
  proof if before.is_consistent() {
    grown = @demand[part].value()
    earlier = total_for(before.demand_by_day, part)
    same_sum(
      grown,
      value_or_zero(before.demand.get(part)),
      earlier,
      quantity.value(),
      quantity.value(),
    )
    same_value(grown, earlier.plus(quantity.value()), total_for(@demand_by_day, part))
  }
}

// Says that this much of a part is already on its way, and arrives on this day, on top of any other
// deliveries. It can't be used before then.
pub fn Request.add_delivery(edit self, part: Part, quantity: Quantity, day: Int)
    fails DayOutOfRange<Part> {
  claim succeeds == (-10_000 <= day <= 10_000)
  claim if succeeds {
    has_grown_on(old @deliveries, @deliveries, part, day, quantity)
  } else {
    identical(self, old self)
  }

  claim identical(self, Request { ..old self, deliveries: @deliveries })

  arrives = Day.of(day) else fail DayOutOfRange<Part> { part, day }
  add_on(edit @deliveries, part, arrives, quantity)
}

// Says that this much of a part is on hand, on top of any stock that's been added already.
pub fn Request.add_stock(edit self, part: Part, quantity: Quantity) {
  claim has_grown(old @stock, @stock, part, quantity)
  claim identical(self, Request { ..old self, stock: @stock })

  tally.add(edit @stock, part, quantity)
}

// Says that a part can only be made or bought in multiples of `size`, in place of any earlier size.
// A part with no batch size isn't rounded at all, so give 1 for a part that can't be divided.
pub fn Request.set_batch_size(edit self, part: Part, size: Quantity) fails EmptyBatch<Part> {
  claim fails == size.is_zero()
  claim if succeeds { @batch_sizes.get(part) == size } else { identical(self, old self) }
  claim every other: Part {
    other == part or @batch_sizes.get(other) == (old @batch_sizes).get(other)
  }

  claim identical(self, Request { ..old self, batch_sizes: @batch_sizes })

  if size.is_zero() { fail EmptyBatch<Part> { part } }
  @batch_sizes[part] = size
}

// Says how many days it takes from starting an order for a part to having it, in place of any
// earlier lead time. It's 0 for a part that isn't given one.
pub fn Request.set_lead_time(edit self, part: Part, days: Int) fails LeadTimeOutOfRange<Part> {
  claim succeeds == (0 <= days <= 10_000)
  claim if succeeds { @lead_times.get(part) == days } else { identical(self, old self) }
  claim every other: Part {
    other == part or @lead_times.get(other) == (old @lead_times).get(other)
  }

  claim identical(self, Request { ..old self, lead_times: @lead_times })

  @lead_times[part] = LeadTime.of(days) else fail LeadTimeOutOfRange<Part> { part, days }
}

// Says that no order for any part can start on this day. Closing it again changes nothing.
pub fn Request.close_day(edit self, day: Int) fails ClosedDayOutOfRange {
  claim succeeds == (-10_000 <= day <= 10_000)
  claim if fails ClosedDayOutOfRange { day: named } { named == day and identical(self, old self) }
  claim if succeeds {
    every other: Int {
      @calendar.is_closed(other) == (other == day or (old @calendar).is_closed(other))
    }
  }

  claim identical(self, Request { ..old self, calendar: @calendar })

  closed = Day.of(day) else fail ClosedDayOutOfRange { day }
  @calendar.close(closed)
}

pub spec fn Request.is_consistent(self) -> Bool { is_same_demand(@demand, @demand_by_day) }

spec fn is_same_demand<Part: Key>(demand: Map<Part, Quantity>, by_day: Map<Part, ByDay>) -> Bool {
  opaque

  every part: Part {
    demand.has(part) == by_day.has(part)
      and value_or_zero(demand.get(part)).equals(total_for(by_day, part))
  }
}
