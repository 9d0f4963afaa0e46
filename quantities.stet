// Multiplies and totals exact quantities through a graph of shared parts.

pub module

part failures

// An importer's release proves this again for its own kind of part, along with any claims that it
// takes. So generic code checks an index itself, even where a claim shows that it's safe. It
// would also prove any `proved require` in generic code, so a claim's `if` is quicker for them.
// The same goes for one on a `pub` function, so those are `internal`.
must only panic explicitly

import ./bill
import ./calendar
import ./days
import ./edges
import ./fraction
import ./netting
import ./orders
import ./quantity
import ./request
import ./rows

// An exact amount that's zero or more: a whole number, a decimal or a fraction, of any size.
pub type Quantity = quantity.Quantity

// The numerator and the denominator that a Quantity is made from.
pub type Count = quantity.Count
pub type Divisor = quantity.Divisor

// Which parts go into which. A Part is whatever you name parts by, such as a Text or an id.
pub type Bill<Part: Key + Copy + Owned> = bill.Bill<Part>

// One unit of the parent needs this quantity of the child.
pub type Edge<Part> = edges.Edge<Part>

// The demand, stock, deliveries, batch sizes, lead times and closed days to plan or schedule for.
pub type Request<Part: Key + Copy + Owned> = request.Request<Part>

// A Quantity that isn't zero.
pub type BatchSize = netting.BatchSize

// From -10,000 to 10,000, where 0 is today.
pub type Day = days.Day

// From 0 to 10,000 days.
pub type LeadTime = days.LeadTime

// The days that a request has closed.
pub type Calendar = calendar.Calendar

// What `bill.plan(request)` returns: a Map with a Line for every part, parents first.
pub type Plan<Part: Key + Copy + Owned> = bill.Plan<Part>

// One part's demand, where it comes from, and how it's met.
pub type Line<Part: Key + Copy + Owned> = bill.Line<Part>

// How one part's demand is met, from stock and in batches.
pub type Supply = netting.Supply

// What `bill.schedule(request)` returns: the Rows of every part, and all of the Orders.
pub type Schedule<Part: Key + Copy + Owned> = bill.Schedule<Part>

// One part's demand on one day, where it comes from, and how it's met.
pub type Row<Part: Key + Copy + Owned> = rows.Row<Part>

// How much of a part to make or buy, when to start, and when it's due.
pub type Order<Part> = orders.Order<Part>

// Only claims use this.
pub type Fraction = fraction.Fraction
