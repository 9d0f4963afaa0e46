# quantities

This Stet package works out how much of everything you need for things that are made of other things, such as recipes, assemblies or nested bundles. You give it a *bill*, which says what goes into what, and a *request*, which says what you want and what you have. A *plan* then says how much of each part to get, and a *schedule* says when to order it.

The arithmetic is exact. However many places use a part, its stock is counted once, and its demand is added up before it's rounded to batches.

Add the package with `stet add PATH/TO/THIS/FOLDER shop/quantities`, with any scope in place of `shop`.

## Planning
```stet
import shop/quantities { Bill, Edge, Quantity, Request }

fn main() {
  bill = Bill<Text>.new([
    Edge { parent: "bike", child: "wheel", quantity: Quantity(2) },
    Edge { parent: "bike", child: "bolt", quantity: Quantity(5) },
    Edge { parent: "wheel", child: "bolt", quantity: Quantity(2) },
  ])

  var request = Request<Text>()
  request.add_demand("bike", Quantity(10))
  request.add_stock("wheel", Quantity(3))
  request.add_stock("bolt", Quantity(20))
  request.set_batch_size("bolt", Quantity(50))

  plan = bill.plan(request)
  for part, line in plan { Console.print("{part}: need {line.gross}, get {line.supply.planned}") }
  for parent, n in plan["bolt"].contributions { Console.print("{n} bolts are for {parent}") }
  for whole, n in bill.where_used("bolt") { Console.print("one {whole} has {n} bolts") }
}
```
```
bike: need 10, get 10
wheel: need 20, get 17
bolt: need 84, get 100
50 bolts are for bike
34 bolts are for wheel
one wheel has 2 bolts
one bike has 9 bolts
```

**The bill.** An edge says how much of the child goes into one unit of the parent, and edges for the same pair add up. A part can be a Text, an Int or any other key. `Bill.new(edges, loose_parts)` also takes parts that are in no edge. It fails with `Loop { parts }` if a part contains itself.

`bill.has(part)` says whether a part is in the bill, and `bill.parents[part]` gives the parts that it goes straight into. `bill.where_used(part)` gives everything that contains it at any depth, each before its own parents, with the total for one unit before any stock or rounding.

**The request.** `add_demand` and `add_stock` add to what you want or have of any part. `set_batch_size` has a part planned in multiples of that size, and fails with `EmptyBatch` for zero. A part with no batch size isn't rounded, so give 1 for anything that can't be divided.

**The plan.** `bill.plan(request)` returns a Map with a line for every part, in the bill's order, which puts parents first.

| In a line | What it is |
|-|-|
| `requested` | What you asked for directly |
| `contributions` | A Map of what each parent needs, without the parents that need none |
| `gross` | `requested` plus the contributions |
| `supply.from_stock` | The stock that gets used |
| `supply.net` | What stock doesn't cover |
| `supply.planned` | `net` rounded up to whole batches, which is what you get and what's passed down |
| `supply.left_over` | The unused stock, or the rest of the last batch |

`plan`, `schedule` and `where_used` fail with `UnknownPart` if you name a part that isn't in the bill. Indexing a Map by such a part panics, so use `get` for a name from outside. demo/main.stet has a longer example.

## Scheduling
A schedule takes the same bill and request, with dates. Days are whole numbers, and day 0 is today.

```stet
import shop/quantities { Bill, Edge, Quantity, Request }

fn main() {
  bill = Bill<Text>.new([
    Edge { parent: "bike", child: "wheel", quantity: Quantity(2) },
    Edge { parent: "bike", child: "bolt", quantity: Quantity(5) },
    Edge { parent: "wheel", child: "bolt", quantity: Quantity(2) },
  ])

  var request = Request<Text>()
  request.add_demand_on("bike", Quantity(10), day: 8)
  request.add_stock("wheel", Quantity(3))
  request.add_stock("bolt", Quantity(20))
  request.add_delivery("bolt", Quantity(14), day: 4)
  request.set_batch_size("bolt", Quantity(50))
  request.set_lead_time("bike", days: 2)
  request.set_lead_time("wheel", days: 3)
  request.set_lead_time("bolt", days: 4)

  schedule = bill.schedule(request)
  for order in schedule.orders {
    mark = if order.is_late { " (late)" } else { "" }
    Console.print("{order.part}: start {order.quantity} on day {order.start} for day {order.due}{mark}")
  }

  for row in schedule.rows["bolt"] {
    Console.print("bolts on day {row.day}: need {row.gross}, {row.left_over} left")
  }
}
```
```
bolt: start 50 on day -1 for day 3 (late)
wheel: start 17 on day 3 for day 6
bike: start 10 on day 6 for day 8
bolts on day 3: need 34, 36 left
bolts on day 4: need 0, 50 left
bolts on day 6: need 50, 0 left
```

`add_demand_on` adds demand that's due on a day, and plain `add_demand` means day 0. `add_delivery` adds what's already on its way. `set_lead_time` sets the days from starting an order to having it, in place of the default of 0 or any earlier setting.

A part's days are taken from the earliest. If what's there doesn't cover a day's demand, one order for the rest is due on that day, in whole batches, and what's left is carried forward. The order starts one lead time earlier, and that's when its own parts are needed. An order that starts before day 0 is marked late, and is neither put off nor dropped.

Stock can be used on any day, even before day 0. **A delivery can't be used before it arrives, even if that means another order.** Here the 14 bolts come one day too late for the wheels. A delivery isn't rounded, and passes no demand down.

`schedule.orders` is sorted by start day, then by the bill's order, and then by due day. No order is for zero. `schedule.rows` has a list for every part, in the bill's order, with a row for each day that has some demand or a delivery, earliest first. A row has its `day`, and that day's `requested`, `contributions` and `gross`, as in a plan. It also has what's `delivered` on that day, what's `ordered` to be due on it, and what's `left_over` at its end.

A plan counts all demand whatever its day, and leaves out lead times, deliveries and closed days.

### Closed days
Every day is open until `request.close_day(day)` closes it for all parts. Closing it again changes nothing, and `request.calendar.closed` lists the closed days, earliest first.

```stet
import shop/quantities { Bill, Edge, Quantity, Request }

fn main() {
  bill = Bill<Text>.new([Edge { parent: "loaf", child: "flour", quantity: Quantity(1, 3) }])

  var request = Request<Text>()
  request.add_demand_on("loaf", Quantity(60), day: 5)
  request.add_demand_on("loaf", Quantity(30), day: 6)
  request.close_day(5)
  request.close_day(6)

  for order in bill.schedule(request).orders {
    Console.print("{order.part}: start {order.quantity} on day {order.start} for day {order.due}")
  }
}
```
```
loaf: start 60 on day 4 for day 5
loaf: start 30 on day 4 for day 6
flour: start 30 on day 4 for day 4
```

An order that would start on a closed day starts on the nearest open day before it, even if its lead time is 0. Its parts are needed then, and its due day doesn't move. Orders that come to start together stay separate, as the loaves do here, but make one contribution to each child.

A lead time counts every day, open or closed. Demand and orders may be due on a closed day, and a delivery may arrive on one.

## Quantities
A `Quantity` is a fraction of any size that's zero or more, such as `Quantity(3)` or `Quantity(1, 3)`. It has no unit, so keep to one for each part. For numbers that don't fit in an Int, `Quantity.from_big(numerator, denominator)` takes two `Nat`s from the `big` library, and returns none if the denominator is zero. The fields `numerator` and `denominator` give a quantity back as `Nat`s, in lowest terms.

A quantity has `==`, `compare`, `add`, `checked_sub`, `mul`, `checked_div`, `is_zero`, `is_whole` and `to_int`. `round_up(step)` gives the smallest multiple of the step that's at least the quantity, and **panics if the step is zero.** `checked_round_up(step)` returns none instead, so use it for a step from outside.

`Quantity.read(text)` takes a whole number, a decimal or a fraction, such as `12`, `0.25` or `1/3`. The first two may have an exponent, as in `5e-05` or `2.5E+3`. It returns none for anything else, such as a leading sign. JSON may give a quantity as a string or as a number, by the same rules.

A quantity prints exactly, as a decimal if it has one and otherwise as a fraction, and never with an exponent. JSON is written with that same text. `to_fixed(2, :half_up)` rounds a quantity for display.

## Limits
- A day that you give must be from -10,000 to 10,000, or the call fails with `DayOutOfRange` or `ClosedDayOutOfRange`. A schedule's own days may go beyond that, and those are all open.
- A lead time must be from 0 to 10,000, or the call fails with `LeadTimeOutOfRange`. A call that fails leaves the request as it was.
- An exponent must be from -400 to 400.
- A bill holds up to 2^30 parts and 2^30 edges, and panics beyond that.
- **Limit the length of any text or JSON from strangers.** The package sets no limit on a quantity's digits, and a fraction of a million digits takes about 3 s to read.

## Speed
The work follows the number of edges and rows, and not the number of paths or of empty days. A bill of 100,000 parts and 950,000 edges takes about 0.5 s to make, 1.3 s to plan and 1.7 s to schedule. A schedule of two million rows takes about 3 s and 1.4 GB. These times are from one core of a shared server.

Exact numbers can get long, and then each edge takes time and memory in proportion to their length. Planning a chain of 20,000 levels of 1.03 takes 0.8 s and over 1 GB.

### Bills of yields
**Many different yields, over five or more levels of shared parts, make a bill slow.** A few levels of edges such as 10000/9371 give totals of thousands of digits, where plain decimals would take hundreds of levels. Where two long totals meet, that step's time can grow with the square of their length. They meet at a part with several parents, and in what a part carries from day to day, which includes orders that a closed day moves together.

| Bill | Call | Exact | Rounded to four decimals |
|-|-|-|-|
| 6,000 yields in 7 levels | `plan` | 0.15 s | |
| The same, with demand on 365 days | `schedule` | 20 s, in 3.2 GB | 2.1 s, in 0.6 GB |
| The same, with batches for the last level | `schedule` | 26 s, in 3 GB | 2.2 s, in 0.6 GB |
| 110,000 yields in 12 levels | `plan` | 7 s | 0.15 s |
| The same, for a part of the last level | `where_used` | 14 s | |

The package never rounds to save time, but you can round each edge up before you make the bill.

```stet
import shop/quantities { Bill, Edge, Quantity, Request }

fn main() {
  exact: List<Edge<Text>> = [
    Edge { parent: "pie", child: "filling", quantity: Quantity(10_000, 9_371) },
    Edge { parent: "filling", child: "apple", quantity: Quantity(10_000, 8_243) },
  ]

  step = Quantity(1, 10_000)
  rounded = exact.map(edge => Edge { ..edge, quantity: edge.quantity.round_up(step) })

  var request = Request<Text>()
  request.add_demand("pie", Quantity(1_000))
  for edges in [exact, rounded] {
    apples = Bill.new(edges).plan(request)["apple"].gross
    Console.print("{apples.to_fixed(3, :half_up)} apples, or exactly {apples}")
  }
}
```
```
1294.580 apples, or exactly 100000000000/77245153
1294.727 apples, or exactly 1294.72704
```

That costs a little extra demand. An edge of 1 or more grows by less than 0.01%, which builds up from level to level. On the first day of the 6,000 yields above, without batches, no part's gross demand rises by more than 0.031%. An edge far below 1 needs a smaller step. Where there's stock or a batch size, even a little more demand can call for another order or a whole batch.

## What's proved
**Nothing is lost or counted twice.** A bill has just the parts and quantities that you gave, and a request has just what you added to it. A part's gross demand is exactly what you asked for plus what its parents need, in a plan and on each day of a schedule. Stock and deliveries are each used once, and what's shown as left over is exactly what remains. `where_used` lists just the things that contain a part, with the amounts that expanding them into trees would give.

**You're never left short, and never told to get a batch that you could do without.** In a schedule that holds on every day, so no batch could have waited. That counts each order as arriving when it's due, even if it's marked late.

**The orders are right.** They're just those that the rows show, sorted as described above. Each starts on the last open day that leaves it its whole lead time. Without deliveries, a part's orders add up to exactly what the plan says to get.

**Only bad input is refused.** A loop, an unknown part, a batch size of zero, and a day or a lead time beyond the limits are always refused, and a bill or a request is refused for nothing else.

**Quantities are exact.** That covers their arithmetic, comparing and rounding up, and both which texts are read and what they're read as. Every quantity is in lowest terms, so `==` holds just for equal amounts.

### What the proofs assume
- They're for parts that are Ints. Other kinds of part run the same code, but are only tested.
- They say what a call returns or refuses, and don't rule out a panic.
- Lowest terms assume that the `big` library finds the greatest common factor, which is only tested. So do `==`, `is_whole`, and that `to_int` returns every whole amount that fits.
- Two things are checked on every call, which would panic if a library were wrong. A common factor has to divide its fraction evenly, and a loop that's shown has to be really in the edges.

## What's only tested
The tests compare plans, schedules, loops and `where_used` with slow models, on random bills. Only tests show that `Bill.new` and `checked_round_up` don't panic, and that no short text makes reading panic. The same goes for printing, `to_fixed` and JSON, and for the part and the number that `DayOutOfRange` and `LeadTimeOutOfRange` name.

It's proved that a bill lists parents first, but the rest of its order is only tested, as is the order of a part's parents and contributions. Speed is only tested too, as is what rounding yields costs. That includes that a short text, or a bad exponent of any length, can't make reading slow.

## The files
| To find | Open |
|-|-|
| What importers see | quantities.stet and failures.stet |
| Bills and requests | bill.stet, edges.stet, loops.stet, request.stet, days.stet, calendar.stet and tally.stet |
| Plans and `where_used` | planning.stet, netting.stet and where_used.stet |
| Schedules | scheduling.stet, and then rows.stet, carrying.stet and orders.stet |
| Quantities | quantity.stet and quantity_text.stet |
| What keeps long numbers quick | sums.stet, which introduces running_total.stet, common_denominator.stet and factors.stet |
| The terms that claims use, and the lemmas | fraction.stet, exact_terms.stet, lowest_terms.stet, notation.stet and proofs/ |
| The rules that must always hold, and some finer ones | NOTES.md |

Each file's tests are beside it, and tests/ has the slow models and other tests of the public names. The scripts in test/ time large loads, release a program that imports the package, and run the examples above. Their helpers are in test/support. To check everything, run `stet prove --thorough` and then `stet test --thorough --scripts`.
