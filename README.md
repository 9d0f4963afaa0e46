# quantities

A Stet package that multiplies and totals exact quantities through a graph of shared parts, such as recipes, assemblies or nested bundles. It nets off stock and rounds up to batch sizes before it passes demand down, and it never expands the graph into a tree. A plan says how much to get, and a schedule says when to order it.

## Using it
Add it to your program with `stet add PATH/TO/THIS/FOLDER shop/quantities`, with any scope in place of `shop`.

```stet
import shop/quantities { Bill, Edge, Quantity, Request }

fn main() {
  bill = Bill<Text>.new([
    Edge { parent: "bike", child: "wheel", quantity: Quantity(2) },
    Edge { parent: "bike", child: "bolt", quantity: Quantity(5) },
    Edge { parent: "wheel", child: "bolt", quantity: Quantity(2) },
  ])

  var request = Request<Text>()
  request.add_demand("bike", Quantity(10))
  request.add_stock("wheel", Quantity(3))
  request.add_stock("bolt", Quantity(20))
  request.set_batch_size("bolt", Quantity(50))

  plan = bill.plan(request)
  for part, line in plan { Console.print("{part}: need {line.gross}, get {line.supply.planned}") }
  for parent, n in plan["bolt"].contributions { Console.print("{n} bolts are for {parent}") }
  for whole, n in bill.where_used("bolt") { Console.print("one {whole} has {n} bolts") }
}
```
```
bike: need 10, get 10
wheel: need 20, get 17
bolt: need 84, get 100
50 bolts are for bike
34 bolts are for wheel
one wheel has 2 bolts
one bike has 9 bolts
```
demo/main.stet plans a bakery's morning, with fractions and a refused loop.

| Call | What it does |
|-|-|
| `Bill.new(edges, loose_parts = [])` | Makes a bill, which can be planned many times. A part is a Text, an Int or any other key. `loose_parts` adds parts that are in no edge. It fails with `Loop { parts }` if a part contains itself. |
| `bill.has(part)` | Says whether a part is in the bill. |
| `bill.parents[part]` | A Map of the parts that it goes straight into, with the quantity for one unit of each. |
| `bill.where_used(part)` | The same at any depth, totaled over all routes, before stock or rounding. It fails with `UnknownPart`. |
| `request.add_demand(part, quantity)`, `add_stock` | Adds to the demand for any part, or to its stock. |
| `request.set_batch_size(part, size)` | Has a part planned in multiples of this size. Without one it isn't rounded, so give 1 for what can't be divided. A size of zero fails with `EmptyBatch`. |
| `bill.plan(request)` | Returns a Map with a line for every part, parents first. It counts all demand whatever its day, and leaves out lead times, deliveries and closed days. It fails with `UnknownPart` if the request names a part that isn't in the bill, anywhere. |

Indexing a plan or `parents` by an unknown part panics, as with any Map, so use `get` for a name from outside.

| In a line | What it is |
|-|-|
| `requested` | What the request asked for directly |
| `contributions` | A Map of what each parent needs, without the parents that need none |
| `gross` | `requested` plus the contributions |
| `supply.from_stock` | The stock that gets used |
| `supply.net` | What stock doesn't cover |
| `supply.planned` | `net` rounded up to whole batches: what to make or buy, and what's passed down |
| `supply.left_over` | The unused stock, or the rest of the last batch |

A `Quantity` is a fraction of any size that's zero or more, such as `Quantity(3)` or `Quantity(1, 3)`. `Quantity.read(text)` takes `12`, `0.25` or `1/3`, and returns none for anything else. It prints exactly, as a decimal if it has one and otherwise as a fraction, and `to_fixed(2, :half_up)` rounds it for display. It also has `==`, `compare`, `add`, `checked_sub`, `mul`, `checked_div`, `round_up`, `checked_round_up`, `is_zero`, `is_whole` and `to_int`. Units are up to you: keep to one for each part.

Both ways of rounding up give the smallest multiple of a step that's at least the quantity. **`round_up(step)` needs a step above zero, and panics otherwise.** `checked_round_up(step)` returns none for a step of zero, so use it for one that you read from outside.

A whole number or a decimal may have an exponent from -400 to 400, as in `5e-05`, `5.00E-05` or `2.5e+3`, and is then exactly that number times that power of ten. Any other exponent is refused, and so is one in a fraction. JSON may give a quantity as a string or as a number, with the same rules. What's printed or written to JSON never has an exponent.

## Scheduling
The same bill and request can say what to order, and when. Days are whole numbers, and day 0 is today. Every day is open unless you [close it](#closed-days).

```stet
import shop/quantities { Bill, Edge, Quantity, Request }

fn main() {
  bill = Bill<Text>.new([
    Edge { parent: "bike", child: "wheel", quantity: Quantity(2) },
    Edge { parent: "bike", child: "bolt", quantity: Quantity(5) },
    Edge { parent: "wheel", child: "bolt", quantity: Quantity(2) },
  ])

  var request = Request<Text>()
  request.add_demand_on("bike", Quantity(10), day: 8)
  request.add_stock("wheel", Quantity(3))
  request.add_stock("bolt", Quantity(20))
  request.add_delivery("bolt", Quantity(14), day: 4)
  request.set_batch_size("bolt", Quantity(50))
  request.set_lead_time("bike", days: 2)
  request.set_lead_time("wheel", days: 3)
  request.set_lead_time("bolt", days: 4)

  schedule = bill.schedule(request)
  for order in schedule.orders {
    mark = if order.is_late { " (late)" } else { "" }
    Console.print("{order.part}: start {order.quantity} on day {order.start} for day {order.due}{mark}")
  }

  for row in schedule.rows["bolt"] {
    Console.print("bolts on day {row.day}: need {row.gross}, {row.left_over} left")
  }
}
```
```
bolt: start 50 on day -1 for day 3 (late)
wheel: start 17 on day 3 for day 6
bike: start 10 on day 6 for day 8
bolts on day 3: need 34, 36 left
bolts on day 4: need 0, 50 left
bolts on day 6: need 50, 0 left
```
Stock can be used on any day, even before day 0. **A delivery can be used from the day that it arrives, and never earlier, even if that means another order.** Here the 14 bolts come one day too late for the wheels. A delivery isn't rounded, and passes no demand down, since its parts have been used already.

A part's days are taken from the earliest. If what's there doesn't cover a day's gross demand, one order for the rest is due on that day, rounded up to whole batches, and what's left is carried forward. The order starts one lead time earlier, or earlier still if that day is closed, and that's when its parts are needed. One that starts before day 0 is marked late, and is neither put off nor dropped.

| Call | What it does |
|-|-|
| `request.add_demand_on(part, quantity, day)` | Adds to the demand that's due on a day. What `add_demand` adds is due on day 0. |
| `request.add_delivery(part, quantity, day)` | Adds to what's already on its way, and arrives on that day. |
| `request.set_lead_time(part, days)` | Sets the days from starting an order to having it, which is 0 unless given. |
| `request.close_day(day)` | Has no order start on that day, for any part. |
| `bill.schedule(request)` | Returns the `rows` and the `orders`. It fails with `UnknownPart` just when `plan` does. |

A day that isn't from -10,000 to 10,000 fails with `DayOutOfRange`, or in `close_day` with `ClosedDayOutOfRange { day }`. A lead time that isn't from 0 to 10,000 fails with `LeadTimeOutOfRange`. All of those leave the request as it was. The days that a schedule works out may go beyond those limits.

`schedule.orders` is sorted by start day, then by the bill's order, and then by due day. An order has its `part`, `quantity`, `start`, `due` and `is_late`, and is never for zero. `schedule.rows` is a Map with a list for every part, in the bill's order. The list has a row for each day on which the gross demand or the deliveries are above zero, earliest first, so it may be empty.

| In a row | What it is |
|-|-|
| `day` | The day that it's for |
| `requested` | What the request asked for on that day |
| `contributions` | A Map of what each parent needs for all of its orders that start on that day, listed as in a plan |
| `gross` | `requested` plus the contributions |
| `delivered` | The deliveries that arrive on that day |
| `ordered` | What's ordered to be due on that day |
| `left_over` | What's left at the end of the day |

### Closed days
`request.close_day(day)` closes a day for all parts. Close days in any order, and closing one twice is the same as closing it once. Every other day is open, including those beyond -10,000 and 10,000. `request.calendar.closed` lists the closed days, earliest first.

```stet
import shop/quantities { Bill, Edge, Quantity, Request }

fn main() {
  bill = Bill<Text>.new([Edge { parent: "loaf", child: "flour", quantity: Quantity(1, 3) }])

  var request = Request<Text>()
  request.add_demand_on("loaf", Quantity(60), day: 5)
  request.add_demand_on("loaf", Quantity(30), day: 6)
  request.close_day(5)
  request.close_day(6)

  for order in bill.schedule(request).orders {
    Console.print("{order.part}: start {order.quantity} on day {order.start} for day {order.due}")
  }
}
```
```
loaf: start 60 on day 4 for day 5
loaf: start 30 on day 4 for day 6
flour: start 30 on day 4 for day 4
```
An order that would start on a closed day starts on the nearest open day before it, even if its lead time is 0. Its due day doesn't move. Its parts are needed on the day that it really starts, and it's late if that's before day 0. Several of a part's orders may then start together, as the loaves do here. They stay separate, and what they need of a child adds up.

A lead time still counts every day, open or closed. Demand and orders may be due on a closed day, and a delivery may arrive on one. A plan takes no notice of closed days.

## Size and speed
A plan does one multiplication and one addition for each edge. With 100,000 parts, 950,000 edges and fractional quantities (test/large.stet), making the bill took 0.5 s and planning it 1.3 s, in 530 MB. Exact numbers can get long, and then each edge takes time and memory in proportion to their length. A part whose 50,000 parents all have different denominators takes 0.7 s. A chain of 3,000 levels of 1.03 reaches 6,000 digits and takes 0.03 s, and one of 20,000 levels takes 0.8 s and over 1 GB. It's slower [where long totals meet](#where-long-totals-meet). An exponent adds at most 400 digits, but `Quantity.read` sets no limit on the digits that are written, and nor does reading JSON, so limit the length of any text from strangers: a fraction of a million digits takes about 3 s. A bill holds up to 2^30 parts and 2^30 edges, and panics beyond that.

A schedule does one multiplication for each contribution that it lists, and sorts each part's days and then the orders. Empty days cost nothing. Scheduling that large bill, with one row for each part, took 1.7 s. A chain of 100 parts with demand on all 20,001 days has two million rows and as many orders, and took 3 s and 1.4 GB. An order's open day is found by binary search, however long the closure. Closing all 20,001 days, latest first, took 0.04 s.

### Where long totals meet
**A bill can be slow even though every quantity in it is short.** A part's total has in its denominator those of all the edges above it, so a few levels of yields such as 10000/9371 make totals of thousands of digits. Plain decimals take hundreds or thousands of levels to get that long. Where two long totals meet, that step's time can grow with the square of their length. They meet:
- at a part that has several parents with long totals: once in a plan, and in each of its rows in a schedule. `where_used` meets the same going up.
- in what such a part carries from day to day: stock, a delivery or the rest of a batch, or orders that a closed day moves together.

So **expect it with many different yields, over five or more levels of shared parts,** and above all in a schedule of many days. Nothing is rounded or refused to save time.

| Bill | Call | Exact | Edges rounded up to four decimals |
|-|-|-|-|
| 6,000 yields: 7 levels of 200 parts, with 5 children each | `plan` | 0.15 s | |
| The same, with demand on each of 365 days (511,000 orders) | `schedule` | 20 s, in 3.2 GB | 2.1 s, in 0.6 GB |
| The same, with batches for the last level | `schedule` | 26 s, in 3 GB | 2.2 s, in 0.6 GB |
| 110,000 yields: 12 levels of 1,000 parts, with 10 children each | `plan` | 7 s | 0.15 s |
| The same, for a part of the last level | `where_used` | 14 s | |
| 8,000 levels of two parts, each using both of the next at decimals such as 1.03 | `plan` | 1.1 s | |
| 3,000 levels of 1.03 and then 1,000 children, with demand on each of 50 days | `schedule` | 2.1 s, in 2.8 GB | |
| The same, with ample stock of the children | `schedule` | 3.2 s | |
| The same, with batches for them instead | `schedule` | 3.6 s | |

Those times are from one core of a shared server. Days that are alike share much of their work, so a row can take longer if different parts are asked for on each day.

To avoid the limit for yields, round each edge up before you make the bill:

```stet
import shop/quantities { Bill, Edge, Quantity, Request }

fn main() {
  exact: List<Edge<Text>> = [
    Edge { parent: "pie", child: "filling", quantity: Quantity(10_000, 9_371) },
    Edge { parent: "filling", child: "apple", quantity: Quantity(10_000, 8_243) },
  ]

  step = Quantity(1, 10_000)
  rounded = exact.map(edge => Edge { ..edge, quantity: edge.quantity.round_up(step) })

  var request = Request<Text>()
  request.add_demand("pie", Quantity(1_000))
  for edges in [exact, rounded] {
    apples = Bill.new(edges).plan(request)["apple"].gross
    Console.print("{apples.to_fixed(3, :half_up)} apples, or exactly {apples}")
  }
}
```
```
1294.580 apples, or exactly 100000000000/77245153
1294.727 apples, or exactly 1294.72704
```
That costs a little extra demand. An edge of 1 or more grows by less than 0.01%, and that builds up from level to level. On the first day of the 6,000 yields above, without batches, four decimals raise no part's gross demand by more than 0.031%. An edge far below 1 needs a smaller step, and where there's stock or a batch size, even a little more demand can call for another order or a whole batch.

## What's proved
These rules are proved for parts that are Ints. Other kinds of part, such as Texts, run the same code, but are only tested. The proofs say what a call returns or refuses, and don't rule out a panic.

**Bills and loops**
- A bill has just the parts that you named, in an edge or as loose parts, and lists each after its parents. What a parent needs of a child is exactly the total of the edges that you gave for that pair.
- Edges that have a loop are always refused.
- A refusal shows a loop that's really in the edges, with no part in it twice, so edges with no loop are never refused. This is checked on every refusal: if the graph library ever reported a false loop, the call would panic.

**Plans**
- A plan has one line for each part, in the bill's order. It's refused just when the request names an unknown part, and the refusal names such a part.
- A part's gross demand is exactly its direct request plus its contributions. Each contribution is what's finally planned for that parent times the quantity for one unit, and no parent that needs any is missing.
- Stock is taken off the whole gross demand, once. If the part has a batch size, the rest is rounded up to whole batches, once.
- Stock plus what's planned always covers the demand. No more stock is used than there is, and no batch is planned that could be done without.

**Requests**
- Adding demand, stock or a delivery adds exactly that much to that part, and to that day if it has one, and changes nothing else. A part's demand on all days adds up to the demand that a plan uses.
- A day or a lead time is refused just when it's beyond the limits, and then the request is as it was. A new lead time replaces the earlier one.
- A new request has no closed days. Closing a day closes just that day, and changes nothing else. If that's refused, the refusal names the day.

**Schedules**
- A schedule lists every part, in the bill's order. It's refused just when the request names an unknown part, and the refusal names such a part.
- A part has one row for each day on which its gross demand or its deliveries are above zero, earliest first, and no others. A row shows exactly what was requested and delivered for its day.
- Each day's gross demand is exactly that day's request plus its contributions. Each contribution is the total of a parent's orders that start on that day times the quantity for one unit, and none is missing.
- What's left at the end of a day is the stock, plus all that's been delivered and ordered to be due by then, less the gross demand so far. It's never below zero, but that counts every order as arriving when it's due, even one that's marked late.
- An order is whole batches, and leaves less than a batch at the end of the day that it's due, or nothing if the part has no batch size. So no batch could have waited a day or been done without.
- `orders` has each order that the rows show, once, and no others. None is for zero. They're sorted by start day, then by the bill's order, and then by due day.
- No order starts on a closed day. Each starts on the last open day that leaves it its whole lead time, which with no closed days is one lead time before it's due. It's late just when it starts before day 0.
- If the request has no deliveries, a part's orders add up to exactly what the plan says to get.

**Where a part is used**
- `where_used` lists everything that contains the part at any depth, and nothing else, with each before its own parents. Each quantity is exactly what expanding that container into a tree would give.
- It always ends, and it's refused just when the part is unknown.

**Quantities**
- Adding, subtracting, multiplying, dividing, comparing and rounding up are exact, and so is any number that `to_int` returns. One step is checked on every call: when a fraction is reduced, the common factor has to divide it evenly, or the call panics.
- `checked_round_up` returns none just when the step is zero.
- `Quantity.read` returns exactly the amount that's written, which with an exponent is the number times that power of ten. It takes digits with at most one point, alone or with an exponent from -400 to 400, and a fraction of whole numbers whose denominator isn't zero. It refuses everything else.
- Every quantity is in lowest terms. So `==` holds just for equal amounts, `is_whole` is true just for whole ones, and `to_int` returns every whole amount that fits. All of that assumes that the `big` library finds the greatest common factor (gcd), which is only tested.

## What's only tested
- That `Bill.new` doesn't panic, which it would if the graph library reported a false loop.
- That `checked_round_up` never panics.
- That parts are listed by their first mention, apart from parents being moved ahead.
- That the library's gcd is the greatest common factor, on numbers of up to thousands of bits.
- Printing quantities, that what's printed reads back, `to_fixed` and JSON.
- That a short text can't make reading slow or make it panic, and that a bad exponent of any length is refused quickly (test/quick_reading.stet).
- The order of a part's direct parents, and of their contributions in a plan or a row.
- The part and the number that `DayOutOfRange` and `LeadTimeOutOfRange` name.
- That the work follows the edges: a bill may be 100,000 levels deep, have a part with 50,000 parents in as many different fractions, or have 2^200 paths.
- That a schedule's work follows the edges and the rows, and not the paths, the empty days or the length of a closure (tests/shapes.tests and test/quick_scheduling.stet).
- That combining a long quantity with a short one takes time in proportion to its length (test/long_with_short.stet).
- How long it takes where long totals meet, and what rounding yields costs (test/shared_part_totals.stet, test/carried_totals.stet and test/gcds_per_row.stet).

tests/model.tests compares plans, loops and `where_used` on five parts with a slow model that follows every path. tests/schedule_model.tests compares schedules with one that visits every day, with and without closed days. tests/random_bills.tests checks the order, loops and `where_used` on up to 40 parts, and carries out their schedules' orders. tests/long_numbers.tests builds long fractions whose lowest terms are known without a gcd. tests/exponents.tests compares each exponent with the same number written out in full. test/importer.sh releases a program that imports the package with five kinds of part, and checks that it needn't prove any of the package's claims. test/readme.sh runs the four programs above.
