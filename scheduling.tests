import ./helpers { bill_of, edges_of, figures, listing, long_shares, planned, request_of }
import ./quantities { ClosedDayOutOfRange, DayOutOfRange, LeadTimeOutOfRange }

const bike = "bike 2 wheel, bike 5 bolt, wheel 2 bolt"
const workshop = "have 3 wheel, have 20 bolt, batch 50 bolt, lead 2 bike, lead 3 wheel, lead 4 bolt"
const loaf = "loaf 1/3 flour"
const closed_bakery = "batch 25 flour, want 30 loaf on 6, close 5, close 6"

fn schedule_of(edges: Str, request: Str) -> Schedule<Text> {
  bill_of(edges).schedule(request_of(request))
}

fn bikes(request: Str) -> Schedule<Text> { schedule_of(bike, "{workshop}, {request}") }

// Gives each order's part, quantity, start day and due day.
fn Schedule.order_list<Part: Key + Copy + Owned + Shown>(self) -> Text {
  @orders
    .map(order => {
      mark = if order.is_late { " late" } else { "" }
      "{order.part} {order.quantity} {order.start} {order.due}{mark}"
    })
    .join(", ")
}

test "orders are worked back from the day that demand is due" {
  schedule = bikes("want 10 bike on 12")
  expect schedule.order_list() == "bolt 50 3 7, bolt 50 6 10, wheel 17 7 10, bike 10 10 12"
  expect schedule.rows.keys() == ["bike", "wheel", "bolt"]
  bolts = schedule.rows["bolt"]
  expect figures(bolts) == "7: 34 0 50 36, 10: 50 0 50 36"
  expect bolts.map(row => listing(row.contributions)) == ["wheel 34", "bike 50"]
  expect planned(bike, "{workshop}, want 10 bike on 12") == "bike 10, wheel 17, bolt 100"
}

test "a delivery spares an order only if it arrives in time" {
  (day, orders, bolts) = each(
    (7, "bolt 50 6 10", "7: 34 14 0 0, 10: 50 0 50 0"),
    (8, "bolt 50 3 7", "7: 34 0 50 36, 8: 0 14 0 50, 10: 50 0 0 0"),
    (11, "bolt 50 3 7, bolt 50 6 10", "7: 34 0 50 36, 10: 50 0 50 36, 11: 0 14 0 50"),
  )
  request = "{workshop}, want 10 bike on 12, get 14 bolt on {day}"
  schedule = schedule_of(bike, request)
  expect schedule.order_list() == "{orders}, wheel 17 7 10, bike 10 10 12"
  expect figures(schedule.rows["bolt"]) == bolts
  expect planned(bike, request) == "bike 10, wheel 17, bolt 100"
}

test "a delivery passes no demand down" {
  schedule = bikes("want 10 bike on 12, get 17 wheel on 10")
  expect schedule.order_list() == "bolt 50 6 10, bike 10 10 12"
  expect figures(schedule.rows["bolt"]) == "10: 50 0 50 20"
}

test "an order that starts before day 0 is late, and isn't moved" {
  expect bikes("want 10 bike on 4").order_list()
    == "bolt 50 -5 -1 late, bolt 50 -2 2 late, wheel 17 -1 2 late, bike 10 2 4"
  expect bikes("want 10 bike on 9").order_list()
    == "bolt 50 0 4, bolt 50 3 7, wheel 17 4 7, bike 10 7 9"
}

test "demand may be given in any order, and the rest of a batch is carried forward" {
  request = "batch 25 flour, want 30 loaf on 2, want 30 loaf on 1, want 30 loaf, want 1 loaf on 1, want 0 loaf on 5"
  schedule = schedule_of("loaf 1/3 flour", request)
  expect schedule.order_list()
    == "loaf 30 0 0, flour 25 0 0, loaf 31 1 1, loaf 30 2 2, flour 25 2 2"
  expect figures(schedule.rows["loaf"]) == "0: 30 0 30 0, 1: 31 0 31 0, 2: 30 0 30 0"
  expect figures(schedule.rows["flour"]) == "0: 10 0 25 15, 1: 31/3 0 0 14/3, 2: 10 0 25 59/3"
  expect planned("loaf 1/3 flour", request) == "loaf 91, flour 50"
}

test "what's needed on one day is one row and one order" {
  schedule = schedule_of(
    "table 8 screw, chair 4 screw",
    "batch 10 screw, lead 3 table, lead 1 chair, want 1 table on 8, want 2 chair on 6, want 3 screw on 5",
  )
  screws = schedule.rows["screw"]
  expect figures(screws) == "5: 19 0 20 1"
  expect screws[0].requested == Quantity(3)
  expect listing(screws[0].contributions) == "table 8, chair 8"
  expect schedule.order_list() == "table 1 5 8, chair 2 5 6, screw 20 5 5"
}

test "after a refusal, the schedule and the plan are as they were" {
  bill = bill_of(bike)
  var request = request_of("{workshop}, want 10 bike on 12")
  schedule = bill.schedule(request)
  plan = bill.plan(request)
  day = each(10_001, -10_001)
  expect request.add_demand_on("bike", Quantity(1), day) fails DayOutOfRange { .. }
  expect request.add_delivery("bolt", Quantity(1), day) fails DayOutOfRange { .. }
  expect request.set_lead_time("bike", each(-1, 10_001)) fails LeadTimeOutOfRange { .. }
  expect bill.schedule(request) == schedule and bill.plan(request) == plan
}

test "the days that are worked out may be beyond those that can be given" {
  request = "lead 10000 bike, lead 10000 wheel, want 1 bike on -10000, want 1 bike on 10000"
  expect schedule_of("bike 2 wheel", request).order_list()
    == "wheel 2 -30000 -20000 late, bike 1 -20000 -10000 late, wheel 2 -10000 0 late, bike 1 0 10000"
}

test "a schedule and a plan both refuse an unknown part, wherever it's named" {
  entry = each(
    "want # blot",
    "want # blot on 3",
    "have # blot",
    "batch 1 blot",
    "lead # blot",
    "get # blot on 3",
  )
  request = "want 10 bike on 12, {entry.replace("#", each("0", "1"))}"
  expect schedule_of(bike, request) fails UnknownPart { part: "blot" }
  expect planned(bike, request) fails UnknownPart { part: "blot" }
}

test "every part is listed, even with no rows" {
  bill = Bill<Text>.new(edges_of("bike 0 bell, bike 2 wheel, wheel 2 bolt"), ["pump"])
  schedule = bill.schedule(request_of("want 1 bike, have 2 wheel"))
  expect schedule.rows.map((part, rows) => "{part} {rows.size}").join(", ")
    == "bike 1, bell 0, wheel 1, bolt 0, pump 0"
  expect schedule.order_list() == "bike 1 0 0"
}

test "a day's contributions are listed as in a plan" {
  edges = "bike 2 wheel, wheel 2 bolt, bike 4 bolt, wheel 1 bolt"
  rows = schedule_of(edges, "want 1 bike on 3").rows["bolt"]
  expect rows.map(row => listing(row.contributions)) == ["wheel 6, bike 4"]
}

test "an order that would start on a closed day starts on the open day before" {
  expect bikes("want 10 bike on 12, close 5, close 6, close 12, close 13").order_list()
    == "bolt 50 3 7, bolt 50 4 10, wheel 17 7 10, bike 10 10 12"
}

test "an order's parts are needed on the day that it really starts, and the plan is the same" {
  open = "{workshop}, want 10 bike on 12"
  request = "{open}, close 10, close 9, close 10"
  schedule = schedule_of(bike, request)
  expect schedule.order_list() == "bolt 50 1 5, bolt 50 4 8, wheel 17 5 8, bike 10 8 12"
  expect figures(schedule.rows["bike"]) == "12: 10 0 10 0"
  expect figures(schedule.rows["bolt"]) == "5: 34 0 50 36, 8: 50 0 50 36"
  expect planned(bike, request) == "bike 10, wheel 17, bolt 100"
  expect bill_of(bike).plan(request_of(request)) == bill_of(bike).plan(request_of(open))
}

test "closed days can make an order late" {
  expect bikes("want 10 bike on 9, close -1, close 0").order_list()
    == "bolt 50 -2 4 late, bolt 50 3 7, wheel 17 4 7, bike 10 7 9"
}

test "an order with no lead time starts on an open day too" {
  schedule = schedule_of(loaf, closed_bakery)
  expect schedule.order_list() == "loaf 30 4 6, flour 25 4 4"
  expect figures(schedule.rows["flour"]) == "4: 10 0 25 15"
}

test "a delivery may arrive on a closed day, which is too late for an order that moved" {
  schedule = schedule_of(loaf, "{closed_bakery}, get 10 flour on 5")
  expect schedule.order_list() == "loaf 30 4 6, flour 25 4 4"
  expect figures(schedule.rows["flour"]) == "4: 10 0 25 15, 5: 0 10 0 25"
  expect schedule_of(loaf, "{closed_bakery}, get 10 flour on 4").order_list() == "loaf 30 4 6"
}

test "after a refusal to close a day, the schedule is as it was" {
  var request = request_of(closed_bakery)
  expect request.close_day(10_001) fails ClosedDayOutOfRange { day: 10_001 }
  expect request.close_day(-10_001) fails ClosedDayOutOfRange { day: -10_001 }
  expect bill_of(loaf).schedule(request) == schedule_of(loaf, closed_bakery)
}

test "if every day that can be closed is, orders start before them all" {
  var request = request_of("batch 25 flour, want 30 loaf on 10000")
  for day in -10_000..=10_000 { request.close_day(day) }
  expect bill_of(loaf).schedule(request).order_list()
    == "loaf 30 -10001 10000 late, flour 25 -10001 -10001 late"
}

test "a part's orders that start together stay separate, and their needs add up" {
  schedule = schedule_of(loaf, "{closed_bakery}, want 31 loaf on 5, want 32 loaf on 4")
  expect schedule.order_list() == "loaf 32 4 4, loaf 31 4 5, loaf 30 4 6, flour 50 4 4"
  expect figures(schedule.rows["flour"]) == "4: 31 0 50 19"
  expect listing(schedule.rows["flour"][0].contributions) == "loaf 31"
}

test "a loose part has its stock, delivery, batches, lead time and closed days like any other" {
  bill = Bill<Text>.new(edges_of("bike 2 wheel"), ["pump"])
  supply = "batch 3 pump, lead 1 pump, have 1 pump, get 2 pump on -2"
  request = request_of("{supply}, want 5 pump on 1, want 4 pump on 4, close 0, close 3")
  schedule = bill.schedule(request)
  expect figures(schedule.rows["pump"]) == "-2: 0 2 0 3, 1: 5 0 3 1, 4: 4 0 3 0"
  expect schedule.order_list() == "pump 3 -1 1 late, pump 3 2 4"
  expect bill.plan(request)["pump"].supply.planned == Quantity(9)
}

test "batches of a fraction are passed down by both edges, on the days that they start" {
  edges = "bun 1/12 dough, dough 1/2 flour, dough 1/4 flour"
  request =
    "batch 2/3 dough, lead 1 dough, lead 2 flour, close 3, want 10 bun on 3, want 10 bun on 4"
  schedule = schedule_of(edges, request)
  expect figures(schedule.rows["dough"]) == "2: 5/6 0 4/3 0.5, 4: 5/6 0 2/3 1/3"
  expect schedule.order_list()
    == "flour 1 -1 1 late, flour 0.5 0 2, dough 4/3 1 2, bun 10 2 3, dough 2/3 2 4, bun 10 4 4"
  expect planned(edges, request) == "bun 20, dough 2, flour 1.5"
}

test "the long rest of a batch covers the next day exactly" {
  (share, rest) = long_shares()
  schedule = schedule_of("a {share} s, b {rest} s", "batch 1 s, want 1 a on 5, want 1 b on 6")
  expect figures(schedule.rows["s"]) == "5: {share} 0 1 {rest}, 6: {rest} 0 0 0"
  expect schedule.order_list() == "a 1 5 5, s 1 5 5, b 1 6 6"
}

test "long shares that closed days bring together come to just one batch" {
  (share, rest) = long_shares()
  request = "batch 1 s, want 1 a on 5, want 1 b on 6, close 5, close 6"
  schedule = schedule_of("a {share} s, b {rest} s", request)
  expect figures(schedule.rows["s"]) == "4: 1 0 1 0"
  expect listing(schedule.rows["s"][0].contributions) == "a {share}, b {rest}"
  expect schedule.order_list() == "a 1 4 5, b 1 4 6, s 1 4 4"
}
