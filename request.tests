import ./helpers { listing, request_of }

test "demand and stock add up, each by itself" {
  var request = Request<Text>()
  request.add_demand("bike", Quantity(2))
  request.add_stock("bike", Quantity(1))
  request.add_demand("bike", Quantity(3))
  request.add_stock("oil", Quantity(1, 2))
  request.add_stock("oil", Quantity(1, 4))
  expect listing(request.demand) == "bike 5"
  expect listing(request.stock) == "bike 1, oil 0.75"
}

test "a batch size replaces the one before, unless it's zero" {
  var request = Request<Text>()
  request.set_batch_size("spoke", Quantity(50))
  request.set_batch_size("spoke", Quantity(100))
  expect request.set_batch_size("spoke", Quantity(0)) fails EmptyBatch { part: "spoke" }
  expect request.batch_sizes["spoke"] == Quantity(100)
}

expect "{EmptyBatch<Text> { part: "spoke" }}" == "the batch size of spoke is zero"

test "demand adds up by day and in total, and is due on day 0 if it has no day" {
  request = request_of("want 1 bike on 4, want 2 bike, want 1/2 bike on 4, want 3 bike on 0")
  expect request.demand_by_day["bike"] == Map.of_pairs([(0, Quantity(5)), (4, Quantity(3, 2))])
  expect listing(request.demand) == "bike 6.5"
}

test "deliveries add up by day, and aren't stock" {
  request = request_of("get 1 bolt on 4, get 2 bolt on -1, get 7 nut on 4, get 3 bolt on 4")
  expect request.deliveries["bolt"] == Map.of_pairs([(-1, Quantity(2)), (4, Quantity(4))])
  expect request.stock.is_empty()
}

expect request_of("lead 3 bike, lead 1 bike").lead_times["bike"] == 1

test "days and lead times are taken up to their limits" {
  day = each(-10_000, 10_000)
  request = request_of("want 1 bike on {day}, get 1 bolt on {day}, lead 10000 bike, lead 0 bolt")
  expect request.demand_by_day["bike"].keys() == [day]
    and request.deliveries["bolt"].keys() == [day]
  expect request.lead_times["bike"] == 10_000 and request.lead_times["bolt"] == 0
}

test "a day beyond the limits is refused, and changes nothing" {
  before = request_of("want 1 bike on 4, get 1 bike on 4")
  var request = copy before
  name = each("bike", "blot")
  given = each(-10_001, 10_001, Int.min_value(), Int.max_value())
  quantity = Quantity(each(0, 1))
  expect request.add_demand_on(name, quantity, given) fails DayOutOfRange { .. }
  expect request.add_delivery(name, quantity, given) fails DayOutOfRange { .. }
  expect request == before
}

test "a lead time beyond the limits is refused, and changes nothing" {
  before = request_of("lead 2 bike")
  var request = copy before
  given = each(-1, 10_001, Int.min_value(), Int.max_value())
  expect request.set_lead_time(each("bike", "blot"), given) fails LeadTimeOutOfRange { .. }
  expect request == before
}

expect request_of("want 1 bike on 10001") fails DayOutOfRange { part: "bike", day: 10_001 }
expect request_of("get 1 bolt on -10001") fails DayOutOfRange { part: "bolt", day: -10_001 }
expect request_of("lead -1 bike") fails LeadTimeOutOfRange { part: "bike", days: -1 }

expect "{DayOutOfRange<Text> { part: "bike", day: 10_001 }}"
  == "day 10001 for bike isn't from -10,000 to 10,000"

expect "{LeadTimeOutOfRange<Text> { part: "bike", days: -1 }}"
  == "the lead time of bike is -1, which isn't from 0 to 10,000"

test "days may be closed in any order, and twice is the same as once" {
  request = request_of("close 10, close 10000, close 9, close -10000, close 10")
  expect request.calendar.closed == [-10_000, 9, 10, 10_000]
  expect request == request_of("close -10000, close 9, close 10, close 10000")
}

test "closing a day beyond the limits is refused, and changes nothing" {
  before = request_of("want 1 bike on 4, close 4")
  var request = copy before
  given = each(-10_001, 10_001, Int.min_value(), Int.max_value())
  request.close_day(given) catch ClosedDayOutOfRange { day } {
    expect day == given and request == before
    return
  }

  panic("the day wasn't refused")
}

expect "{ClosedDayOutOfRange { day: 10_001 }}" == "closed day 10001 isn't from -10,000 to 10,000"
