import ./helpers { bill_of, edges_of, listing, planned, request_of }

const bike = "bike 2 wheel, bike 1 frame, wheel 36 spoke, wheel 2 bolt, frame 5 bolt"

fn plan_of(edges: Str, request: Str) -> Plan<Text> { bill_of(edges).plan(request_of(request)) }

test "quantities multiply along a path, and add up across paths" {
  expect planned(bike, "want 10 bike") == "bike 10, wheel 20, frame 10, spoke 720, bolt 90"
}

test "a part's gross demand is its direct request plus its parents' contributions" {
  bolt = plan_of(bike, "want 10 bike, want 1 wheel, want 7 bolt")["bolt"]
  expect bolt.requested == Quantity(7) and bolt.gross == Quantity(99)
  expect listing(bolt.contributions) == "wheel 42, frame 50"
}

test "contributions are listed in the order of their first edges to the part" {
  edges = "bike 2 wheel, wheel 2 bolt, bike 4 bolt, wheel 1 bolt"
  expect listing(plan_of(edges, "want 1 bike")["bolt"].contributions) == "wheel 6, bike 4"
}

test "a parent that needs nothing isn't among the contributions" {
  expect listing(plan_of(bike, "want 1 bike, have 2 wheel")["bolt"].contributions) == "frame 5"
}

test "stock of an assembly spares the parts inside it" {
  expect planned(bike, "want 10 bike, have 1 bike, have 15 wheel")
    == "bike 9, wheel 3, frame 9, spoke 108, bolt 51"
}

test "a shared part's stock is counted once" {
  // Wheels need 40 and frames need 50, so the stock would cover either one.
  bolt = plan_of(bike, "want 10 bike, have 60 bolt")["bolt"]
  expect bolt.supply.from_stock == Quantity(60) and bolt.supply.planned == Quantity(30)
}

test "a shared part is rounded once" {
  bolt = plan_of(bike, "want 10 bike, batch 100 bolt")["bolt"]
  expect bolt.supply.planned == Quantity(100) and bolt.supply.left_over == Quantity(10)
}

test "the rounded quantity is what's passed down" {
  expect planned(bike, "want 1 bike, batch 5 wheel")
    == "bike 1, wheel 5, frame 1, spoke 180, bolt 15"
}

test "a part waits for a parent that's further from the top" {
  edges = "top 1 shared, top 1 a, a 1 b, b 1 shared, shared 1 leaf"
  expect planned(edges, "want 1 top, batch 3 shared") == "top 1, a 1, b 1, shared 3, leaf 3"
}

test "thirds that make a whole don't tip over into another batch" {
  edges = "meal 1 a, meal 1 b, meal 1 c, a 1/3 egg, b 1/3 egg, c 1/3 egg"
  expect plan_of(edges, "want 1 meal, batch 1 egg")["egg"].supply.planned == Quantity(1)
}

test "stock and batch sizes alone plan nothing" {
  expect planned("bike 2 wheel", "have 3 wheel, batch 4 bike") == "bike 0, wheel 0"
}

test "a part that isn't in the bill is refused" {
  kind = each("want", "have", "batch")
  expect plan_of(bike, "want 1 bike, {kind} 1 weel") fails UnknownPart { part: "weel" }
}

test "a lead time, a delivery or dated demand for an unknown part is refused, even if it's zero" {
  entry = each("lead 0 weel", "get 0 weel on 3", "want 0 weel on 3")
  expect plan_of(bike, "want 1 bike, {entry}") fails UnknownPart { part: "weel" }
}

test "a plan counts all demand whatever its day, and leaves out lead times and deliveries" {
  dated = "want 6 bike on 9, want 1 bike on -2, want 3 bike, lead 4 bike, get 20 wheel on 0"
  expect plan_of(bike, dated) == plan_of(bike, "want 10 bike")
}

test "a loose part is planned like any other" {
  bill = Bill<Text>.new(edges_of(bike), ["pump"])
  expect bill.plan(request_of("want 3 pump, have 1 pump"))["pump"].supply.planned == Quantity(2)
}

expect "{UnknownPart<Text> { part: "weel" }}" == "weel isn't in the bill"
