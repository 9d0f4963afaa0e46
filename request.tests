import ./helpers { listing }

test "demand and stock add up, each by itself" {
  var request = Request<Text>()
  request.add_demand("bike", Quantity(2))
  request.add_stock("bike", Quantity(1))
  request.add_demand("bike", Quantity(3))
  request.add_stock("oil", Quantity(1, 2))
  request.add_stock("oil", Quantity(1, 4))
  expect listing(request.demand) == "bike 5"
  expect listing(request.stock) == "bike 1, oil 0.75"
}

test "a batch size replaces the one before, unless it's zero" {
  var request = Request<Text>()
  request.set_batch_size("spoke", Quantity(50))
  request.set_batch_size("spoke", Quantity(100))
  expect request.set_batch_size("spoke", Quantity(0)) fails EmptyBatch { part: "spoke" }
  expect request.batch_sizes["spoke"] == Quantity(100)
}

expect "{EmptyBatch<Text> { part: "spoke" }}" == "the batch size of spoke is zero"
