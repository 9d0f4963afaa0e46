import ./helpers { amount, figures, listing }

// Reads entries such as "30 on 2, 1/3 on -1".
fn by_day(text: Str) -> ByDay {
  Map.of(text.split(',').filter(entry => not entry.is_empty()), entry => {
    words = entry.words().list()
    (words[2].to_int() else panic("a test's day is valid"), amount(words[0]))
  })
}

fn flows_of(
  requested: Str,
  deliveries: Str = "",
  stock: Str = "0",
  batch: Str? = none,
) -> Flows<Text> {
  Flows {
    requested: by_day(requested),
    contributions: Map(),
    deliveries: by_day(deliveries),
    stock: amount(stock),
    batch: if batch is some(text) { amount(text) } else { none },
  }
}

test "days are taken from the earliest, and stock can be used before day 0" {
  expect figures(flows_of("4 on 9, 4 on -3, 4 on 0", stock: "5").rows())
    == "-3: 4 0 0 1, 0: 4 0 3 0, 9: 4 0 4 0"
}

test "the rest of a batch is carried forward, and the next waits until it's needed" {
  expect figures(flows_of("4 on 1, 6 on 2, 1/3 on 3, 30 on 4", batch: "10").rows())
    == "1: 4 0 10 6, 2: 6 0 0 0, 3: 1/3 0 10 29/3, 4: 30 0 30 29/3"
}

test "a delivery is used from the day that it arrives, and isn't rounded" {
  expect figures(flows_of("4 on 5", "7 on 4", batch: "10").rows()) == "4: 0 7 0 7, 5: 4 0 0 3"
  expect figures(flows_of("4 on 5", "7 on 5", batch: "10").rows()) == "5: 4 7 0 3"
  expect figures(flows_of("4 on 5", "7 on 6", batch: "10").rows()) == "5: 4 0 10 6, 6: 0 7 0 13"
}

test "a day with no demand and no delivery has no row" {
  expect figures(flows_of("0 on 1, 2 on 3", "0 on 1, 0 on 2", stock: "5").rows()) == "3: 2 0 0 3"
  expect flows_of("", stock: "5", batch: "10").rows().is_empty()
}

test "a day's request and contributions are rounded together" {
  var flows = flows_of("3 on 5", batch: "10")
  flows.contributions[7] = Map.of_pairs([("chair", Quantity(4))])
  flows.contributions[5] = Map.of_pairs([("table", Quantity(8)), ("chair", Quantity(8))])
  expect figures(flows.rows()) == "5: 19 0 20 1, 7: 4 0 10 7"
  first = flows.rows()[0]
  expect first.requested == Quantity(3) and listing(first.contributions) == "table 8, chair 8"
}
