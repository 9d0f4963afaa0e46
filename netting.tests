import ./helpers { amount }

// Gives the stock that's used, the net demand, what's planned and what's left over.
fn figures(gross: Str, on_hand: Str, batch: Str? = none) -> Text {
  size: BatchSize? = if batch is some(text) { amount(text) } else { none }
  supply = supply_for(amount(gross), amount(on_hand), size)
  "{supply.from_stock} {supply.net} {supply.planned} {supply.left_over}"
}

test "stock is used first" {
  expect figures("10", "3") == "3 7 7 0"
  expect figures("10", "10") == "10 0 0 0"
  expect figures("10", "25") == "10 0 0 15"
}

test "what stock doesn't cover is rounded up to whole batches" {
  expect figures("10", "3", "5") == "3 7 10 3"
  expect figures("10.001", "0", "5") == "0 10.001 15 4.999"
  expect figures("1", "0", "2/3") == "0 1 4/3 1/3"
}

test "an exact number of batches isn't rounded further" {
  expect figures("13", "3", "5") == "3 10 10 0"
  expect figures("0.3", "0", "0.1") == "0 0.3 0.3 0"
}

test "no batch is planned if nothing more is needed" {
  expect figures("0", "0", "5") == "0 0 0 0"
  expect figures("4", "4", "5") == "4 0 0 0"
}
