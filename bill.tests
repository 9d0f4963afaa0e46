import ./helpers { bill_of, edges_of, listing }

test "parts come after their parents, whatever order the edges are in" {
  bill = bill_of("wheel 2 bolt, bike 4 bolt, bike 2 wheel")
  expect bill.parents.keys() == ["bike", "wheel", "bolt"]
  expect listing(bill.parents["bolt"]) == "wheel 2, bike 4"
}

test "parents that are moved ahead of a part keep the order of their first mention" {
  bill = bill_of("pie 1 salt, bun 1 yeast, tart 1 jam, tart 1 salt, bun 1 salt")
  expect bill.parents.keys() == ["pie", "bun", "tart", "salt", "yeast", "jam"]
}

test "edges between the same two parts add up" {
  bill = bill_of("cake 1/2 butter, cake 2 egg, cake 1/3 butter")
  expect listing(bill.parents["butter"]) == "cake 5/6"
}

test "a loose part is in the bill, once" {
  bill = Bill<Text>.new(edges_of("bike 2 wheel"), ["pump", "wheel", "pump"])
  expect bill.parents.keys() == ["bike", "wheel", "pump"]
  expect bill.has("pump") and not bill.has("bell")
}

test "a bill may be empty" { expect Bill<Int>.new([]).parents.is_empty() }

test "a part that goes straight into itself is refused" {
  expect bill_of("bread 1 starter, starter 1/2 starter") fails Loop { parts: ["starter"] }
}

test "a loop is given from parent to child, without what leads into or out of it" {
  expect bill_of("top 1 a, a 1 b, b 1 c, c 1 leaf, c 1 a") fails Loop { parts: ["a", "b", "c"] }
}

test "a loop is refused even if one of its quantities is zero" {
  expect bill_of("a 1 b, b 0 a") fails Loop { parts: ["a", "b"] }
}

expect "{Loop<Text> { parts: ["a", "b"] }}" == "a part contains itself: a -> b -> a"
