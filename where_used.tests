import ./helpers { bill_of, listing, long_shares }

const shop = "bike 2 wheel, bike 1 frame, wheel 36 spoke, wheel 2 bolt, frame 5 bolt, cart 4 wheel"

test "a part is traced up to every product, with its total by all routes" {
  expect listing(bill_of(shop).where_used("bolt")) == "frame 5, wheel 2, cart 8, bike 9"
  expect listing(bill_of(shop).where_used("spoke")) == "wheel 36, cart 144, bike 72"
}

test "a finished product is used nowhere" { expect bill_of(shop).where_used("bike").is_empty() }

test "a total is complete before it's passed up" {
  bill = bill_of("top 2 middle, middle 1 leaf, middle 3 inner, inner 1/2 leaf")
  expect listing(bill.where_used("leaf")) == "inner 0.5, middle 2.5, top 5"
}

test "long shares that meet on the way up come to a whole number" {
  (share, rest) = long_shares()
  bill = bill_of("kit 1 a, kit 1 b, a {share} s, b {rest} s")
  expect listing(bill.where_used("s")) == "b {rest}, a {share}, kit 1"
}

test "an edge of zero still counts as a use" {
  expect listing(bill_of("menu 1 cake, cake 0 nuts").where_used("nuts")) == "cake 0, menu 0"
}

test "where_used refuses a part that isn't in the bill" {
  expect bill_of(shop).where_used("weel") fails UnknownPart { part: "weel" }
}
