// Quantities far beyond 64 bits. The library's gcd isn't proved, so these tests never use it to
// work out what to expect.

import big { Nat }
import json
import quantities { Bill, Edge, Quantity, Request }
import random
import ../test/support/fractions { over, rest_of }
import ../test/support/yields { yields }

data Pair { top: Nat, bottom: Nat }

// Runs Euclid's algorithm backward from 1 and 0, so the two numbers have no common factor. Small
// and huge quotients take different paths through a fast gcd, so it mixes them.
fn coprime(edit rng: random.Rng) -> Pair {
  var pair = Pair { top: Nat.from_u64(1), bottom: Nat.zero() }
  for _ in 0..1 + rng.below(1 << rng.below(10)) {
    quotient = positive(edit rng, if rng.chance(0.1) { 200 } else { 4 })
    pair = Pair { top: pair.top.mul(quotient).add(pair.bottom), bottom: pair.top }
  }

  if rng.chance(0.5) { pair } else { Pair { top: pair.bottom, bottom: pair.top } }
}

// Returns a number from 1 to 2^max_bits.
fn positive(edit rng: random.Rng, max_bits: Size) -> Nat {
  Nat.from_bytes(rng.bytes(max_bits / 8 + 1)).low_bits(rng.below(max_bits + 1)).add(Nat.from_u64(1))
}

fn random_quantity(edit rng: random.Rng) -> Quantity {
  pair = coprime(edit rng)
  over(pair.top, pair.bottom)
}

test "a common factor of any size is canceled" (seed: Int) {
  var rng = random.new(seed)
  lowest = coprime(edit rng)
  factor = positive(edit rng, 1 << rng.below(13)).shl(rng.below(130))
  made = over(lowest.top.mul(factor), lowest.bottom.mul(factor))
  expect made.numerator == lowest.top and made.denominator == lowest.bottom
  expect over(Nat.zero(), factor) == Quantity(0)
}

test "a common factor is canceled on either side of a word's limit" {
  factor = Nat.from_u64(1)
      .shl(each(31, 32, 62, 63, 64, 127, 128))
      .checked_sub(Nat.from_u64(each(0, 1)))
    else panic("a power of two is at least 1")
  expect over(factor, factor) == Quantity(1)
  expect over(factor.mul(Nat.from_u64(2)), factor.mul(Nat.from_u64(3))) == Quantity(2, 3)
}

test "every operation leaves its result in lowest terms" (seed: Int) {
  var rng = random.new(seed)
  a = random_quantity(edit rng)
  b = random_quantity(edit rng)
  expect a.add(b).checked_sub(b) == a and a.checked_sub(a) == Quantity(0)
  expect a.mul(b).checked_div(b) == a and a.checked_div(b)?.mul(b) == a
  expect a.add(a) == a.mul(Quantity(2))

  // A step's numerator is a whole number of steps.
  multiple = over(b.numerator, Nat.from_u64(1))
  expect multiple.round_up(b) == multiple
}

test "long fractions that add up to a whole number are whole" (seed: Int) {
  var rng = random.new(seed)
  share = random_quantity(edit rng)
  rest = share.round_up(Quantity(1)).add(Quantity(7)).checked_sub(share) else panic("it's larger")
  seven = share.add(rest).checked_sub(share.round_up(Quantity(1))) else panic("it's larger")
  expect share.add(rest).is_whole()
  expect seven.to_int() == 7 and "{seven}" == "7"
}

test "a denominator that only ends in 1 isn't whole" {
  tiny = over(Nat.from_u64(1), Nat.from_u64(1).shl(64).add(Nat.from_u64(1)))
  expect not tiny.is_whole() and tiny.to_int() is none
  expect "{tiny}" == "1/18446744073709551617"
}

test "a long quantity reads back from its text and from JSON" (seed: Int) {
  var rng = random.new(seed)
  made = random_quantity(edit rng)
  expect Quantity.read("{made}") == made
  expect json.decode<Quantity>(json.encode(made)) == made
}

test "a long decimal prints as it was written, without its trailing zeros" (seed: Int) {
  var rng = random.new(seed)
  digits = "{"0".repeat(rng.below(40))}{positive(edit rng, 400)}{1 + rng.below(9)}"
  written = "{positive(edit rng, 200)}.{digits}"
  expect Quantity.read(written + "0".repeat(rng.below(40))) is some(made) and "{made}" == written
  expect "{json.decode<Quantity>(written)}" == written
}

test "long text that stands for a short quantity prints as that" {
  zeros = "0".repeat(30)
  expect Quantity.read("2{zeros}/6{zeros}") is some(third) and "{third}" == "1/3"
  expect Quantity.read("3{zeros}/6{zeros}") is some(half) and "{half}" == "0.5"
  expect Quantity.read("12.{zeros}") is some(dozen) and "{dozen}" == "12" and dozen.to_int() == 12
}

test "a decimal of thousands of places is read and printed with none of them lost" {
  places = each(300, 6_000)
  made = over(Nat.from_u64(103).pow(places / 2), Nat.from_u64(100).pow(places / 2))
  (units, decimals) = "{made}".cut('.')
  expect decimals?.size == places and "{units}{decimals else ""}" == "{made.numerator}"
  expect Quantity.read("{made}") == made
}

test "long shares of a part that add up to one need just one batch" {
  n = Nat.from_u64(3).pow(200)
  share = over(Nat.from_u64(1), n)
  rest = rest_of(share)
  bill = Bill<Text>.new([
    Edge { parent: "a", child: "s", quantity: share },
    Edge { parent: "b", child: "s", quantity: rest },
  ])

  var request = Request<Text>()
  for part in ["a", "b"] { request.add_demand(part, Quantity(1)) }
  request.set_batch_size("s", Quantity(1))
  line = bill.plan(request)["s"]
  expect "{line.gross}" == "1" and line.gross.is_whole() and line.gross == Quantity(1)
  expect line.supply.planned == Quantity(1) and line.supply.left_over == Quantity(0)
  row = bill.schedule(request).rows["s"][0]
  expect row.gross == Quantity(1) and row.ordered == Quantity(1) and row.left_over == Quantity(0)
}

test "a bill of yields is scheduled over many days, with stock, a delivery and closed days" {
  bill = yields(levels: 4, width: 20, children: 5, :exact)
  var request = Request<Int>()
  for day in 0..140 {
    for i in 0..20 {
      request.add_demand_on(i, Quantity(1 + (i + 7 * day) % 50), day)
    }

    if day % 7 >= 5 { request.close_day(day) }
  }

  part = 3 * 20
  request.set_batch_size(part, Quantity(5))
  request.add_stock(part, Quantity(10_000))
  request.add_delivery(part, Quantity(20_000), 70)

  schedule = bill.schedule(request)
  expect schedule.orders.size == 8_793 and not schedule.orders.any(order => order.is_late)
  rows = schedule.rows[part].map(row => {
    (gross, left_over) = (row.gross.to_fixed(6, :half_up), row.left_over.to_fixed(6, :half_up))
    "{row.day}: {gross} {row.delivered} {row.ordered} {left_over}"
  })

  expect rows.size == 100
  expect rows.has("0: 1829.531472 0 0 8170.468528")
  expect rows.has("70: 4532.682506 20000 0 15470.133813")
  expect rows.has("88: 17735.389007 0 17735 3.126268")
  expect rows.has("137: 14008.103696 0 14010 2.885747")
  expect bill.plan(request)[part].supply.planned == Quantity(620_865)
}
