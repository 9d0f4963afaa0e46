import big { Nat }
import random
import ./bill { Bill }
import ./edges { Edge }
import ./quantity { Quantity }
import ./request { Request }
import ./rows { Row }
import ./test/support/fractions { over, rest_of }

pub fn amount(text: Str) -> Quantity {
  Quantity.read(text) else panic("a test's quantity is valid")
}

// Reads edges such as "bike 2 wheel, wheel 36 spoke".
pub fn edges_of(text: Str) -> List<Edge<Text>> {
  text.split(',').map(entry => {
    words = entry.words().list()
    Edge<Text> { parent: words[0], child: words[2], quantity: amount(words[1]) }
  })
}

pub fn bill_of(text: Str) -> Bill<Text> { Bill.new(edges_of(text)) }

// Reads entries such as "want 10 bike, have 3 wheel, batch 100 spoke", and with dates,
// "want 10 bike on 12, get 14 bolt on 7, lead 2 bike, close 5".
pub fn request_of(text: Str) -> Request<Text> {
  var request = Request<Text>()
  for entry in text.split(',') {
    match entry.words().list() {
      ["want", quantity, part] => request.add_demand(part, amount(quantity))
      ["want", quantity, part, "on", day] =>
        request.add_demand_on(part, amount(quantity), number(day))
      ["get", quantity, part, "on", day] =>
        request.add_delivery(part, amount(quantity), number(day))
      ["have", quantity, part] => request.add_stock(part, amount(quantity))
      ["batch", size, part] => request.set_batch_size(part, amount(size))
      ["lead", days, part] => request.set_lead_time(part, number(days))
      ["close", day] => request.close_day(number(day))
      else => panic("a test's request is valid")
    }
  }

  request
}

fn number(text: Str) -> Int { text.to_int() else panic("a test's number is valid") }

// Writes a Map's entries in order, as in "wheel 2, frame 1".
pub fn listing(quantities: Map<Text, Quantity>) -> Text {
  quantities.map((part, quantity) => "{part} {quantity}").join(", ")
}

// Plans a request, and writes what to get of each part.
pub fn planned(edges: Str, request: Str) -> Text {
  plan = bill_of(edges).plan(request_of(request))
  plan.map((part, line) => "{part} {line.supply.planned}").join(", ")
}

// Gives each row's day, and what's needed, delivered, ordered and left over.
pub fn figures(rows: [Row<Text>]) -> Text {
  rows.map(row => "{row.day}: {row.gross} {row.delivered} {row.ordered} {row.left_over}").join(", ")
}

// Returns 1/N and (N - 1)/N, for an N that's long.
pub fn long_shares() -> (Quantity, Quantity) {
  share = over(Nat.from_u64(1), Nat.from_u64(3).pow(400))
  (share, rest_of(share))
}

// Returns a fraction whose denominator is some of these factors, so that two of them share many.
pub fn made_of(factors: [Nat], chance: F64, edit rng: random.Rng) -> Quantity {
  top = Nat.from_bytes(rng.bytes(rng.below(200)))
  over(top, product_of(factors, chance, edit rng))
}

// Takes each factor with this chance.
pub fn product_of(factors: [Nat], chance: F64, edit rng: random.Rng) -> Nat {
  var product = Nat.from_u64(1)
  for factor in factors {
    if rng.chance(chance) { product = product.mul(factor) }
  }

  product
}

pub fn random_factors(edit rng: random.Rng) -> List<Nat> {
  List.filled_by(12, _ => Nat.from_bytes(rng.bytes(1 << rng.below(7))).add(Nat.from_u64(1)))
}
