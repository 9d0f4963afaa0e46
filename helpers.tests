import ./bill { Bill }
import ./edges { Edge }
import ./quantity { Quantity }

pub fn amount(text: Str) -> Quantity {
  Quantity.read(text) else panic("a test's quantity is valid")
}

// Reads edges such as "bike 2 wheel, wheel 36 spoke".
pub fn edges_of(text: Str) -> List<Edge<Text>> {
  text.split(',').map(entry => {
    words = entry.words().list()
    Edge<Text> { parent: words[0], child: words[2], quantity: amount(words[1]) }
  })
}

pub fn bill_of(text: Str) -> Bill<Text> { Bill.new(edges_of(text)) }

// Writes a Map's entries in order, as in "wheel 2, frame 1".
pub fn listing(quantities: Map<Text, Quantity>) -> Text {
  quantities.map((part, quantity) => "{part} {quantity}").join(", ")
}
