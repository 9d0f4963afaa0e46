// Plans a bakery's morning. Dough goes into both products, and butter is used at two levels.

import quantities { Bill, Edge, Loop, Quantity, Request }

fn needs(parent: Text, quantity: Quantity, child: Text) -> Edge<Text> {
  Edge { parent, child, quantity }
}

// Buns and tarts are counted, and everything else is in kilograms.
fn recipes() -> List<Edge<Text>> {
  [
    needs("bun", Quantity(1, 12), "dough"),
    needs("tart", Quantity(1, 4), "dough"),
    needs("tart", Quantity(1, 2), "filling"),
    needs("dough", Quantity(3, 4), "flour"),
    needs("dough", Quantity(1, 4), "butter"),
    needs("filling", Quantity(9, 10), "apples"),
    needs("filling", Quantity(1, 10), "butter"),
  ]
}

fn main() {
  bill = Bill.new(recipes())

  var request = Request<Text>()
  request.add_demand("bun", Quantity(50))
  request.add_demand("tart", Quantity(7))
  request.add_stock("dough", Quantity(1))
  request.add_stock("butter", Quantity(1, 2))
  request.set_batch_size("bun", Quantity(12))
  request.set_batch_size("dough", Quantity(2))
  request.set_batch_size("butter", Quantity(1, 4))

  plan = bill.plan(request)
  for part, line in plan {
    Console.print(
      "{part}: need {line.gross}, use {line.supply.from_stock} from stock, get {line.supply.planned}"
    )
  }

  Console.print("\nWhat the butter is for:")
  for parent, quantity in plan["butter"].contributions {
    Console.print("  {quantity} for {parent}")
  }

  Console.print("\nWhere butter is used:")
  for container, quantity in bill.where_used("butter") {
    Console.print("  {quantity} per unit of {container}")
  }

  // Crumbling yesterday's buns into the dough would make a bun contain itself.
  _ = Bill.new(recipes() + [needs("dough", Quantity(1), "bun")]) catch Loop(refusal) {
    Console.print("\nRefused: {refusal}")
  }
}
