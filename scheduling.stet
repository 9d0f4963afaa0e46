// Works out what to order and when, in one pass from parents to children.

part of bill

pub data Schedule<Part: Key + Copy + Owned> {
  // Every part in the bill, each after its parents, with a row for each day on which it has some
  // demand or a delivery. The earliest is first.
  rows: Map<Part, List<Row<Part>>>,
  // Sorted by start day, and then by the bill's order.
  orders: List<Order<Part>>,
}

// Works out the orders that meet the demand on time. The bill and the request are left as they
// were.
pub fn Bill.schedule(self, request: Request<Part>) -> Schedule<Part> fails UnknownPart<Part> {
  check_request(self, request)

  var rows = Map<Part, List<Row<Part>>>(), placed = Map<Part, List<Order<Part>>>()
  for part, uses in @parents {
    own_rows = flows_of(part, contributions_by_day(uses, placed), request).rows()
    placed[part] = orders_of(part, own_rows, request.lead_times.get(part) else 0)
    rows[part] = own_rows
  }

  // The sort is stable, so orders that start together stay in the bill's order.
  var orders = List<Order<Part>>()
  for _, own_orders in placed { orders.extend(own_orders) }
  orders.sort_by_int(order => order.start)
  Schedule { rows, orders }
}

fn flows_of<Part: Key + Copy + Owned>(
  part: Part,
  take contributions: Map<Int, Map<Part, Quantity>>,
  request: Request<Part>,
) -> Flows<Part> {
  Flows {
    requested: request.demand_by_day.get(part) else Map(),
    contributions,
    deliveries: request.deliveries.get(part) else Map(),
    stock: request.stock.get(part) else Quantity(0),
    batch: request.batch_sizes.get(part),
  }
}
