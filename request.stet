// What a plan starts from: the demand, the stock on hand and the batch sizes.

import ./netting { BatchSize }
import ./quantities { EmptyBatch }
import ./quantity { Quantity }
import ./tally { has_grown }

pub type Request<Part: Key + Copy + Owned> {
  pub readonly demand: Map<Part, Quantity> = Map(),
  pub readonly stock: Map<Part, Quantity> = Map(),
  pub readonly batch_sizes: Map<Part, BatchSize> = Map(),
}

pub fn Request.new() -> Request<Part> {
  claim result.demand.is_empty() and result.stock.is_empty() and result.batch_sizes.is_empty()

  Request {}
}

// Asks for this much of a part, on top of what's been asked for already. It may be any part, and
// not only a finished product.
pub fn Request.add_demand(edit self, part: Part, quantity: Quantity) {
  claim has_grown(old @demand, @demand, part, quantity)
  claim identical(self, Request { ..old self, demand: @demand })

  tally.add(edit @demand, part, quantity)
}

// Says that this much of a part is on hand, on top of any stock that's been added already.
pub fn Request.add_stock(edit self, part: Part, quantity: Quantity) {
  claim has_grown(old @stock, @stock, part, quantity)
  claim identical(self, Request { ..old self, stock: @stock })

  tally.add(edit @stock, part, quantity)
}

// Says that a part can only be made or bought in multiples of `size`, in place of any earlier size.
// A part with no batch size isn't rounded at all, so give 1 for a part that can't be divided.
pub fn Request.set_batch_size(edit self, part: Part, size: Quantity) fails EmptyBatch<Part> {
  claim fails == size.is_zero()
  claim if succeeds { @batch_sizes.get(part) == size } else { identical(self, old self) }
  claim every other: Part {
    other == part or @batch_sizes.get(other) == (old @batch_sizes).get(other)
  }

  claim identical(self, Request { ..old self, batch_sizes: @batch_sizes })

  if size.is_zero() { fail EmptyBatch<Part> { part } }
  @batch_sizes[part] = size
}
