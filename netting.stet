// How one part's gross demand is met: first from stock, and then in whole batches.

import ./fraction { Fraction, same_balance, same_order, whole }
import ./quantity { Quantity }

pub type BatchSize = Quantity where not it.is_zero()

pub data Supply {
  // The stock that gets used.
  from_stock: Quantity,
  // The demand that stock doesn't cover.
  net: Quantity,
  // What to make or buy: `net`, rounded up to whole batches.
  planned: Quantity,
  // What remains at the end: the unused stock, or the rest of the last batch.
  left_over: Quantity,
}

pub fn supply_for(gross: Quantity, on_hand: Quantity, batch: BatchSize?) -> Supply {
  claim follows_rules(result, gross.value(), on_hand.value(), batch)
  claim does_no_harm(result, gross.value(), on_hand.value(), batch)

  from_stock = if gross.compare(on_hand) < 0 { gross } else { on_hand }
  net = gross.checked_sub(from_stock) else never
  planned = if batch is some(size) { net.round_up(size) } else { net }
  available = on_hand.add(planned)
  proof {
    net_is_shortfall(gross.value(), on_hand.value(), from_stock.value(), net.value())
    covers(gross.value(), on_hand.value(), net.value(), planned.value())
    same_order(available.value(), on_hand.value().plus(planned.value()), gross.value())
    if batch is some(size) {
      has_no_spare(gross.value(), on_hand.value(), net.value(), planned.value(), size.value())
    }
  }

  left_over = available.checked_sub(gross) else never
  proof same_balance(
    left_over.value(),
    available.value(),
    on_hand.value().plus(planned.value()),
    whole(0),
    gross.value(),
  )
  Supply { from_stock, net, planned, left_over }
}

// Stock is used as far as it goes, and what's still needed is rounded up to whole batches.
pub spec fn follows_rules(
  supply: Supply,
  gross: Fraction,
  on_hand: Fraction,
  batch: BatchSize?,
) -> Bool {
  from_stock = supply.from_stock.value()
  net = supply.net.value()
  planned = supply.planned.value()
  is_rounded = if batch is some(size) {
    planned.is_rounded_up(net, size.value())
  } else {
    planned.equals(net)
  }

  from_stock.equals(if gross.is_below(on_hand) { gross } else { on_hand })
    and net.equals(gross.minus(from_stock))
    and is_rounded
    and supply.left_over.value().equals(on_hand.plus(planned).minus(gross))
}

// What mustn't happen to the user, whatever the rules are.
pub spec fn does_no_harm(
  supply: Supply,
  gross: Fraction,
  on_hand: Fraction,
  batch: BatchSize?,
) -> Bool {
  planned = supply.planned.value()
  available = on_hand.plus(planned)
  is_short = available.is_below(gross)
  overdraws_stock = on_hand.is_below(supply.from_stock.value())
  has_spare = if batch is some(size) {
    not available.minus(size.value()).is_below(gross)
  } else {
    gross.is_below(available)
  }

  not is_short and not overdraws_stock and not (planned.top > 0 and has_spare)
}

// Whether `ordered` is whole batches, and any less wouldn't do, given what it leaves over.
pub spec fn is_least(ordered: Fraction, left_over: Fraction, batch: BatchSize?) -> Bool {
  (if batch is some(size) { ordered.is_multiple_of(size.value()) })
    and (ordered.top == 0 or not has_spare(left_over, batch))
}

// Whether a whole batch is left over, or anything at all of a part that has no batch size.
pub spec fn has_spare(left_over: Fraction, batch: BatchSize?) -> Bool {
  if batch is some(size) { not left_over.is_below(size.value()) } else { left_over.top > 0 }
}

pub proof fn same_spare(a: Fraction, like_a: Fraction, batch: BatchSize?) {
  require a.bottom > 0, like_a.bottom > 0, a.equals(like_a)

  claim has_spare(a, batch) == has_spare(like_a, batch) and (a.top >= 0) == (like_a.top >= 0)
}

pub proof fn supply_is_least(
  supply: Supply,
  gross: Fraction,
  on_hand: Fraction,
  batch: BatchSize?,
) {
  require gross.bottom > 0, on_hand.bottom > 0
  require follows_rules(supply, gross, on_hand, batch), does_no_harm(supply, gross, on_hand, batch)

  claim is_least(supply.planned.value(), supply.left_over.value(), batch)

  same_spare(supply.left_over.value(), on_hand.plus(supply.planned.value()).minus(gross), batch)
}

// The rest is the proof that following the rules does no harm.

spec fn is_shortfall(net: Fraction, gross: Fraction, on_hand: Fraction) -> Bool {
  gross.bottom > 0
    and on_hand.bottom > 0
    and net.bottom > 0
    and if gross.is_below(on_hand) { net.top == 0 } else { net.equals(gross.minus(on_hand)) }
}

proof fn net_is_shortfall(gross: Fraction, on_hand: Fraction, from_stock: Fraction, net: Fraction) {
  require gross.bottom > 0 and on_hand.bottom > 0 and net.bottom > 0
  require from_stock == if gross.is_below(on_hand) { gross } else { on_hand }
  require net.equals(gross.minus(from_stock))

  claim is_shortfall(net, gross, on_hand)
}

proof fn covers(gross: Fraction, on_hand: Fraction, net: Fraction, planned: Fraction) {
  require is_shortfall(net, gross, on_hand), planned.bottom > 0, not planned.is_below(net)

  claim not on_hand.plus(planned).is_below(gross)
  claim if planned == net and planned.top > 0 { not gross.is_below(on_hand.plus(planned)) }
}

proof fn has_no_spare(
  gross: Fraction,
  on_hand: Fraction,
  net: Fraction,
  planned: Fraction,
  batch: Fraction,
) {
  require is_shortfall(net, gross, on_hand), planned.bottom > 0, batch.bottom > 0, batch.top > 0
  require planned.is_rounded_up(net, batch)

  claim if planned.top > 0 { on_hand.plus(planned).minus(batch).is_below(gross) }

  if gross.is_below(on_hand) {
    prove planned.top <= 0
  } else {
    same_order(net, gross.minus(on_hand), planned.minus(batch))
  }
}
