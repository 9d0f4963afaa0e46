#!/bin/sh
# Releases a program that imports the package, with many kinds of part. That proves the guards in
# generic code again for each kind, so it can fail where the package's own proofs pass.
set -eu

package=$(cd "$(dirname "$0")/.." && pwd)
work=$(mktemp -d)
trap 'rm -rf "$work"' EXIT

stet new "$work/shop" tool empty
cd "$work/shop"
stet add "$package" shop/quantities
cat > src/main.stet <<'STET'
import shop/quantities { Bill, Edge, Quantity, Request }

data Sku { line: u8, code: Text }
type Item = made(Int) | bought(Text)

// Uses all of the package's generic code.
fn report<Part: Key + Copy + Owned>(bike: Part, oil: Part) -> Text {
  {
    bill = Bill<Part>.new([Edge { parent: bike, child: oil, quantity: Quantity(1, 3) }])
    var request = Request<Part>()
    request.add_demand(bike, Quantity(9))
    request.add_stock(oil, Quantity(2))
    request.set_batch_size(oil, Quantity(2))
    request.add_demand_on(oil, Quantity(1), 5)
    request.add_delivery(oil, Quantity(1), 5)
    request.set_lead_time(oil, 4)
    request.close_day(-4)
    start = bill.schedule(request).orders.first()?.start else panic("oil is ordered")
    "{bill.has(oil)} {bill.plan(request)[oil].supply.planned} {bill.where_used(oil)[bike]} {start}"
  } catch _ { "refused" }
}

fn main() {
  Console.print(report<Text>("bike", "oil"))
  Console.print(report<Int?>(1, none))
  Console.print(report<Item>(:made(1), :bought("oil")))
  Console.print(report(Sku { line: 1, code: "bike" }, Sku { line: 2, code: "oil" }))
  Console.print(report<(Text, Moment)>(("bike", Clock.now()), ("oil", Clock.now())))
}
STET

stet release -v > release.log 2>&1 || { cat release.log; exit 1; }
test "$(out/main | uniq)" = "true 2 1/3 -5"

# A guard that needs a claim has the importer prove that claim for its own kind of part, which is
# slow and may fail for a kind that isn't tried here. So no guard in generic code may need one.
if grep "that claims prove" release.log; then exit 1; fi

# A `proved require` or a claim on a type's fields can have the same effect.
if grep "^deps/.*: proved" release.log; then exit 1; fi
