#!/bin/sh
# Releases a program that imports the package, whose parts are a name and a time. That proves the
# package's guards again for that type, and can fail where the package's own gate passes.
set -eu

package=$(cd "$(dirname "$0")/.." && pwd)
work=$(mktemp -d)
trap 'rm -rf "$work"' EXIT

stet new "$work/shop" tool empty
cd "$work/shop"
stet add "$package" shop/quantities
cat > src/main.stet <<'STET'
import shop/quantities { Bill, Edge, Quantity, Request }

type Sku = (Text, Moment)

fn main() {
  bike: Sku = ("bike", Clock.now())
  oil: Sku = ("oil", Clock.now())
  bill = Bill<Sku>.new([Edge { parent: bike, child: oil, quantity: Quantity(1, 3) }])
  var request = Request<Sku>()
  request.add_demand(bike, Quantity(6))
  Console.print("{bill.plan(request)[oil].gross} {bill.where_used(oil)[bike]}")
}
STET

stet release
test "$(out/main)" = "2 1/3"
