#!/bin/sh
# Runs each program in README.md as an importer would, and compares what it prints with the block
# that follows it.
set -eu

package=$(cd "$(dirname "$0")/.." && pwd)
work=$(mktemp -d)
trap 'rm -rf "$work"' EXIT

stet new "$work/shop" tool empty
cd "$work/shop"
stet add "$package" shop/quantities

# Prints the README's code block that has this number, counting from 1.
block() {
  awk -v wanted="$1" '/^```/ { fences++; next } fences == 2 * wanted - 1' "$package/README.md"
}

for program in 1 3 5 7; do
  block "$program" > src/main.stet
  stet run src/main.stet > printed.txt
  block $((program + 1)) | diff - printed.txt
done
