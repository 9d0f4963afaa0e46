// A short text can't make reading slow, and nor can an exponent of any length. This checks that
// each of the worst cases takes about as long as a plain text that it's compared with.

import json
import quantities { Quantity }

// The slowest case takes about 10 times as long as its plain text. Working out the value of a long
// exponent, or of the number before a bad one, takes over 200 times as long.
const max_ratio = 100

// Takes the best of several runs, since the machine may be busy.
fn time_of<T>(work: fn() -> T) -> Duration {
  var best = 1h
  for _ in 0..5 {
    started = Clock.monotonic()
    for _ in 0..10 { _ = work() }
    best = min(best, Clock.monotonic() - started)
  }

  best / 10
}

// Reads a text directly, as a JSON number and as a JSON string, and counts those that accept it.
fn times_accepted(text: Str) -> Int {
  readings = [
    Quantity.read(text),
    json.try_decode<Quantity>(text),
    json.try_decode<Quantity>(json.quote(text)),
  ]
  readings.count(reading => reading is not none)
}

fn is_quick(text: Str, is_valid: Bool, plain: Duration) -> Bool {
  took = time_of(() => times_accepted(text))
  ratio = took.float_seconds() / plain.float_seconds()
  Console.print("{text.first_bytes(24)} ({text.size} bytes): {took}, or {ratio.to_fixed(1)} times")
  ratio <= F64(max_ratio) and times_accepted(text) == if is_valid { 3 } else { 0 }
}

fn main() -> u8 {
  // The short texts are compared with 1e-400 in full, and the long ones with junk of their length.
  in_full = "0." + "0".repeat(399) + "1"
  short = time_of(() => times_accepted(in_full))

  nines = "9".repeat(1_000_000)
  zeros = "0".repeat(1_000_000)
  junk = "x{nines}"
  long = time_of(() => times_accepted(junk))

  results = [
    is_quick("1e400", true, short),
    is_quick("1e-400", true, short),
    is_quick("9.8765432109876543e-400", true, short),
    is_quick("1e401", false, short),
    is_quick("1e-401", false, short),
    is_quick("0e401", false, short),
    is_quick("1e999999999", false, short),
    is_quick("1e18446744073709551617", false, short),
    is_quick("1e-9223372036854775808", false, short),
    is_quick("1e{nines}", false, long),
    is_quick("1e-{nines}", false, long),
    is_quick("1e{zeros}401", false, long),
    is_quick("1e{zeros}400", true, long),
    is_quick("{nines}e401", false, long),
  ]
  if results.has(false) { 1 } else { 0 }
}
