// A short text can't make reading slow, and nor can an exponent of any length. This checks that
// each of the worst cases takes about as long as a plain text that it's compared with.

import json
import quantities { Quantity }
import ./support/timing { best_time, exit_code, is_within_limit }

// The slowest case takes about 10 times as long as its plain text. Working out the value of a long
// exponent, or of the number before a bad one, takes over 200 times as long.
const max_ratio = 100.0

// Reads a text directly, as a JSON number and as a JSON string, and counts those that accept it.
fn times_accepted(text: Str) -> Int {
  readings = [
    Quantity.read(text),
    json.try_decode<Quantity>(text),
    json.try_decode<Quantity>(json.quote(text)),
  ]
  readings.count(reading => reading is not none)
}

fn reading_time(text: Str) -> Duration { best_time(tries: 5, runs: 10, () => times_accepted(text)) }

fn is_judged_quickly(text: Str, is_valid: Bool, plain: Duration) -> Bool {
  name = "{text.first_bytes(24)} ({text.size} bytes)"
  is_within_limit(name, reading_time(text), plain, max_ratio)
    and times_accepted(text) == if is_valid { 3 } else { 0 }
}

fn main() -> u8 {
  // The short texts are compared with 1e-400 in full, and the long ones with junk of their length.
  in_full = "0." + "0".repeat(399) + "1"
  short = reading_time(in_full)

  nines = "9".repeat(1_000_000)
  zeros = "0".repeat(1_000_000)
  junk = "x{nines}"
  long = reading_time(junk)

  exit_code([
    is_judged_quickly("1e400", is_valid: true, short),
    is_judged_quickly("1e-400", is_valid: true, short),
    is_judged_quickly("9.8765432109876543e-400", is_valid: true, short),
    is_judged_quickly("1e401", is_valid: false, short),
    is_judged_quickly("1e-401", is_valid: false, short),
    is_judged_quickly("0e401", is_valid: false, short),
    is_judged_quickly("1e999999999", is_valid: false, short),
    is_judged_quickly("1e18446744073709551617", is_valid: false, short),
    is_judged_quickly("1e-9223372036854775808", is_valid: false, short),
    is_judged_quickly("1e{nines}", is_valid: false, long),
    is_judged_quickly("1e-{nines}", is_valid: false, long),
    is_judged_quickly("1e{zeros}401", is_valid: false, long),
    is_judged_quickly("1e{zeros}400", is_valid: true, long),
    is_judged_quickly("{nines}e401", is_valid: false, long),
  ])
}
