// Quantities that are written with an exponent, as other programs export them.

import json
import quantities { Bill, Edge, Quantity, Request }

fn amount(text: Str) -> Quantity { Quantity.read(text) else panic("a test's quantity is valid") }

fn reprinted(text: Str) -> Text { "{amount(text)}" }

test "a small quantity is the same however it's exported" {
  solder = amount(each("5e-05", "5.00E-05", "0.5e-4"))
  expect solder == amount("0.00005") and solder == Quantity(5, 100_000)
  expect "{solder}" == "0.00005"
  expect json.encode(solder) == `"0.00005"`
}

test reprinted {
  "2.5e3"  => "2500"
  "2.5E+3" => "2500"
  "1.25e1" => "12.5"
  ".5e1"   => "5"
  "5.e-1"  => "0.5"
  "1e007"  => "10000000"
  "7e-0"   => "7"
  "0e5"    => "0"
  "1e3"    => "1000"
  "1E-2"   => "0.01"
}

expect amount("1.25e2").is_whole() and amount("1.25e2").to_int() == 125

test "JSON may give an exponent in a number or in a string" {
  expect json.decode<Quantity>(each("1e-7", `"1e-7"`)) == Quantity(1, 10_000_000)
  expect "{json.decode<Quantity>("1.2345678901234567e-05")}" == "0.000012345678901234567"
  expect "{json.decode<Quantity>("1e+23")}" == "1" + "0".repeat(23)
}

test "an exponent may be from -400 to 400" {
  expect reprinted("1e400") == "1" + "0".repeat(400)
  expect amount("1e400").mul(amount("1e-400")) == Quantity(1)

  // No float holds these.
  expect json.decode<Quantity>("1e400") == amount("1e400")
  expect json.decode<Quantity>("1e-400") == amount("1e-400")
}

test "leading zeros in an exponent don't matter" {
  zeros = "0".repeat(each(50, 10_000))
  expect amount("1e{zeros}2") == Quantity(100) and amount("1e-{zeros}2") == Quantity(1, 100)
  expect json.decode<Quantity>("1e+{zeros}2") == Quantity(100)
  expect_refused("1e{zeros}401")
}

fn expect_refused(text: Str) {
  expect Quantity.read(text) is none
  expect json.try_decode<Quantity>(text) is none
  expect json.try_decode<Quantity>(json.quote(text)) is none
}

test "any other exponent is refused" {
  expect_refused(each("1e401", "1e-401", "0e401", "0e-401", "1e999999999"))
}

test "an exponent is refused at and beyond the limits of an Int" {
  expect_refused(each("1e9223372036854775807", "1e-9223372036854775808", "1e18446744073709551617"))
}

test "an exponent of a million digits is refused" { expect_refused("1e" + "9".repeat(1_000_000)) }

test "a malformed exponent is refused" {
  expect_refused(each("e5", ".e5", "1e", "1e+", "1e+-2", "1e2.5", "1e2e3", "1E2e3", "1e1_0", "1e٢"))
}

test "a space, a leading sign and a fraction are refused with an exponent" {
  expect_refused(each("1e 2", "1 e2", "+1e2", "-1e2", "1e2/3", "1/2e3"))
}

test "JSON refuses an exponent as it does other bad text" {
  _ = json.decode<Quantity>(each("1e401", `"1e401"`, `"lots"`)) catch e {
    expect "{e}".contains("must be a quantity, such as 12, 0.25 or 1/3")
    return
  }

  panic("it wasn't refused")
}

test "a plan is exact with quantities that have exponents" {
  per_board = json.decode<Quantity>("5e-05")
  bill = Bill<Text>.new([Edge { parent: "board", child: "solder", quantity: per_board }])
  var request = Request<Text>()
  request.add_demand("board", amount("3e4"))
  request.add_stock("solder", amount("2e-1"))
  request.set_batch_size("solder", amount("5e-1"))

  solder = bill.plan(request)["solder"]
  expect solder.gross == amount("1.5") and solder.supply.net == amount("1.3")
  expect solder.supply.planned == amount("1.5") and solder.supply.left_over == amount("0.2")
}
