// Quantities that are written with an exponent, as other programs export them.

import json
import quantities { Bill, Edge, Quantity, Request }
import ../helpers { amount }

fn reprinted(text: Str) -> Text { "{amount(text)}" }

test "a small quantity is the same however it's exported" {
  solder = amount(each("5e-05", "5.00E-05", "0.5e-4"))
  expect solder == amount("0.00005") and solder == Quantity(5, 100_000)
  expect "{solder}" == "0.00005"
  expect json.encode(solder) == `"0.00005"`
}

test reprinted {
  "2.5e3"  => "2500"
  "2.5E+3" => "2500"
  "1.25e1" => "12.5"
  ".5e1"   => "5"
  "5.e-1"  => "0.5"
  "1e007"  => "10000000"
  "7e-0"   => "7"
  "0e5"    => "0"
  "1e3"    => "1000"
  "1E-2"   => "0.01"
}

expect amount("1.25e2").is_whole() and amount("1.25e2").to_int() == 125

test "JSON may give an exponent in a number or in a string" {
  expect json.decode<Quantity>(each("1e-7", `"1e-7"`)) == Quantity(1, 10_000_000)
  expect "{json.decode<Quantity>("1.2345678901234567e-05")}" == "0.000012345678901234567"
  expect "{json.decode<Quantity>("1e+23")}" == "1" + "0".repeat(23)
}

test "an exponent may be from -400 to 400" {
  expect reprinted("1e400") == "1" + "0".repeat(400)
  expect amount("1e400").mul(amount("1e-400")) == Quantity(1)

  // No float holds these.
  expect json.decode<Quantity>("1e400") == amount("1e400")
  expect json.decode<Quantity>("1e-400") == amount("1e-400")
}

test "leading zeros in an exponent don't matter" {
  zeros = "0".repeat(each(50, 10_000))
  expect amount("1e{zeros}2") == Quantity(100) and amount("1e-{zeros}2") == Quantity(1, 100)
  expect json.decode<Quantity>("1e+{zeros}2") == Quantity(100)
  expect_refused("1e{zeros}401")
}

fn expect_refused(text: Str) {
  expect Quantity.read(text) is none
  expect json.try_decode<Quantity>(text) is none
  expect json.try_decode<Quantity>(json.quote(text)) is none
}

test "any other exponent is refused" {
  expect_refused(each("1e401", "1e-401", "0e401", "0e-401", "1e999999999"))
}

test "an exponent is refused at and beyond the limits of an Int" {
  expect_refused(each("1e9223372036854775807", "1e-9223372036854775808", "1e18446744073709551617"))
}

test "an exponent of a million digits is refused" { expect_refused("1e" + "9".repeat(1_000_000)) }

test "a malformed exponent is refused" {
  expect_refused(each("e5", ".e5", "1e", "1e+", "1e+-2", "1e2.5", "1e2e3", "1E2e3", "1e1_0", "1e٢"))
}

test "a space, a leading sign and a fraction are refused with an exponent" {
  expect_refused(each("1e 2", "1 e2", "+1e2", "-1e2", "1e2/3", "1/2e3"))
}

test "JSON refuses an exponent as it does other bad text" {
  _ = json.decode<Quantity>(each("1e401", `"1e401"`, `"lots"`)) catch e {
    expect "{e}".contains("must be a quantity, such as 12, 0.25 or 1/3")
    return
  }

  panic("it wasn't refused")
}

test "a plan is exact with quantities that have exponents" {
  per_board = json.decode<Quantity>("5e-05")
  bill = Bill<Text>.new([Edge { parent: "board", child: "solder", quantity: per_board }])
  var request = Request<Text>()
  request.add_demand("board", amount("3e4"))
  request.add_stock("solder", amount("2e-1"))
  request.set_batch_size("solder", amount("5e-1"))

  solder = bill.plan(request)["solder"]
  expect solder.gross == amount("1.5") and solder.supply.net == amount("1.3")
  expect solder.supply.planned == amount("1.5") and solder.supply.left_over == amount("0.2")
}

type Digit = Int where 0 <= it <= 9
type Exponent = Int where -400 <= it <= 400

fn spelled(digits: [Digit]) -> Text { digits.map(digit => "{digit}").join("") }

// Writes a number out in full as one would by hand, by moving its point, with no arithmetic.
fn in_full(units: Str, decimals: Str, exponent: Exponent) -> Text {
  zeros = "0".repeat(exponent.abs())
  digits = "{zeros}{units}{decimals}{zeros}"
  point = zeros.size + units.size + exponent
  "{digits[..point]}.{digits[point..]}"
}

test in_full {
  "12", "5", 3  => "00012500.0"
  "12", "5", -3 => "00.0125000"
}

test "every exponent gives the quantity that's written out in full" {
  for exponent in -400..=400 {
    full = amount(in_full("62", "50", exponent))
    expect amount("62.50e{exponent}") == full
    expect json.decode<Quantity>("62.50e{exponent}") == full
    expect amount("{full}") == full and not "{full}".lower_ascii().has('e')
  }
}

test "any number gives the quantity that's written out in full" (
  before: [Digit],
  after: [Digit],
  exponent: Exponent,
  width: u8,
) {
  (units, decimals) = (spelled(before), spelled(after))
  point = if decimals.is_empty() { each("", ".") } else { "." }
  sign = if exponent < 0 { "-" } else { each("", "+") }
  written = "{units}{point}{decimals}{each("e", "E")}{sign}{exponent.abs().zero_pad(width)}"
  if units.is_empty() and decimals.is_empty() { return expect_refused(written) }

  full = amount(in_full(units, decimals, exponent))
  expect amount(written) == full
  expect json.decode<Quantity>(json.quote(written)) == full
}

test "a number of thousands of digits may have an exponent" {
  (units, decimals) = ("7".repeat(6_000), "3".repeat(6_000))
  exponent = each(-400, 400)
  expect amount("{units}.{decimals}e{exponent}") == amount(in_full(units, decimals, exponent))
}

test "the limit is on the exponent as it's written, and not on the amount" {
  expect amount("0.{"0".repeat(400)}1e400") == Quantity(1, 10)
  expect reprinted("1000e400") == "1" + "0".repeat(403)
  expect_refused(each("0.001e401", "1000e-401"))
}

test "a float's extremes are read exactly from JSON" {
  expect json.decode<Quantity>("5e-324") == amount(in_full("5", "", -324))
  expect json.decode<Quantity>("1.7976931348623157e+308")
    == amount(in_full("1", "7976931348623157", 308))
}

data Row is json.Json { part: Text, quantity: Quantity }

test "a file's rows may have exponents, however the file is read" {
  file = `[{"quantity":1.2345678901234567e-05,"part":"solder"},{"part":"tin","quantity":1E+400}]`
  expected = [amount("0.000012345678901234567"), amount("1" + "0".repeat(400))]
  expect json.decode<List<Row>>(file).map(row => row.quantity) == expected
  expect json.parse(file).root().decode<List<Row>>().map(row => row.quantity) == expected
  tree = json.parse(file).root().tree()
  expect tree.root().decode<List<Row>>().map(row => row.quantity) == expected
}

// Says whether a text has the form of a quantity, going by README.md and not by the code.
fn is_quantity(text: Str) -> Bool {
  if text.cut('/') is (top, some(bottom)) {
    return is_digits(top) and is_digits(bottom) and not bottom.trim_chars("0").is_empty()
  }

  lower = text.lower_ascii()
  (number, exponent) = lower.cut('e')
  if number.count(".") > 1 or not is_digits(number.replace(".", "")) { return false }
  signed = exponent else return true
  digits = signed.strip_prefix("+") else signed.strip_prefix("-") else signed
  significant = digits.trim_start_chars("0")
  is_digits(digits) and (significant.size < 3 or (significant.size == 3 and significant <= "400"))
}

fn is_digits(text: Str) -> Bool {
  not text.is_empty() and text.bytes.all(byte => byte.is_digit())
}

test "every text of up to five characters is read just if it has the form of a quantity" {
  var texts: List<Text> = [""]
  for _ in 0..5 {
    texts = texts.flat_map(start => "04.eE+-/ ".char_list().map(next => "{start}{next}"))
    expect texts.filter(text => (Quantity.read(text) is not none) != is_quantity(text)) == []
  }
}
