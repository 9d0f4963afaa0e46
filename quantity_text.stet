// Reads and writes quantities as text.

part of quantity

// This covers every 64-bit float. With no limit, "1e999999999" would ask for a billion digits.
type Exponent = Int where -400 <= it <= 400

const exponent_marks = ascii_set("eE")

pub Quantity is Shown, FromText {
  is_number = true  // JSON may give it as a number, too.
  misfit = "must be a quantity, such as 12, 0.25 or 1/3"

  // Writes the exact value: as a decimal if it has one, and otherwise as a fraction.
  fn text(self) -> Text {
    if @is_whole() { return @numerator.decimal() }

    // A decimal's denominator has only twos and fives in it, and fewer of each than it has bits.
    places = @denominator.bit_length()
    is_decimal =
      ten_to_the(places).div_rem(@denominator) is some(split) and split.remainder.is_zero()
    if not is_decimal { return "{@numerator}/{@denominator}" }
    @to_fixed(places, :down).trim_end_chars("0")
  }

  // Reads "12", "0.25", ".25", "5e-05" or "1/3". Returns none for anything else, such as a leading
  // sign, a space or a comma, which is a decimal point in some countries and groups thousands in
  // others.
  fn read(text: Str) -> Quantity? {
    claim (result is none) == (amount_of(text) is none)
    claim if result is some(made) and amount_of(text) is some(meant) { made.value().equals(meant) }

    if text.cut('/') is (top, some(bottom)) {
      return Quantity.from_big(try read_digits(top), try read_digits(bottom))
    }

    prove text.bytes.find_in(exponent_marks) == text.bytes.find_in(ascii_set("eE"))
    mark = text.bytes.find_in(exponent_marks) else return read_decimal(text)

    // The exponent comes first, so that a bad one is refused at once, even after a long number.
    exponent = try read_exponent(text[mark + 1..])
    number = try read_decimal(text[..mark])
    scale = power_of_ten(exponent)
    scaled = number.mul(scale)
    proof if decimal_of(text[..mark]) is some(meant) {
      fraction.same_product(
        scaled.value(),
        number.value(),
        meant,
        scale.value(),
        scale_of(exponent),
      )
    }

    scaled
  }
}

// Rounds to this many decimal places, for display.
pub fn Quantity.to_fixed(self, places: Size, rounding: Round) -> Text {
  scaled = @numerator.mul(ten_to_the(places)).to_integer()
  rounded =
    scaled.div_rounded(@denominator.to_integer(), rounding) else panic("a denominator isn't zero")
  digits = rounded.decimal().pad_start(places + 1, '0')
  if places == 0 { return digits }
  "{digits.first_bytes(digits.size - places)}.{digits.last_bytes(places)}"
}

// Reads a whole number or a decimal.
fn read_decimal(text: Str) -> Quantity? {
  claim (result is none) == (decimal_of(text) is none)
  claim if result is some(made) and decimal_of(text) is some(meant) { made.value().equals(meant) }

  (units, after_point) = text.cut('.')
  decimals = after_point else ""
  Quantity.from_big(try read_digits("{units}{decimals}"), ten_to_the(decimals.size))
}

// Reads an optional sign and then digits, which may have any number of leading zeros.
fn read_exponent(text: Str) -> Exponent? {
  claim result == exponent_of(text)

  Exponent.of(try text.to_int())
}

fn power_of_ten(exponent: Exponent) -> Quantity {
  claim result.value().equals(scale_of(exponent))

  reduced(ten_to_the(max(exponent, 0)), ten_to_the(max(-exponent, 0)))
}

// A quantity has no upper limit, so whatever was written has to be readable.
fn read_digits(digits: Str) -> Nat? { Nat.parse_decimal(digits, system.no_limit) }

fn ten_to_the(exponent: Size) -> Nat { Nat.from_u64(10).pow(exponent) }
