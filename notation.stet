// What amount a text stands for, which is what reading is proved against. Nothing here is compiled.

import big { power }
import ./fraction { Fraction, whole }

// Returns none for a text that isn't a quantity.
pub spec fn amount_of(text: [u8]) -> Fraction? {
  if text.find('/') is some(slash) {
    (top, bottom) = (text[..slash], text[slash + 1..])
    if not is_digits(top) or not is_digits(bottom) or value_of_digits(bottom, 10) == 0 {
      return none
    }

    return Fraction { top: value_of_digits(top, 10), bottom: value_of_digits(bottom, 10) }
  }

  mark = text.find_in(ascii_set("eE")) else return decimal_of(text)
  number = try decimal_of(text[..mark])
  exponent = try exponent_of(text[mark + 1..])
  number.times(scale_of(exponent))
}

// Digits with at most one point, which may come first or last.
pub spec fn decimal_of(text: [u8]) -> Fraction? {
  opaque

  claim if result is some(number) { number.bottom > 0 }

  point = text.find('.') else text.size
  decimals = text[min(point + 1, text.size)..]
  digits = text[..point] + decimals
  if not is_digits(digits) { return none }
  Fraction { top: value_of_digits(digits, 10), bottom: power(10, decimals.size) }
}

// Any number of digits, after an optional sign.
pub spec fn exponent_of(text: [u8]) -> Int? {
  opaque

  exponent = try parsed_int(text)
  if -400 <= exponent <= 400 { exponent } else { none }
}

// Ten to this power.
pub spec fn scale_of(exponent: Int) -> Fraction {
  opaque

  claim result.bottom > 0

  if exponent >= 0 { return whole(power(10, exponent)) }
  Fraction { top: 1, bottom: power(10, -exponent) }
}

spec fn is_digits(text: [u8]) -> Bool {
  text.size > 0 and every byte in text { '0' <= byte <= '9' }
}
