// Reads fractions from text and writes them as text. Neither direction rounds.
import big { Integer, Nat }
import system
import ./fraction { Fraction }
import ./notation { meaning, spells, unsigned_meaning }

const preview_places = 4

// Reads a number such as 3, -0.25 or +2/3.
pub fn read(text: Str) -> Fraction? {
  claim (result is none) == (meaning(text) is none)
  claim if result is some(number) { spells(text, number) }

  is_negative = text.starts_with("-")
  unsigned = if is_negative { text.trim_prefix("-") } else { text.trim_prefix("+") }
  (numerator, denominator) = try read_unsigned(unsigned)
  if denominator.is_zero() { return none }
  Fraction(Integer.from_sign_and_magnitude(is_negative, numerator), denominator.to_integer())
}

// Returns the numerator and the denominator.
fn read_unsigned(text: Str) -> (Nat, Nat)? {
  claim match unsigned_meaning(text) {
    some(meant) =>
      result is some((top, bottom)) and top.value() == meant.top and bottom.value() == meant.bottom
    none => if result is some((_, bottom)) { bottom.value() == 0 }
  }

  if text.cut('/') is (top, some(bottom)) { return (try read_digits(top), try read_digits(bottom)) }
  (whole, some(places)) = text.cut('.') else return (try read_digits(text), Nat.from_u64(1))
  if whole.is_empty() or places.is_empty() { return none }
  proof notation.digits_join(whole, places)
  (try read_digits("{whole}{places}"), power_of_ten(places.size))
}

fn read_digits(text: Str) -> Nat? { Nat.parse_decimal(text, system.no_limit) }

fn power_of_ten(exponent: Size) -> Nat { Nat.from_u64(10).pow(exponent) }

// Writes a decimal with at least `min_places` places, or a fraction such as 7/3 if the decimal
// would never end.
pub fn write(value: Fraction, min_places: Size) -> Text {
  exact_decimal(value, min_places) else "{value.numerator}/{value.denominator}"
}

// Does what `write` does, and follows a fraction with the start of its decimal: 7/3 (2.3333...).
pub fn write_with_preview(value: Fraction, min_places: Size) -> Text {
  exact_decimal(value, min_places)
    else "{write(value, min_places)} ({expand(value, preview_places).text}...)"
}

fn exact_decimal(value: Fraction, min_places: Size) -> Text? {
  // A decimal that ends needs no more places than its denominator has bits.
  places = max(value.denominator.magnitude.bit_length(), min_places)
  decimal = expand(value, places)
  if not decimal.is_complete { return none }

  var end = decimal.text.size
  shortest = end - (places - min_places)
  while end > shortest and decimal.text[end - 1] == '0' { end -= 1 }
  decimal.text[..end].trim_suffix(".")
}

type Expansion { text: Text, is_complete: Bool }

// Writes a decimal as far as the given place.
fn expand(value: Fraction, places: Size) -> Expansion {
  scaled = value.numerator.magnitude.mul(power_of_ten(places))
  division = scaled.div_rem(value.denominator.magnitude) else panic("a denominator isn't zero")
  digits = division.quotient.decimal().pad_start(places + 1, '0')
  point = digits.size - places
  sign = if value.numerator.negative { "-" } else { "" }
  Expansion {
    text: "{sign}{digits[..point]}.{digits[point..]}",
    is_complete: division.remainder.is_zero(),
  }
}
