// Reads fractions from text and writes them as text. Neither direction rounds.
import big { Integer, Nat, power }
import system
import ./fraction { Fraction, Ratio }
import ./notation {
  base_ten, decimal_value, is_digits, is_mixed_number, meaning, only_digits, signed, spells,
  spells_with_preview, unsigned_meaning,
}

const preview_places = 4

// Reads a number such as 3, -0.25 or +2/3.
pub fn read(text: Str) -> Fraction? {
  claim (result is none) == (meaning(text) is none)
  claim if result is some(number) { spells(text, number) }

  is_negative = text.starts_with("-")
  unsigned = if is_negative { text.trim_prefix("-") } else { text.trim_prefix("+") }
  (numerator, denominator) = try read_unsigned(unsigned)
  if denominator.is_zero() { return none }
  Fraction(Integer.from_sign_and_magnitude(is_negative, numerator), denominator.to_integer())
}

// Reads a number that's only digits, after any sign.
pub fn read_whole(text: Str) -> Integer? {
  claim if result is some(number) {
    meaning(text) is some(meant) and meant.equals(Ratio { top: number.value(), bottom: 1 })
  }

  is_negative = text.starts_with("-")
  digits = if is_negative { text.trim_prefix("-") } else { text.trim_prefix("+") }
  Integer.from_sign_and_magnitude(is_negative, try read_digits(digits))
}

// If two words in a row could be taken for one number, as 7 1/2 could, returns that number.
pub fn read_mixed(first: Str, second: Str) -> Fraction? {
  claim (result is not none) == is_mixed_number(first, second)

  if not second.has('/') or first.has('/') or first.has('.') { return none }
  (top, bottom) = try read_unsigned(second)
  if top.compare(bottom) >= 0 { return none }
  whole = try read(first)
  part = Fraction(top.to_integer(), bottom.to_integer())
  if first.starts_with("-") { whole.minus(part) } else { whole.plus(part) }
}

// Returns the numerator and the denominator.
fn read_unsigned(text: Str) -> (Nat, Nat)? {
  claim match unsigned_meaning(text) {
    some(meant) =>
      result is some((top, bottom)) and top.value() == meant.top and bottom.value() == meant.bottom
    none => if result is some((_, bottom)) { bottom.value() == 0 }
  }

  if text.cut('/') is (top, some(bottom)) { return (try read_digits(top), try read_digits(bottom)) }
  (whole, some(places)) = text.cut('.') else return (try read_digits(text), Nat.from_u64(1))
  if whole.is_empty() or places.is_empty() { return none }
  proof notation.digits_join(whole, places)
  (try read_digits("{whole}{places}"), power_of_ten(places.size))
}

fn read_digits(text: Str) -> Nat? { Nat.parse_decimal(text, system.no_limit) }

fn power_of_ten(exponent: Size) -> Nat { Nat.from_u64(10).pow(exponent) }

// Writes a decimal with at least `min_places` places, or a fraction such as 7/3 if the decimal
// would never end.
pub fn write(value: Fraction, min_places: Size) -> Text {
  claim spells(result, value)

  exact_decimal(value, min_places) else as_fraction(value)
}

// Nothing is lost on the way out and back in, so no two numbers are written alike.
pub proof fn reads_back(value: Fraction, min_places: Size) {
  claim if read(write(value, min_places)) returns again { again == value }

  if read(write(value, min_places)) is some(again) { again.equals_by_value(value) }
}

// Does what `write` does, and follows a fraction with the start of its decimal: 7/3 (2.3333...).
pub fn write_with_preview(value: Fraction, min_places: Size) -> Text {
  claim spells_with_preview(result, value)

  if exact_decimal(value, min_places) is some(text) { return text }
  preview = expand(value, preview_places)
  "{as_fraction(value)} ({join_decimal(value.numerator.negative, preview.whole, preview.places)}...)"
}

fn as_fraction(value: Fraction) -> Text {
  claim spells(result, value)

  unsigned = "{value.numerator.magnitude.decimal()}/{value.denominator.magnitude.decimal()}"
  with_sign(value.numerator.negative, unsigned)
}

fn exact_decimal(value: Fraction, min_places: Size) -> Text? {
  claim if result is some(text) { spells(text, value) }

  // A decimal that ends needs no more places than its denominator has bits.
  Expansion { whole, places, is_complete } =
    expand(value, max(value.denominator.magnitude.bit_length(), min_places))
  if not is_complete { return none }

  var end = places.size
  while end > min_places and places[end - 1] == '0' {
    // The digits that are left still have the whole value.
    invariant decimal_value(whole, places[..end]).equals(without_sign(value))

    proof notation.last_zero_adds_nothing(whole, places[..end], without_sign(value))
    end -= 1
  }

  join_decimal(value.numerator.negative, whole, places[..end])
}

spec fn without_sign(value: Fraction) -> Ratio {
  Ratio { top: value.numerator.magnitude.value(), bottom: value.denominator.value() }
}

// The digits before and after the point, with no sign.
type Expansion { whole: Text, places: Text, is_complete: Bool }

// Works out a decimal as far as the given place.
fn expand(value: Fraction, place_count: Size) -> Expansion {
  spec exact = without_sign(value)
  spec found = decimal_value(result.whole, result.places)
  claim is_digits(result.whole) and only_digits(result.places) and result.places.size == place_count
  claim found.top == exact.top * power(10, place_count) / exact.bottom
  claim result.is_complete == found.equals(exact)

  scaled = value.numerator.magnitude.mul(power_of_ten(place_count))
  division = scaled.div_rem(value.denominator.magnitude) else panic("a denominator isn't zero")
  digits = padded_digits(division.quotient, place_count + 1)
  point = digits.size - place_count
  proof notation.digits_join(digits[..point], digits[point..])
  Expansion {
    whole: digits[..point],
    places: digits[point..],
    is_complete: division.remainder.is_zero(),
  }
}

fn padded_digits(number: Nat, width: Int) -> Text {
  claim is_digits(result) and result.size >= width and base_ten(result) == number.value()

  digits = number.decimal()
  spec zeros = repeated_byte('0', width - digits.char_count())
  proof notation.zeros_are_zero(zeros)
  proof notation.digits_join(zeros, digits)
  digits.pad_start(width, '0')
}

fn join_decimal(is_negative: Bool, whole: Str, places: Str) -> Text {
  proved require is_digits(whole), only_digits(places)
  claim meaning(result) == signed(is_negative, decimal_value(whole, places))

  with_sign(is_negative, if places.is_empty() { "{whole}" } else { "{whole}.{places}" })
}

fn with_sign(is_negative: Bool, unsigned: Str) -> Text {
  claim if unsigned_meaning(unsigned) is some(size) { meaning(result) == signed(is_negative, size) }

  if is_negative { "-{unsigned}" } else { unsigned }
}
