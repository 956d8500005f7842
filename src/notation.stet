// What a written number means, for the claims about reading and printing. None of this is run.
import big { power }
import ./fraction { Fraction, Ratio }

// Whether `text` is a number, and exactly this one.
pub spec fn spells(text: [u8], number: Fraction) -> Bool {
  meaning(text) is some(meant) and meant.equals(number.value())
}

// Returns none unless `text` is a whole number, a decimal or a fraction, with at most one sign.
pub spec fn meaning(text: [u8]) -> Ratio? {
  if text.starts_with("+") { return unsigned_meaning(text[1..]) }
  if not text.starts_with("-") { return unsigned_meaning(text) }
  size = try unsigned_meaning(text[1..])
  Ratio { top: -size.top, bottom: size.bottom }
}

pub spec fn unsigned_meaning(text: [u8]) -> Ratio? {
  if text.cut('/') is (top, some(bottom)) {
    if not is_digits(top) or not is_digits(bottom) or base_ten(bottom) == 0 { return none }
    return Ratio { top: base_ten(top), bottom: base_ten(bottom) }
  }

  if text.cut('.') is (whole, some(places)) {
    if not is_digits(whole) or not is_digits(places) { return none }
    part = Ratio { top: base_ten(places), bottom: power(10, places.size) }
    return Ratio { top: base_ten(whole), bottom: 1 }.plus(part)
  }

  if is_digits(text) { Ratio { top: base_ten(text), bottom: 1 } } else { none }
}

pub spec fn is_digits(text: [u8]) -> Bool {
  text.size > 0 and every c in text { '0' <= c <= '9' }
}

pub spec fn base_ten(digits: [u8]) -> Int { value_of_digits(digits, 10) }

// Writing more digits after a number moves its own digits up by that many places.
pub proof fn digits_join(front: [u8], back: [u8]) {
  claim base_ten(front + back) == base_ten(front) * power(10, back.size) + base_ten(back)

  if back.size > 0 { digits_join(front, back[..back.size - 1]) }
}
