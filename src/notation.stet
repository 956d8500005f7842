// What a written number means, for the claims about reading and printing. None of this is run.
import big { power }
import ./fraction { Fraction, Ratio }

// Whether `text` is a number, and exactly this one.
pub spec fn spells(text: [u8], number: Fraction) -> Bool {
  meaning(text) is some(meant) and meant.equals(number.value())
}

// The same, but the number may be followed by the start of its decimal: 7/3 (2.3333...).
pub spec fn spells_with_preview(text: [u8], number: Fraction) -> Bool {
  spells(text, number) or any exact: Text {
    any start: Text {
      text == exact.bytes + " (" + start.bytes + "...)"
        and spells(exact, number)
        and meaning(start) == first_four_places(number.value())
    }
  }
}

pub spec fn first_four_places(number: Ratio) -> Ratio {
  signed(number.top < 0, Ratio { top: number.top.abs() * 10_000 / number.bottom, bottom: 10_000 })
}

// Returns none unless `text` is a whole number, a decimal or a fraction, with at most one sign.
pub spec fn meaning(text: [u8]) -> Ratio? {
  if text.starts_with("+") { return unsigned_meaning(text[1..]) }
  if not text.starts_with("-") { return unsigned_meaning(text) }
  signed(true, try unsigned_meaning(text[1..]))
}

// Whether two words in a row could be taken for one number, as 7 1/2 could.
pub spec fn is_mixed_number(first: [u8], second: [u8]) -> Bool {
  has_sign = first.starts_with("+") or first.starts_with("-")
  is_digits(if has_sign { first[1..] } else { first })
    and second.has('/')
    and unsigned_meaning(second) is some(part)
    and part.top < part.bottom
}

pub spec fn signed(is_negative: Bool, size: Ratio) -> Ratio {
  if is_negative { Ratio { top: -size.top, bottom: size.bottom } } else { size }
}

pub spec fn unsigned_meaning(text: [u8]) -> Ratio? {
  if text.cut('/') is (top, some(bottom)) {
    if not is_digits(top) or not is_digits(bottom) or base_ten(bottom) == 0 { return none }
    return Ratio { top: base_ten(top), bottom: base_ten(bottom) }
  }

  if text.cut('.') is (whole, some(places)) {
    if not is_digits(whole) or not is_digits(places) { return none }
    return decimal_value(whole, places)
  }

  if is_digits(text) { Ratio { top: base_ten(text), bottom: 1 } } else { none }
}

pub spec fn decimal_value(whole: [u8], places: [u8]) -> Ratio {
  part = Ratio { top: base_ten(places), bottom: power(10, places.size) }
  Ratio { top: base_ten(whole), bottom: 1 }.plus(part)
}

pub spec fn only_digits(text: [u8]) -> Bool {
  every c in text { '0' <= c <= '9' }
}

pub spec fn is_digits(text: [u8]) -> Bool { text.size > 0 and only_digits(text) }
pub spec fn base_ten(digits: [u8]) -> Int { value_of_digits(digits, 10) }

// Writing more digits after a number moves its own digits up by that many places.
pub proof fn digits_join(front: [u8], back: [u8]) {
  claim base_ten(front + back) == base_ten(front) * power(10, back.size) + base_ten(back)

  if back.size > 0 { digits_join(front, back[..back.size - 1]) }
}

pub proof fn zeros_are_zero(digits: [u8]) {
  require every c in digits { c == '0' }
  claim base_ten(digits) == 0
}

pub proof fn last_zero_adds_nothing(whole: [u8], places: [u8], number: Ratio) {
  require places.last() == '0', decimal_value(whole, places).equals(number)
  claim decimal_value(whole, places[..places.size - 1]).equals(number)
}
