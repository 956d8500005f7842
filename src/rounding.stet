// Rounds to hundredths. Every mode says what happens to exact halves and to negative values.
import big { Integer }
import ./fraction { Fraction, Ratio }

// A mode that begins with "half" goes to the nearest hundredth, and only an exact half goes the way
// that it names.
pub table Mode        | word: Str {
  half_away_from_zero | "half-away-from-zero"
  half_toward_zero    | "half-toward-zero"
  half_ceiling        | "half-ceiling"
  half_floor          | "half-floor"
  half_even           | "half-even"
  away_from_zero      | "away-from-zero"
  toward_zero         | "toward-zero"
  ceiling             | "ceiling"
  floor               | "floor"
}

// Whether `mode` takes `exact` to this many hundredths.
pub spec fn rounds_to_hundredths(exact: Ratio, mode: Mode, hundredths: Int) -> Bool {
  // These are scaled so that `unit` stands for one hundredth.
  unit = exact.bottom
  gain = hundredths * unit - 100 * exact.top
  growth = if exact.top < 0 { -gain } else { gain }
  -unit < gain < unit and match mode {
    :half_away_from_zero => -unit < 2 * growth <= unit
    :half_toward_zero => -unit <= 2 * growth < unit
    :half_ceiling => -unit < 2 * gain <= unit
    :half_floor => -unit <= 2 * gain < unit
    :half_even => -unit < 2 * gain < unit or (-unit <= 2 * gain <= unit and hundredths % 2 == 0)
    :away_from_zero => growth >= 0
    :toward_zero => growth <= 0
    :ceiling => gain >= 0
    :floor => gain <= 0
  }
}

pub spec fn rounds_to(exact: Ratio, mode: Mode, rounded: Ratio) -> Bool {
  any hundredths: Integer {
    rounds_to_hundredths(exact, mode, hundredths.value())
      and rounded.equals(Ratio { top: hundredths.value(), bottom: 100 })
  }
}

pub fn round(exact: Fraction, mode: Mode) -> Fraction {
  claim rounds_to(exact.value(), mode, result.value())

  Fraction(count_hundredths(exact, mode), Integer.from_int(100))
}

fn count_hundredths(exact: Fraction, mode: Mode) -> Integer {
  claim rounds_to_hundredths(exact.value(), mode, result.value())

  division = exact.numerator.mul_int(100).div_rem_floor(exact.denominator)
    else panic("a denominator isn't zero")
  below = division.quotient
  if division.remainder.is_zero() { return below }

  is_positive = exact.numerator.sign() > 0
  versus_half = division.remainder.mul_int(2).compare(exact.denominator)
  is_past_half = versus_half > 0
  is_half = versus_half == 0
  goes_up = match mode {
    :half_away_from_zero => is_past_half or (is_half and is_positive)
    :half_toward_zero => is_past_half or (is_half and not is_positive)
    :half_ceiling => is_past_half or is_half
    :half_floor => is_past_half
    :half_even => is_past_half or (is_half and below.magnitude.is_odd())
    :away_from_zero => is_positive
    :toward_zero => not is_positive
    :ceiling => true
    :floor => false
  }

  if goes_up { below.add_int(1) } else { below }
}

// Rounding never puts a lower value ahead of a higher one, though it can make them tie.
pub proof fn rounding_keeps_order(
  low: Ratio,
  high: Ratio,
  mode: Mode,
  low_count: Int,
  high_count: Int,
) {
  require not high.is_below(low)
  require rounds_to_hundredths(low, mode, low_count), rounds_to_hundredths(high, mode, high_count)
  claim low_count <= high_count

  // Put both values over one denominator, which doesn't change how either rounds.
  rounds_alike_when_scaled(low, high.bottom, mode, low_count)
  rounds_alike_when_scaled(high, low.bottom, mode, high_count)  // likewise

  // Then only their numerators have to be compared.
  keeps_order_over_one_denominator(
    low.top * high.bottom,
    high.top * low.bottom,
    low.bottom * high.bottom,
    mode,
    low_count,
    high_count,
  )
}

proof fn rounds_alike_when_scaled(exact: Ratio, factor: Int, mode: Mode, count: Int) {
  require factor > 0, rounds_to_hundredths(exact, mode, count)
  claim rounds_to_hundredths(
    Ratio { top: exact.top * factor, bottom: exact.bottom * factor },
    mode,
    count,
  )
}

proof fn keeps_order_over_one_denominator(
  low: Int,
  high: Int,
  bottom: Int,
  mode: Mode,
  low_count: Int,
  high_count: Int,
) {
  require low <= high, bottom > 0
  require rounds_to_hundredths(Ratio { top: low, bottom }, mode, low_count)
  require rounds_to_hundredths(Ratio { top: high, bottom }, mode, high_count)
  claim low_count <= high_count
}
