import ./helpers { ratio }

// Rounds these thousandths, and returns the results in hundredths.
fn rounded(mode: Mode) -> List<Int> {
  [121, 125, 129, 135, -121, -125, -129, -135].map(thousandths => {
    hundredths = round(ratio(thousandths, 1000), mode).times(ratio(100, 1))
    expect hundredths.denominator.to_int() == 1
    hundredths.numerator.to_int() else panic("it's small")
  })
}

expect rounded(:half_away_from_zero) == [12, 13, 13, 14, -12, -13, -13, -14]
expect rounded(:half_toward_zero) == [12, 12, 13, 13, -12, -12, -13, -13]
expect rounded(:half_ceiling) == [12, 13, 13, 14, -12, -12, -13, -13]
expect rounded(:half_floor) == [12, 12, 13, 13, -12, -13, -13, -14]
expect rounded(:half_even) == [12, 12, 13, 14, -12, -12, -13, -14]
expect rounded(:away_from_zero) == [13, 13, 13, 14, -13, -13, -13, -14]
expect rounded(:toward_zero) == [12, 12, 12, 13, -12, -12, -12, -13]
expect rounded(:ceiling) == [13, 13, 13, 14, -12, -12, -12, -13]
expect rounded(:floor) == [12, 12, 12, 13, -13, -13, -13, -14]

// As a float, 1.005 is a little less than a half.
expect round(ratio(1005, 1000), :half_away_from_zero) == ratio(101, 100)
expect round(ratio(-1, 300), :half_away_from_zero) == Fraction.zero()

test "a whole number of hundredths is left alone" (hundredths: Int, mode: Mode) {
  expect round(ratio(hundredths, 100), mode) == ratio(hundredths, 100)
}
