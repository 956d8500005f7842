import ./helpers { Denominator, ratio }

expect ratio(1, 10).plus(ratio(2, 10)) == ratio(3, 10)
expect ratio(1, 3).plus(ratio(-1, 3)) == Fraction.zero()
expect ratio(1, 3).minus(ratio(1, 2)) == ratio(-1, 6)
expect ratio(-2, 3).times(ratio(9, 4)) == ratio(-3, 2)
expect ratio(7, 2).over(7) == ratio(1, 2)
expect sum([ratio(1, 2), ratio(1, 3), ratio(1, 6)]) == ratio(1, 1)
expect sum([]) == Fraction.zero()
expect ratio(-1, 2).is_below(ratio(-1, 3))
expect not ratio(1, 2).is_below(ratio(2, 4))
expect ratio(-3, 2).is_multiple_of(ratio(1, 6))
expect not ratio(1, 6).is_multiple_of(ratio(1, 3))

test "a fraction is in lowest terms" (numerator: i16, denominator: Denominator) {
  common = Int(numerator).gcd(denominator)
  fraction = ratio(numerator, denominator)
  expect fraction.numerator.to_int() == Int(numerator) / common
  expect fraction.denominator.to_int() == denominator / common
}

test "a product can outgrow a machine's integers" {
  largest = ratio(Int.max_value(), 1)
  cube = largest.times(largest).times(largest)
  expect cube.over(Int.max_value()).over(Int.max_value()) == largest
}
