import ./helpers { Denominator, ratio }

expect read("8.25") == ratio(33, 4)
expect read("-0.05") == ratio(-1, 20)
expect read("+3") == ratio(3, 1)
expect read("010") == ratio(10, 1)
expect read("-4/6") == ratio(-2, 3)
expect read("-0") == ratio(0, 1)

test "anything else isn't a number" {
  expect read(each("", "-", ".", "5.", ".5", "8,25", "1.2.3", "1e3", "1_000", " 1", "½")) is none
}

test "a number has one sign, at its start" {
  expect read(each("--1", "-+1", "+-1", "++1", "1.-5", "1/-2", "1-")) is none
}

test "a fraction has two whole numbers, and doesn't divide by zero" {
  expect read(each("1/0", "0/00", "1/", "/2", "1/2/3", "1.5/2", "1/2.5")) is none
}

expect write(ratio(100, 1), 0) == "100"
expect write(ratio(100, 1), 2) == "100.00"
expect write(ratio(0, 1), 0) == "0"
expect write(ratio(17, 2), 0) == "8.5"
expect write(ratio(-1, 20), 2) == "-0.05"
expect write(ratio(1, 1024), 2) == "0.0009765625"
expect write(ratio(-7, 3), 2) == "-7/3"
expect write_with_preview(ratio(1, 8), 2) == "0.125"
expect write_with_preview(ratio(2, 3), 2) == "2/3 (0.6666...)"
expect write_with_preview(ratio(-1, 30_000), 2) == "-1/30000 (-0.0000...)"

test "what's written reads back the same" (numerator: Int, denominator: Denominator) {
  value = ratio(numerator, denominator)
  expect read(write(value, each(0, 2))) == value
}

test "a long number keeps every digit" {
  text = "-{"123".repeat(2000)}.{"0".repeat(100)}1"
  expect read(text).map(value => write(value, 2)) == text
}

test "a decimal that ends is written as one, with no needless zeros" (twos: u8, fives: u8) {
  denominator = Integer.from_int(2).pow(twos).mul(Integer.from_int(5).pow(fives))
  (whole, places) = write(Fraction(Integer.from_int(3), denominator), 2).cut('.')
  expect whole.parse_digits(10) is not none
  expect places?.size == max(Int(max(twos, fives)), 2)
}
