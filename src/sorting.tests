import ./helpers { ratio }

test "fractions are put in the order that whole numbers sort in" (numbers: List<i8>) {
  expect in_rising_order(numbers.map(number => ratio(number, 1)))
    == numbers.sorted().map(number => ratio(number, 1))
}
