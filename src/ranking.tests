import ./helpers { ratio }

fn merit(thirds: Int, tie_breaks: List<Int> = []) -> Merit? {
  Merit { points: ratio(thirds, 3), tie_breaks }
}

expect positions([]) == []
expect positions([merit(-1), merit(5), merit(9), merit(5)]) == [4, 2, 1, 2]
expect positions([none, merit(1), none, merit(2)]) == [none, 2, none, 1]

test "a tie-break only separates equal points" {
  expect positions([merit(1, [1, 1]), merit(2, [3, 1]), merit(2, [2, 9]), merit(2, [2, 8])])
    == [4, 3, 2, 1]
}

// With so few values, ties are common.
type Few = Int where -1 <= it <= 1

test "a position is one more than the number who are better" (entries: List<(Few, Few, Few)?>) {
  merits = entries.map(entry => if entry is some((a, b, c)) { merit(-a, [b, c]) } else { none })
  expect positions(merits) == entries.map(entry => {
    entry.map(own => 1 + entries.count(other => other is some(given) and given < own))
  })
}
