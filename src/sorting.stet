// Sorts fractions, and searches those that are sorted.
import ./fraction { Fraction }

pub spec fn is_rising(numbers: [Fraction]) -> Bool {
  numbers.sorted((a, b) => a.value().is_below(b.value()))
}

pub spec fn none_above(lower: [Fraction], higher: [Fraction]) -> Bool {
  every low in lower {
    every high in higher { not high.value().is_below(low.value()) }
  }
}

// A merge sort. std's sort only promises an order if its comparison is proved to return, which one
// that multiplies big integers isn't.
pub fn in_rising_order(take numbers: List<Fraction>) -> List<Fraction> {
  claim is_permutation(result, old numbers) and is_rising(result)

  if numbers.size < 2 { return numbers }
  second_half = numbers.split_off(numbers.size / 2)
  merge(in_rising_order(numbers), in_rising_order(second_half))
}

fn merge(take first: List<Fraction>, take second: List<Fraction>) -> List<Fraction> {
  proved require is_rising(first), is_rising(second)
  claim is_permutation(result, old first + old second) and is_rising(result)

  var falling = List<Fraction>()
  falling.reserve(first.size + second.size)
  while take_highest(edit first, edit second) is some(number) {
    invariant is_permutation(first + second + falling, old first + old second)
    invariant is_rising(first), is_rising(second), is_rising(falling.reversed())
    invariant none_above(first, falling), none_above(second, falling)

    falling.push(number)
  }

  falling.reverse()
  falling
}

// Removes the highest number that's in either list. Returns none if both are empty.
fn take_highest(edit first: List<Fraction>, edit second: List<Fraction>) -> Fraction? {
  proved require is_rising(first), is_rising(second)
  claim is_rising(first), is_rising(second)
  claim match result {
    some(number) => is_permutation(first + second + [number], old first + old second)
      and none_above(first, [number])
      and none_above(second, [number])
    none =>
      (old first).is_empty() and (old second).is_empty() and first.is_empty() and second.is_empty()
  }

  a = first.last() else return second.pop()
  b = second.last() else return first.pop()
  prove every number in first + second {
    if b.value().is_below(a.value()) {
      not a.value().is_below(number.value())
    } else {
      not b.value().is_below(number.value())
    }
  }

  if b.is_below(a) { first.pop() } else { second.pop() }
}

pub spec fn number_above(number: Fraction, numbers: [Fraction]) -> Int {
  numbers.count(other => number.value().is_below(other.value()))
}

pub fn count_above(number: Fraction, rising: [Fraction]) -> Int {
  proved require is_rising(rising)
  claim result == number_above(number, rising)

  // std's binary search has the same need as its sort, of a comparison that's proved to return.
  var low = 0, high = rising.size
  while low < high {
    invariant 0 <= low <= high <= rising.size
    invariant every at in 0..low { not number.value().is_below(rising[at].value()) }
    invariant every at in high..rising.size { number.value().is_below(rising[at].value()) }

    middle = (low + high) / 2
    if number.is_below(rising[middle]) { high = middle } else { low = middle + 1 }
  }

  rising.size - low
}

// Counting the numbers above each of a list's own tells how they compare.
pub proof fn counts_keep_order(first: Fraction, second: Fraction, numbers: [Fraction]) {
  require numbers.has(first), numbers.has(second)
  claim second.value().is_below(first.value())
    == (number_above(first, numbers) < number_above(second, numbers))
  claim second.value().equals(first.value())
    == (number_above(first, numbers) == number_above(second, numbers))
}
