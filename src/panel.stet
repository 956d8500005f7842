// The trimmed mean of one panel's marks.
import ./fraction { Fraction, Ratio, exact_sum }

// How many marks to drop from each end.
pub data Trim { lowest: Size, highest: Size }

pub data Panel { lowest: List<Fraction>, kept: List<Fraction>, highest: List<Fraction> }

pub spec fn is_rising(marks: [Fraction]) -> Bool {
  marks.sorted((a, b) => a.value().is_below(b.value()))
}

pub spec fn none_above(lower: [Fraction], higher: [Fraction]) -> Bool {
  every low in lower {
    every high in higher { not high.value().is_below(low.value()) }
  }
}

// Whether this is what's left when `marks` are trimmed.
pub spec fn Panel.is_trim_of(self, marks: [Fraction], trim: Trim) -> Bool {
  is_permutation(@lowest + @kept + @highest, marks)
    and is_rising(@lowest + @kept + @highest)
    and @lowest.size == trim.lowest
    and @highest.size == trim.highest
    and @kept.size > 0
    and none_above(@lowest, @kept)
    and none_above(@kept, @highest)
}

pub fn Trim.marks_needed(self) -> Int { @lowest + @highest + 1 }

// Returns none if no mark would be kept. Marks are dropped by their position in sorted order and
// not by value, so a tie loses no extra ones.
pub fn Trim.apply(self, marks: [Fraction]) -> Panel? {
  claim (result is none) == (marks.size <= @lowest + @highest)
  claim if result is some(panel) { panel.is_trim_of(marks, self) }

  if marks.size < @marks_needed() { return none }
  var sorted = in_rising_order(marks)
  highest = sorted.split_off(sorted.size - @highest)
  kept = sorted.split_off(@lowest)
  Panel { lowest: sorted, kept, highest }
}

// A merge sort. std's sort only promises an order if its comparison is proved to return, which one
// that multiplies big integers isn't.
pub fn in_rising_order(take marks: List<Fraction>) -> List<Fraction> {
  claim is_permutation(result, old marks) and is_rising(result)

  if marks.size < 2 { return marks }
  second_half = marks.split_off(marks.size / 2)
  merge(in_rising_order(marks), in_rising_order(second_half))
}

fn merge(take first: List<Fraction>, take second: List<Fraction>) -> List<Fraction> {
  proved require is_rising(first), is_rising(second)
  claim is_permutation(result, old first + old second) and is_rising(result)

  var falling = List<Fraction>()
  falling.reserve(first.size + second.size)
  while take_highest(edit first, edit second) is some(mark) {
    invariant is_permutation(first + second + falling, old first + old second)
    invariant is_rising(first), is_rising(second), is_rising(falling.reversed())
    invariant none_above(first, falling), none_above(second, falling)

    falling.push(mark)
  }

  falling.reverse()
  falling
}

// Removes the highest mark that's in either list. Returns none if both are empty.
fn take_highest(edit first: List<Fraction>, edit second: List<Fraction>) -> Fraction? {
  proved require is_rising(first), is_rising(second)
  claim is_rising(first), is_rising(second)
  claim match result {
    some(mark) => is_permutation(first + second + [mark], old first + old second)
      and none_above(first, [mark])
      and none_above(second, [mark])
    none =>
      (old first).is_empty() and (old second).is_empty() and first.is_empty() and second.is_empty()
  }

  a = first.last() else return second.pop()
  b = second.last() else return first.pop()
  prove every mark in first + second {
    if b.value().is_below(a.value()) {
      not a.value().is_below(mark.value())
    } else {
      not b.value().is_below(mark.value())
    }
  }

  if b.is_below(a) { first.pop() } else { second.pop() }
}

pub fn Panel.mean(self) -> Fraction {
  require @kept.size > 0
  claim result.value().equals(exact_sum(@kept).over(@kept.size))

  fraction.sum(@kept).over(@kept.size)
}

// The mean never lies outside a range that holds all the marks that were kept.
pub proof fn mean_stays_within_marks(kept: [Fraction], low: Ratio, high: Ratio) {
  require kept.size > 0
  require every mark in kept {
    not mark.value().is_below(low) and not high.is_below(mark.value())
  }

  claim not exact_sum(kept).over(kept.size).is_below(low)
  claim not high.is_below(exact_sum(kept).over(kept.size))

  if kept.size > 1 {
    earlier = kept[..kept.size - 1]
    mean_stays_within_marks(earlier, low, high)
    one_more_mark(exact_sum(earlier), earlier.size, kept[kept.size - 1].value(), low)
    one_more_mark(exact_sum(earlier), earlier.size, kept[kept.size - 1].value(), high)
  }
}

proof fn one_more_mark(sum: Ratio, count: Int, mark: Ratio, bound: Ratio) {
  require count > 0
  claim if not sum.over(count).is_below(bound) and not mark.is_below(bound) {
    not sum.plus(mark).over(count + 1).is_below(bound)
  }

  claim if not bound.is_below(sum.over(count)) and not bound.is_below(mark) {
    not bound.is_below(sum.plus(mark).over(count + 1))
  }
}
