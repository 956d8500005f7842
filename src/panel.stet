// The trimmed mean of one panel's marks.
import ./fraction { Fraction, Ratio, exact_sum }

// How many marks to drop from each end.
pub data Trim { lowest: Size, highest: Size }

// Each list is in rising order.
pub data Panel { lowest: List<Fraction>, kept: List<Fraction>, highest: List<Fraction> }

pub spec fn none_above(lower: [Fraction], higher: [Fraction]) -> Bool {
  every low in lower {
    every high in higher { not high.value().is_below(low.value()) }
  }
}

// Whether this is what's left when `marks` are trimmed.
pub spec fn Panel.is_trim_of(self, marks: [Fraction], trim: Trim) -> Bool {
  is_permutation(@lowest + @kept + @highest, marks)
    and @lowest.size == trim.lowest
    and @highest.size == trim.highest
    and @kept.size > 0
    and none_above(@lowest, @kept)
    and none_above(@kept, @highest)
}

pub fn Trim.marks_needed(self) -> Int { @lowest + @highest + 1 }

// Returns none if no mark would be kept. Marks are dropped by their position in sorted order and
// not by value, so a tie loses no extra ones.
pub fn Trim.apply(self, marks: [Fraction]) -> Panel? {
  claim (result is none) == (marks.size <= @lowest + @highest)
  claim if result is some(panel) { panel.is_trim_of(marks, self) }

  if marks.size < @marks_needed() { return none }
  sorted = in_rising_order(marks)
  kept_end = sorted.size - @highest
  Panel { lowest: sorted[..@lowest], kept: sorted[@lowest..kept_end], highest: sorted[kept_end..] }
}

// The sort only promises an order if its comparison is proved to return, which one that multiplies
// big integers isn't. So this checks the order.
fn in_rising_order(marks: [Fraction]) -> List<Fraction> {
  claim is_permutation(result, marks) and is_rising(result)

  var sorted = copy marks
  sorted.sort_with((a, b) => a.is_below(b))
  for at in 1..sorted.size {
    invariant is_rising(sorted[..min(at, sorted.size)])

    if sorted[at].is_below(sorted[at - 1]) { panic("the marks were sorted") }
    prove every earlier in 0..at { not sorted[at].value().is_below(sorted[earlier].value()) } by {
      order_is_transitive(sorted[earlier].value(), sorted[at - 1].value(), sorted[at].value())
    }
  }

  sorted
}

spec fn is_rising(marks: [Fraction]) -> Bool {
  marks.sorted((a, b) => a.value().is_below(b.value()))
}

proof fn order_is_transitive(a: Ratio, b: Ratio, c: Ratio) {
  claim if not b.is_below(a) and not c.is_below(b) { not c.is_below(a) }
}

pub fn Panel.mean(self) -> Fraction {
  require @kept.size > 0
  claim result.value().equals(exact_sum(@kept).over(@kept.size))

  fraction.sum(@kept).over(@kept.size)
}

// The mean never lies outside a range that holds all the marks that were kept.
pub proof fn mean_stays_within_marks(kept: [Fraction], low: Ratio, high: Ratio) {
  require kept.size > 0
  require every mark in kept {
    not mark.value().is_below(low) and not high.is_below(mark.value())
  }

  claim not exact_sum(kept).over(kept.size).is_below(low)
  claim not high.is_below(exact_sum(kept).over(kept.size))

  if kept.size > 1 {
    earlier = kept[..kept.size - 1]
    mean_stays_within_marks(earlier, low, high)
    one_more_mark(exact_sum(earlier), earlier.size, kept[kept.size - 1].value(), low)
    one_more_mark(exact_sum(earlier), earlier.size, kept[kept.size - 1].value(), high)
  }
}

proof fn one_more_mark(sum: Ratio, count: Int, mark: Ratio, bound: Ratio) {
  require count > 0
  claim if not sum.over(count).is_below(bound) and not mark.is_below(bound) {
    not sum.plus(mark).over(count + 1).is_below(bound)
  }

  claim if not bound.is_below(sum.over(count)) and not bound.is_below(mark) {
    not bound.is_below(sum.plus(mark).over(count + 1))
  }
}
