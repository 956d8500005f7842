// The trimmed mean of one panel's marks.
import ./fraction { Fraction, Ratio, exact_sum }
import ./sorting { in_rising_order, is_rising, none_above }

// How many marks to drop from each end.
pub data Trim { lowest: Size, highest: Size }

pub data Panel { lowest: List<Fraction>, kept: List<Fraction>, highest: List<Fraction> }

// Whether this is what's left when `marks` are trimmed.
pub spec fn Panel.is_trim_of(self, marks: [Fraction], trim: Trim) -> Bool {
  is_permutation(@lowest + @kept + @highest, marks)
    and is_rising(@lowest + @kept + @highest)
    and @lowest.size == trim.lowest
    and @highest.size == trim.highest
    and @kept.size > 0
    and none_above(@lowest, @kept)
    and none_above(@kept, @highest)
}

pub fn Trim.marks_needed(self) -> Int { @lowest + @highest + 1 }

// Returns none if no mark would be kept. Marks are dropped by their position in sorted order and
// not by value, so a tie loses no extra ones.
pub fn Trim.apply(self, marks: [Fraction]) -> Panel? {
  claim (result is none) == (marks.size <= @lowest + @highest)
  claim if result is some(panel) { panel.is_trim_of(marks, self) }

  if marks.size < @marks_needed() { return none }
  var sorted = in_rising_order(marks)
  highest = sorted.split_off(sorted.size - @highest)
  kept = sorted.split_off(@lowest)
  Panel { lowest: sorted, kept, highest }
}

pub fn Panel.mean(self) -> Fraction {
  require @kept.size > 0
  claim result.value().equals(exact_sum(@kept).over(@kept.size))

  fraction.sum(@kept).over(@kept.size)
}

// The mean never lies outside a range that holds all the marks that were kept.
pub proof fn mean_stays_within_marks(kept: [Fraction], low: Ratio, high: Ratio) {
  require kept.size > 0
  require every mark in kept {
    not mark.value().is_below(low) and not high.is_below(mark.value())
  }

  claim not exact_sum(kept).over(kept.size).is_below(low)
  claim not high.is_below(exact_sum(kept).over(kept.size))

  if kept.size > 1 {
    earlier = kept[..kept.size - 1]
    mean_stays_within_marks(earlier, low, high)
    one_more_mark(exact_sum(earlier), earlier.size, kept[kept.size - 1].value(), low)
    one_more_mark(exact_sum(earlier), earlier.size, kept[kept.size - 1].value(), high)
  }
}

proof fn one_more_mark(sum: Ratio, count: Int, mark: Ratio, bound: Ratio) {
  require count > 0
  claim if not sum.over(count).is_below(bound) and not mark.is_below(bound) {
    not sum.plus(mark).over(count + 1).is_below(bound)
  }

  claim if not bound.is_below(sum.over(count)) and not bound.is_below(mark) {
    not bound.is_below(sum.plus(mark).over(count + 1))
  }
}
