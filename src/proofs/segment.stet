// Lemmas for segment.stet, and the term that only they use.
part of segment

spec fn is_merit_of(merit: Merit?, performance: Performance?, subtotals: [Fraction]) -> Bool {
  own = performance else return merit is none
  subtotals.has(own.subtotal)
    and merit is some(given)
    and given.points == own.total
    and given.tie_breaks.size == 1
    and given.tie_breaks[0] == number_above(own.subtotal, subtotals)
}

proof fn all_merits_count_alike(merits: [Merit?], field: [Performance?], subtotals: [Fraction]) {
  require merits.size == field.size
  require every at, performance in field { is_merit_of(merits[at], performance, subtotals) }
  claim every at, performance in field {
    if performance is some(own) and merits[at] is some(merit) {
      merit.position_among(merits)
        == 1 + field.count(other => other is some(rival) and rival.beats(own))
    }
  } by {
    if performance is some(own) and merits[at] is some(merit) {
      merits_count_alike(merit, own, merits, field, subtotals)
    }
  }
}

proof fn merits_count_alike(
  merit: Merit,
  own: Performance,
  merits: [Merit?],
  field: [Performance?],
  subtotals: [Fraction],
) {
  require is_merit_of(merit, own, subtotals), merits.size == field.size
  require every at, performance in field { is_merit_of(merits[at], performance, subtotals) }
  claim merit.position_among(merits)
    == 1 + field.count(other => other is some(rival) and rival.beats(own))

  if field.size > 0 {
    last = field.size - 1
    merits_count_alike(merit, own, merits[..last], field[..last], subtotals)
    if field[last] is some(rival) {
      sorting.counts_keep_order(rival.subtotal, own.subtotal, subtotals)
    }
  }
}
