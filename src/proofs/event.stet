// Lemmas for event.stet, and the terms that only its helpers' claims use.
part of event

proof fn places_are_fair(entrants: [Entrant], segment_count: Int) {
  require are_placed(entrants, segment_count)
  claim every entrant in entrants {
    every other in entrants {
      if entrant.showings.size == segment_count { entrant.is_fair_to(other) }
    }
  } by {
    higher_sum_is_ahead(other, entrant, entrants)
  }
}

proof fn higher_sum_is_ahead(high: Entrant, low: Entrant, entrants: [Entrant]) {
  claim if high.showings.size == low.showings.size
      and (high.sum, low.sum) is (some(more), some(less))
      and less.value().is_below(more.value()) {
    high.place_among(entrants) + Int(entrants.has(high)) <= low.place_among(entrants)
  }

  if entrants.size > 0 {
    higher_sum_is_ahead(high, low, entrants[..entrants.size - 1])
  }
}

spec fn Entrant.is_newcomer(self, competitor: Competitor, missed: Int) -> Bool {
  @key == competitor.key
    and @name == competitor.name
    and not @is_cut
    and @adds_up()
    and @showings.size == missed
    and every showing in @showings { showing is :absent }
}

spec fn Entrant.continues(self, before: Entrant, showing: Showing) -> Bool {
  if before.is_cut { return self == before }
  @key == before.key
    and @name == before.name
    and @showings == before.showings + [showing]
    and @adds_up()
}

proof fn one_more_total(showings: [Showing], score: Score, sum: Fraction, more: Fraction) {
  require sum.value().equals(exact_sum(totals(showings))),
    more.value().equals(sum.value().plus(score.total.value()))
  claim more.value().equals(exact_sum(totals(showings + [Showing.scored(score)])))

  prove exact_sum(totals(showings) + [score.total])
    == exact_sum(totals(showings)).plus(score.total.value())
  prove more.value().equals(exact_sum(totals(showings)).plus(score.total.value()))
}

spec fn Entrant.is_placed_from(self, before: Entrant, advance: Cutoff?) -> Bool {
  if before.is_cut { return self == before }
  @key == before.key
    and @name == before.name
    and @showings == before.showings
    and @sum == before.sum
    and (@place is none) == (@sum is none)
    and @is_cut == misses_cut(@place, advance)
}

spec fn is_merit_of(merit: Merit?, entrant: Entrant, segment_count: Int) -> Bool {
  given = merit else return entrant.sum is none or entrant.showings.size != segment_count
  entrant.showings.size == segment_count
    and entrant.sum == given.points
    and given.tie_breaks == entrant.ranks_from_last()
}

proof fn merits_count_alike(
  merit: Merit,
  own: Entrant,
  merits: [Merit?],
  entrants: [Entrant],
  segment_count: Int,
) {
  require is_merit_of(merit, own, segment_count), merits.size == entrants.size
  require every at, entrant in entrants { is_merit_of(merits[at], entrant, segment_count) }
  claim merit.position_among(merits) == own.place_among(entrants)

  if entrants.size > 0 {
    last = entrants.size - 1
    merits_count_alike(merit, own, merits[..last], entrants[..last], segment_count)
  }
}
