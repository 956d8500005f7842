// Adds up an event's segments, and decides the places.
part proofs/event

import big { Integer }
import ./competitor { Competitor }
import ./fraction { Fraction, exact_sum }
import ./names { CompetitorKey }
import ./ranking { Merit }
import ./rulebook { Cutoff, Rulebook }
import ./segment { Score, Showing }

// Someone who is in at least one segment. They have a sum and a place only if they have a total in
// each of their showings.
pub data Entrant {
  key: CompetitorKey,
  name: Text,               // as it was first spelled
  showings: List<Showing>,  // one for each segment, up to their cut
  sum: Fraction?,
  place: Int? = none,
  is_cut: Bool = false,
}

// Whether the sum is that of their totals, with nothing rounded.
spec fn Entrant.adds_up(self) -> Bool {
  sum = @sum else return any showing in @showings { showing.score() is none }
  (every showing in @showings { showing.score() is not none })
    and sum.value().equals(exact_sum(totals(@showings)))
}

spec fn totals(showings: [Showing]) -> [Fraction] {
  showings.filter_map(showing => showing.score()?.total)
}

spec fn Entrant.ranks_from_last(self) -> [Int] {
  @showings.filter_map(showing => showing.score()?.rank).reversed()
}

// Whether both skated the same segments, and this one has the higher sum, or else the better rank
// in the last segment where their ranks differ.
spec fn Entrant.is_ahead_of(self, other: Entrant) -> Bool {
  @showings.size == other.showings.size
    and @sum is some(sum)
    and other.sum is some(other_sum)
    and (other_sum.value().is_below(sum.value())
      or (other_sum.value().equals(sum.value()) and @ranks_from_last() < other.ranks_from_last()))
}

spec fn Entrant.place_among(self, entrants: [Entrant]) -> Int {
  1 + entrants.count(rival => rival.is_ahead_of(self))
}

// Whether everyone with a total in every segment has a place that counts just those ahead of them.
spec fn are_placed(entrants: [Entrant], segment_count: Int) -> Bool {
  every entrant in entrants {
    if entrant.showings.size == segment_count and entrant.place is some(place) {
      place == entrant.place_among(entrants)
    }
  }
}

spec fn Entrant.is_up_to_date(self, segment_count: Int) -> Bool {
  @adds_up()
    and (@place is none) == (@sum is none)
    and if @is_cut {
      @place is not none and @showings.size <= segment_count
    } else {
      @showings.size == segment_count
    }
}

// Whether a higher sum has a better place, if both are placed and skated the same segments.
spec fn Entrant.is_fair_to(self, other: Entrant) -> Bool {
  if @showings.size == other.showings.size
      and (@sum, @place, other.sum, other.place)
        is (some(sum), some(place), some(other_sum), some(other_place))
      and sum.value().is_below(other_sum.value()) {
    other_place < place
  }
}

// The entrants are in order of first appearance.
pub type Event { pub readonly segment_count: Size, pub readonly entrants: List<Entrant> }
  claim @entrants.all_distinct(entrant => entrant.key)
  claim every entrant in @entrants { entrant.is_up_to_date(@segment_count) }
  claim are_placed(@entrants, @segment_count)
  claim every entrant in @entrants {
    every other in @entrants { entrant.is_fair_to(other) }
  }

pub fn Event.new() -> Event { Event { segment_count: 0, entrants: [] } }

pub fn Event.add_segment(edit self, competitors: [Competitor], rules: Rulebook) {
  proved require every competitor in competitors { competitor.follows(rules) }
  proved require competitors.all_distinct(competitor => competitor.key)
  proved require every competitor in competitors {
    every entrant in @entrants {
      if entrant.is_cut { entrant.key != competitor.key }
    }
  }

  claim @segment_count == old @segment_count + 1

  // Nothing that's settled is changed, least of all for those who were cut.
  claim @entrants.size >= (old @entrants).size
    and every at, before in old @entrants { @entrants[at].keeps_past_of(before) }

  // Each competitor is listed, with their own showing.
  claim every at, competitor in competitors {
    any entrant in @entrants {
      entrant.key == competitor.key
        and entrant.showings.get(old @segment_count) == segment.score(competitors, rules)[at]
    }
  }

  // Nobody else is added, or gets a showing.
  claim every at in (old @entrants).size..@entrants.size {
    any competitor in competitors {
      competitor.key == @entrants[at].key and competitor.name == @entrants[at].name
    }
  }

  claim every entrant in @entrants {
    if entrant.showings.get(old @segment_count) is some(showing) and showing is not :absent {
      any competitor in competitors { competitor.key == entrant.key }
    }
  }

  // Just those whose places are past the line are cut now.
  claim every entrant in @entrants {
    if entrant.showings.size == @segment_count {
      entrant.is_cut == misses_cut(entrant.place, rules.advance)
    }
  }

  showings = by_key(competitors, segment.score(competitors, rules))
  admit(edit @entrants, competitors, @segment_count)
  spec admitted = @entrants
  prove every entrant in admitted {
    entrant.adds_up()
      and if entrant.is_cut {
        (old @entrants).has(entrant) and entrant.is_up_to_date(@segment_count)
      } else {
        entrant.showings.size == @segment_count
      }
  }

  record_all(edit @entrants, showings)
  @segment_count += 1
  place_all(edit @entrants, @segment_count, rules.advance)
  prove every at, before in admitted {
    @entrants[at].continues(before, showings.get(before.key) else :absent)
  }

  prove every entrant in @entrants {
    if entrant.showings.size < @segment_count { (old @entrants).has(entrant) }
  }

  proof places_are_fair(@entrants, @segment_count)
}

spec fn Entrant.keeps_past_of(self, before: Entrant) -> Bool {
  if before.is_cut { return self == before }
  @key == before.key and @name == before.name and before.showings.is_prefix_of(@showings)
}

spec fn misses_cut(place: Int?, advance: Cutoff?) -> Bool {
  place is some(number) and advance is some(last) and number > last.value()
}

// Returns the number of the segment after which each was cut.
pub fn Event.cuts(self) -> Map<CompetitorKey, Int> {
  claim every entrant in @entrants {
    if entrant.is_cut { result.has(entrant.key) }
  }

  claim every key, number in result {
    any entrant in @entrants {
      entrant.is_cut and entrant.key == key and entrant.showings.size == number
    }
  }

  var found = Map<CompetitorKey, Int>()
  for entrant in @entrants {
    if entrant.is_cut { found[entrant.key] = entrant.showings.size }
  }

  found
}

fn by_key(competitors: [Competitor], showings: [Showing]) -> Map<CompetitorKey, Showing> {
  proved require showings.size == competitors.size,
    competitors.all_distinct(competitor => competitor.key)
  claim every at, competitor in competitors { result.get(competitor.key) == showings[at] }
  claim every key, _ in result {
    any competitor in competitors { competitor.key == key }
  }

  var found = Map<CompetitorKey, Showing>()
  for at, competitor in competitors { found[competitor.key] = showings[at] }
  found
}

// Adds those who weren't in any earlier segment.
fn admit(edit entrants: List<Entrant>, competitors: [Competitor], missed: Size) {
  proved require entrants.all_distinct(entrant => entrant.key)
  claim entrants.all_distinct(entrant => entrant.key)
  claim (old entrants).is_prefix_of(entrants)
  claim every competitor in competitors {
    any entrant in entrants { entrant.key == competitor.key }
  }

  claim every at in (old entrants).size..entrants.size {
    any competitor in competitors { entrants[at].is_newcomer(competitor, missed) }
  }

  var known = Set.of(entrants.map(entrant => entrant.key))
  for competitor in competitors {
    invariant every entrant in entrants { known.has(entrant.key) }
    invariant every key in known {
      any entrant in entrants { entrant.key == key }
    }

    if known.add(competitor.key) { entrants.push(newcomer(competitor, missed)) }
  }
}

fn newcomer(competitor: Competitor, missed: Size) -> Entrant {
  claim result.is_newcomer(competitor, missed) and result.key == competitor.key

  Entrant {
    key: competitor.key,
    name: competitor.name,
    showings: List.filled(missed, Showing.absent),
    sum: if missed == 0 { Fraction.zero() } else { none },
  }
}

fn record_all(edit entrants: List<Entrant>, showings: Map<CompetitorKey, Showing>) {
  proved require every entrant in entrants { entrant.adds_up() }
  claim entrants.size == (old entrants).size
  claim every at, before in old entrants {
    entrants[at].continues(before, showings.get(before.key) else :absent)
      and entrants[at].is_cut == before.is_cut
  }

  for edit entrant in entrants { entrant.record(showings.get(entrant.key) else :absent) }
}

fn Entrant.record(edit self, showing: Showing) {
  proved require @adds_up()
  claim @continues(old self, showing) and @is_cut == old @is_cut

  if @is_cut { return }
  if @sum is some(sum) and showing is :scored(score) {
    more = sum.plus(score.total)
    proof one_more_total(@showings, score, sum, more)
    @sum = more
  } else {
    @sum = none
  }

  @showings.push(showing)
}

fn place_all(edit entrants: List<Entrant>, segment_count: Size, advance: Cutoff?) {
  proved require every entrant in entrants {
    entrant.is_cut == (entrant.showings.size != segment_count)
  }

  claim entrants.size == (old entrants).size
  claim every at, before in old entrants { entrants[at].is_placed_from(before, advance) }
  claim are_placed(entrants, segment_count)

  merits = entrants.map(entrant => entrant.merit())
  prove every at, entrant in entrants { is_merit_of(merits[at], entrant, segment_count) }
  places = ranking.positions(merits)
  for at, edit entrant in entrants {
    if not entrant.is_cut { entrant.take_place(places[at], advance) }
  }

  prove every at, entrant in entrants { is_merit_of(merits[at], entrant, segment_count) }
  prove every at, entrant in entrants {
    if merits[at] is some(merit) {
      merit.position_among(merits) == entrant.place_among(entrants)
    }
  } by {
    if merits[at] is some(merit) {
      merits_count_alike(merit, entrant, merits, entrants, segment_count)
    }
  }
}

fn Entrant.take_place(edit self, place: Int?, advance: Cutoff?) {
  @place = place
  @is_cut =
    place is some(number) and advance is some(last) and Integer.from_int(number).compare(last) > 0
}

fn Entrant.merit(self) -> Merit? {
  if @is_cut { return none }
  points = try @sum
  Merit { points, tie_breaks: @showings.filter_map(showing => showing.score()?.rank).reversed() }
}
