// Adds up an event's segments, and decides the places.
import big { Integer }
import ./fraction { Fraction }
import ./marks { Competitor }
import ./names { NameKey }
import ./ranking { Merit }
import ./rulebook { Cutoff, Rulebook }
import ./segment { Showing }

// Someone who is in at least one segment. They have a sum and a place only if they have a total in
// each of their showings.
pub data Entrant {
  key: NameKey,
  name: Text,               // as it was first spelled
  showings: List<Showing>,  // one for each segment, up to their cut
  sum: Fraction?,
  place: Int? = none,
  is_cut: Bool = false,
}

// The entrants are in order of first appearance.
pub type Event { pub readonly segment_count: Size, pub readonly entrants: List<Entrant> }

pub fn Event.new() -> Event { Event { segment_count: 0, entrants: [] } }

pub fn Event.add_segment(edit self, competitors: [Competitor], rules: Rulebook) {
  proved require every competitor in competitors { competitor.follows(rules) }

  showings = by_key(competitors, segment.score(competitors, rules))
  @entrants.append(newcomers(competitors, @entrants, @segment_count))
  for edit entrant in @entrants {
    if not entrant.is_cut { entrant.record(showings.get(entrant.key) else :absent) }
  }

  places = ranking.positions(@entrants.map(entrant => entrant.merit()))
  for at, edit entrant in @entrants {
    if not entrant.is_cut {
      entrant.place = places[at]
      entrant.is_cut = misses_cut(entrant.place, rules.advance)
    }
  }

  @segment_count += 1
}

// Returns the number of the segment after which each was cut.
pub fn Event.cuts(self) -> Map<NameKey, Int> {
  var found = Map<NameKey, Int>()
  for entrant in @entrants {
    if entrant.is_cut { found[entrant.key] = entrant.showings.size }
  }

  found
}

fn misses_cut(place: Int?, advance: Cutoff?) -> Bool {
  place is some(number) and advance is some(last) and Integer.from_int(number).compare(last) > 0
}

fn by_key(competitors: [Competitor], showings: [Showing]) -> Map<NameKey, Showing> {
  var found = Map<NameKey, Showing>()
  for at, competitor in competitors { found[competitor.key] = showings[at] }
  found
}

fn newcomers(competitors: [Competitor], entrants: [Entrant], missed: Size) -> List<Entrant> {
  known = Set.of(entrants.map(entrant => entrant.key))
  competitors.filter(competitor => not known.has(competitor.key)).map(competitor => Entrant {
    key: competitor.key,
    name: competitor.name,
    showings: List.filled(missed, Showing.absent),
    sum: if missed == 0 { Fraction.zero() } else { none },
  })
}

fn Entrant.record(edit self, showing: Showing) {
  @showings.push(showing)
  @sum = if @sum is some(sum) and showing is :scored(score) { sum.plus(score.total) } else { none }
}

fn Entrant.merit(self) -> Merit? {
  if @is_cut { return none }
  points = try @sum
  Merit { points, tie_breaks: @showings.filter_map(showing => showing.score()?.rank).reversed() }
}
