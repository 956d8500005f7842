// Lays out an event's standings.
import unicode
import ./event { Entrant, Event }
import ./fraction { Fraction }
import ./report { score_text }
import ./segment { Showing }

pub fn render(contest: Event) -> Text {
  var alignments: List<unicode.Align> = [:left, :left]
  alignments.grow_by(2 * contest.segment_count + 1, :right)
  unicode.format_table(cells(contest), alignments)
}

fn cells(contest: Event) -> List<List<Text>> {
  places = places_by_sum(contest.entrants)
  var grid = [headings(contest.segment_count)]
  grid + in_order(contest.entrants)
    .map(entrant => row_cells(entrant, contest.segment_count, note(entrant, places)))
}

fn headings(segment_count: Size) -> List<Text> {
  var row: List<Text> = ["Place", "Competitor"]
  for number in 1..=segment_count { row.extend(["Score {number}", "Rank {number}"]) }
  row.extend(["Total", "Note"])
  row
}

// The sort is stable, so those who are level stay in order of first appearance.
fn in_order(entrants: [Entrant]) -> List<Entrant> {
  entrants.sorted_by(entrant => (entrant.place is none, entrant.place else 0))
}

fn row_cells(entrant: Entrant, segment_count: Size, remark: Str) -> List<Text> {
  var row: List<Text> = [entrant.place.map(place => "{place}") else "-", entrant.name]
  for at in 0..segment_count {
    row.extend(showing_cells(entrant.showings.get(at) else :absent))
  }

  row.extend([entrant.sum.map(score_text) else "no score", remark])
  row
}

fn showing_cells(showing: Showing) -> List<Text> {
  match showing {
    :absent => ["-", "-"]
    :no_total => ["no score", "-"]
    :scored(score) => [score_text(score.total), "{score.rank}"]
  }
}

// Leaves out those who were cut.
fn places_by_sum(entrants: [Entrant]) -> Map<Fraction, Set<Int>> {
  var places = Map<Fraction, Set<Int>>()
  for entrant in entrants {
    if not entrant.is_cut and entrant.sum is some(sum) and entrant.place is some(place) {
      _ = places.get_or_insert(sum, Set()).add(place)
    }
  }

  places
}

fn note(entrant: Entrant, places: Map<Fraction, Set<Int>>) -> Text {
  if entrant.is_cut { return "cut after segment {entrant.showings.size}" }
  for at, showing in entrant.showings {
    match showing {
      :absent => return "not in segment {at + 1}"
      :no_total => return "no total in segment {at + 1}"
      :scored(_) => {}
    }
  }

  if entrant.sum is some(sum) and places[sum].size > 1 { "tie-break" } else { "" }
}
