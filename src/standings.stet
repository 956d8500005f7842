// Lays out an event's standings.
import unicode
import ./event { Entrant, Event }
import ./fraction { Fraction }
import ./notation { spells }
import ./report { score_text }
import ./segment { Showing }

// Whether the table has one row for each entrant, by place, and no others below its headings.
spec fn lists_everyone(grid: [List<Text>], contest: Event) -> Bool {
  any listed: List<Entrant> {
    is_in_order(listed, contest.entrants) and shows_rows(grid, listed, contest.segment_count)
  }
}

spec fn is_in_order(listed: [Entrant], entrants: [Entrant]) -> Bool {
  is_permutation(listed, entrants) and every at, entrant in listed {
    every above in 0..at {
      if entrant.place is some(place) { listed[above].place is some(better) and better <= place }
    }
  }
}

spec fn shows_rows(grid: [List<Text>], listed: [Entrant], segment_count: Int) -> Bool {
  grid.size == listed.size + 1
    and every at, entrant in listed { shows_entrant(grid[at + 1], entrant, segment_count) }
}

spec fn shows_entrant(row: [Text], entrant: Entrant, segment_count: Int) -> Bool {
  segment_count >= 0
    and row.size == 2 * segment_count + 4
    and (if entrant.place is some(place) {
      row[0].bytes == signed_decimal(place)
    } else {
      row[0] == "-"
    })
    and row[1] == entrant.name
    and (every at in 0..segment_count {
      shows_showing(row[2 * at + 2], row[2 * at + 3], entrant.showings.get(at) else :absent)
    })
    and if entrant.sum is some(sum) {
      spells(row[row.size - 2], sum)
    } else {
      row[row.size - 2] == "no score"
    }
}

spec fn shows_showing(score_cell: Text, rank_cell: Text, showing: Showing) -> Bool {
  match showing {
    :absent => score_cell == "-" and rank_cell == "-"
    :no_total => score_cell == "no score" and rank_cell == "-"
    :scored(score) =>
      spells(score_cell, score.total) and rank_cell.bytes == signed_decimal(score.rank)
  }
}

pub fn render(contest: Event) -> Text {
  claim before unicode.format_table(grid, _) { lists_everyone(grid, contest) }

  var alignments: List<unicode.Align> = [:left, :left]
  alignments.grow_by(2 * contest.segment_count + 1, :right)
  unicode.format_table(cells(contest), alignments)
}

fn cells(contest: Event) -> List<List<Text>> {
  claim lists_everyone(result, contest)

  places = places_by_sum(contest.entrants)
  listed = in_order(contest.entrants)
  var grid: List<List<Text>> = [headings(contest.segment_count)]
  for entrant in listed {
    grid.push(row_cells(entrant, contest.segment_count, note(entrant, places)))
  }

  grid
}

fn headings(segment_count: Size) -> List<Text> {
  var row: List<Text> = ["Place", "Competitor"]
  for number in 1..=segment_count { row.extend(["Score {number}", "Rank {number}"]) }
  row.extend(["Total", "Note"])
  row
}

// The sort is stable, so those who are level stay in order of first appearance.
fn in_order(entrants: [Entrant]) -> List<Entrant> {
  claim is_in_order(result, entrants)

  entrants.sorted_by(entrant => (entrant.place is none, entrant.place else 0))
}

fn row_cells(entrant: Entrant, segment_count: Size, remark: Str) -> List<Text> {
  claim shows_entrant(result, entrant, segment_count)

  var row: List<Text> = [if entrant.place is some(place) { "{place}" } else { "-" }, entrant.name]
  for at in 0..segment_count {
    invariant every done in 0..at {
      shows_showing(row[2 * done + 2], row[2 * done + 3], entrant.showings.get(done) else :absent)
    }

    (score_cell, rank_cell) = showing_cells(entrant.showings.get(at) else :absent)
    row.push(score_cell)
    row.push(rank_cell)
  }

  row.push(entrant.sum.map(score_text) else "no score")
  row.push(remark)
  row
}

fn showing_cells(showing: Showing) -> (Text, Text) {
  claim shows_showing(result.0, result.1, showing)

  match showing {
    :absent => ("-", "-")
    :no_total => ("no score", "-")
    :scored(score) => (score_text(score.total), "{score.rank}")
  }
}

// Leaves out those who were cut.
fn places_by_sum(entrants: [Entrant]) -> Map<Fraction, Set<Int>> {
  var places = Map<Fraction, Set<Int>>()
  for entrant in entrants {
    if not entrant.is_cut and entrant.sum is some(sum) and entrant.place is some(place) {
      _ = places.get_or_insert(sum, Set()).add(place)
    }
  }

  places
}

fn note(entrant: Entrant, places: Map<Fraction, Set<Int>>) -> Text {
  if entrant.is_cut { return "cut after segment {entrant.showings.size}" }
  for at, showing in entrant.showings {
    match showing {
      :absent => return "not in segment {at + 1}"
      :no_total => return "no total in segment {at + 1}"
      :scored(_) => {}
    }
  }

  if entrant.sum is some(sum) and places[sum].size > 1 { "tie-break" } else { "" }
}
