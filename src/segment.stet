// Scores and ranks one segment of an event.
part proofs/segment

import ./competitor { Competitor }
import ./fraction { Fraction }
import ./ranking { Merit }
import ./rulebook { Rulebook }
import ./scoring { Scorecard }
import ./sorting { count_above, in_rising_order, is_rising, number_above }

pub data Score { total: Fraction, rank: Int }

// How someone did in one segment.
pub type Showing = absent | no_total | scored(Score)

pub fn Showing.score(self) -> Score? {
  if self is :scored(given) { given } else { none }
}

// What decides a rank. The subtotal is the one that breaks ties, or 0 for everyone if none does.
type Performance { total: Fraction, subtotal: Fraction }

spec fn Performance.beats(self, other: Performance) -> Bool {
  other.total.value().is_below(@total.value())
    or (other.total.value().equals(@total.value())
      and other.subtotal.value().is_below(@subtotal.value()))
}

// Whether each showing has its competitor's total, and a rank that counts those who did better.
spec fn are_ranked(showings: [Showing], field: [Performance?]) -> Bool {
  showings.size == field.size and every at, performance in field {
    match performance {
      some(own) => showings[at] is :scored(given)
        and given.total == own.total
        and given.rank == 1 + field.count(other => other is some(rival) and rival.beats(own))
      none => showings[at] is :no_total
    }
  }
}

// Whether the showing has this breakdown's total, or says that there's none.
pub spec fn Showing.agrees_with(self, card: Scorecard) -> Bool {
  match card.total {
    some(total) => self is :scored(given) and given.total == total.value
    none => self is :no_total
  }
}

// Returns each competitor's showing, in the same order.
pub fn score(competitors: [Competitor], rules: Rulebook) -> List<Showing> {
  proved require every competitor in competitors { competitor.follows(rules) }
  claim result.size == competitors.size
  claim every at, competitor in competitors {
    result[at].agrees_with(scoring.score_competitor(competitor, rules))
  }

  claim are_ranked(result, competitors.map(competitor => performance_of(competitor, rules)))

  rank(competitors.map(competitor => performance_of(competitor, rules)))
}

fn performance_of(competitor: Competitor, rules: Rulebook) -> Performance? {
  proved require competitor.follows(rules)
  spec breakdown = scoring.score_competitor(competitor, rules)
  claim result?.total == breakdown.total?.value
  claim if result is some(performance) {
    match rules.tie_break {
      some(:element) => breakdown.elements.subtotal?.value == performance.subtotal
      some(:component) => breakdown.components.subtotal?.value == performance.subtotal
      none => performance.subtotal.value().top == 0
    }
  }

  card = scoring.score_competitor(competitor, rules)
  total = try card.total
  subtotal = match rules.tie_break {
    some(:element) => try card.elements.subtotal?.value
    some(:component) => try card.components.subtotal?.value
    none => Fraction.zero()
  }

  Performance { total: total.value, subtotal }
}

fn rank(field: [Performance?]) -> List<Showing> {
  claim are_ranked(result, field)

  subtotals = in_rising_order(field.filter_map(performance => performance?.subtotal))
  merits = field.map(performance => merit_for(performance, subtotals))
  proof all_merits_count_alike(merits, field, subtotals)
  ranks = ranking.positions(merits)
  List.filled_by(field.size, at => match (field[at], ranks[at]) {
    (some(performance), some(number)) =>
      Showing.scored(Score { total: performance.total, rank: number })
    else => Showing.no_total
  })
}

// A Merit's tie-breaks are whole numbers where lower is better, but a subtotal is a fraction where
// higher is. The count of subtotals above it fits: it's lower for a higher subtotal, and the same
// for an equal one.
fn merit_for(performance: Performance?, subtotals: [Fraction]) -> Merit? {
  proved require is_rising(subtotals)

  own = try performance
  Merit { points: own.total, tie_breaks: [count_above(own.subtotal, subtotals)] }
}
