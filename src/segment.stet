// Scores and ranks one segment of an event.
import ./fraction { Fraction }
import ./marks { Competitor }
import ./panel { in_rising_order }
import ./ranking { Merit }
import ./rulebook { Rulebook }
import ./scoring

pub data Score { total: Fraction, rank: Int }

// How someone did in one segment.
pub type Showing = absent | no_total | scored(Score)

pub fn Showing.score(self) -> Score? {
  if self is :scored(given) { given } else { none }
}

// What decides a rank. The subtotal is the one that breaks ties, or 0 for everyone if none does.
type Figures { total: Fraction, subtotal: Fraction }

// Returns each competitor's showing, in the same order.
pub fn score(competitors: [Competitor], rules: Rulebook) -> List<Showing> {
  proved require every competitor in competitors { competitor.follows(rules) }

  rank(competitors.map(competitor => figures_for(competitor, rules)))
}

fn figures_for(competitor: Competitor, rules: Rulebook) -> Figures? {
  proved require competitor.follows(rules)

  card = scoring.score_competitor(competitor, rules)
  total = try card.total
  subtotal = match rules.tie_break {
    some(:element) => try card.elements.subtotal?.value
    some(:component) => try card.components.subtotal?.value
    none => Fraction.zero()
  }

  Figures { total: total.value, subtotal }
}

fn rank(field: [Figures?]) -> List<Showing> {
  subtotals = in_rising_order(field.filter_map(figures => figures?.subtotal))
  merits = field.map(figures => figures.map(given => given.merit(subtotals)))
  var showings = List<Showing>()
  for at, position in ranking.positions(merits) {
    showings.push(match (field[at], position) {
      (some(figures), some(number)) => :scored(Score { total: figures.total, rank: number })
      else => :no_total
    })
  }

  showings
}

fn Figures.merit(self, subtotals: [Fraction]) -> Merit {
  Merit { points: @total, tie_breaks: [ranking.count_above(@subtotal, subtotals)] }
}
