// Works out a competitor's scores, and keeps each step's figure for the breakdown.
import ./competitor { Competitor, Deduction, MarkedItem }
import ./fraction { Fraction, Ratio, exact_sum }
import ./panel { Panel }
import ./rounding { rounds_to }
import ./rulebook { Item, ItemRule, Kind, Rulebook, Step }

// What one step came to, before and after any rounding. Later steps use `value`.
pub data Figure { exact: Fraction, value: Fraction }

pub data Working { panel: Panel, mean: Figure, product: Figure, score: Figure }

// There's no working if the panel gave too few marks.
pub data Row { marked: MarkedItem, working: Working? }

// A competitor's items of one kind.
pub data Section { rows: List<Row>, subtotal: Figure? }

pub data Scorecard {
  name: Text,
  elements: Section,
  components: Section,
  deductions: List<Deduction>,
  total: Figure?,
}

// Whether this is `exact`, rounded if the rulebook names `step` and untouched if it doesn't.
pub spec fn Figure.follows(self, exact: Ratio, step: Step, rules: Rulebook) -> Bool {
  @exact.value().equals(exact) and match rules.roundings.get(step) {
    some(mode) => rounds_to(@exact.value(), mode, @value.value())
    none => @value == @exact
  }
}

pub spec fn Row.is_right(self, rules: Rulebook) -> Bool {
  MarkedItem { item, rule, marks: given } = @marked
  working = @working else return given.size <= rules.trim.lowest + rules.trim.highest
  Working { panel: trimmed, mean, product, score } = working
  with_base = if rule.base is some(base) {
    product.value.value().plus(base.value())
  } else {
    product.value.value()
  }

  trimmed.is_trim_of(given, rules.trim)
    and mean.follows(exact_sum(trimmed.kept).over(trimmed.kept.size), :mean(item.kind), rules)
    and product.follows(
      mean.value.value().times(rule.multiplier.value()),
      :product(item.kind),
      rules,
    )
    and score.follows(with_base, :score(item.kind), rules)
}

// All rounding happens here.
fn settle(exact: Fraction, step: Step, rules: Rulebook) -> Figure {
  claim result.exact == exact and result.follows(exact.value(), step, rules)

  mode = rules.roundings.get(step) else return Figure { exact, value: exact }
  Figure { exact, value: rounding.round(exact, mode) }
}

fn score_item(marked: MarkedItem, rules: Rulebook) -> Row {
  claim result.marked == marked and result.is_right(rules)

  trimmed = rules.trim.apply(marked.marks) else return Row { marked, working: none }
  kind = marked.item.kind
  mean = settle(trimmed.mean(), :mean(kind), rules)
  product = settle(mean.value.times(marked.rule.multiplier), :product(kind), rules)
  with_base = if marked.rule.base is some(base) { product.value.plus(base) } else { product.value }
  score = settle(with_base, :score(kind), rules)
  Row { marked, working: Working { panel: trimmed, mean, product, score } }
}

pub spec fn Section.is_right(self, items: [MarkedItem], kind: Kind, rules: Rulebook) -> Bool {
  scores = @rows.filter_map(row => row.working?.score.value)
  @rows.map(row => row.marked) == items.filter(marked => marked.item.kind == kind)
    and @rows.all(row => row.is_right(rules))
    and match @subtotal {
      some(subtotal) => @rows.all(row => row.working is not none)
        and subtotal.follows(exact_sum(scores), :subtotal(kind), rules)
      none => @rows.any(row => row.working is none)
    }
}

pub spec fn Section.scores_once(self, item: Item, rule: ItemRule) -> Bool {
  @rows.count(row => row.marked.item == item) == 1 and every row in @rows {
    if row.marked.item == item { row.marked.rule == rule and row.working is not none }
  }
}

proof fn rows_match_items(section: Section, items: [MarkedItem], kind: Kind, rules: Rulebook) {
  require section.is_right(items, kind, rules)
  claim every row in section.rows { items.has(row.marked) }
  claim (section.subtotal is not none) == every marked in items {
    if marked.item.kind == kind { marked.marks.size > rules.trim.lowest + rules.trim.highest }
  }
}

proof fn component_is_scored_once(
  section: Section,
  competitor: Competitor,
  item: Item,
  rules: Rulebook,
) {
  require competitor.follows(rules), section.is_right(competitor.items, :component, rules)
  claim if section.subtotal is not none
      and item.kind == :component
      and rules.items.get(item) is some(rule) {
    section.scores_once(item, rule)
  }

  if item.kind == :component and rules.items.has(item) {
    rows_match_items(section, competitor.items, :component, rules)
    filter_keeps_count(competitor.items, item)
    map_keeps_count(section.rows, item)
  }
}

proof fn filter_keeps_count(items: [MarkedItem], item: Item) {
  require item.kind == :component
  claim items.filter(marked => marked.item.kind == :component).count(marked => marked.item == item)
    == items.count(marked => marked.item == item)
}

proof fn map_keeps_count(rows: [Row], item: Item) {
  claim rows.map(row => row.marked).count(marked => marked.item == item)
    == rows.count(row => row.marked.item == item)
}

fn score_section(items: [MarkedItem], kind: Kind, rules: Rulebook) -> Section {
  claim result.is_right(items, kind, rules)

  rows = items.filter(marked => marked.item.kind == kind).map(marked => score_item(marked, rules))
  if rows.any(row => row.working is none) { return Section { rows, subtotal: none } }
  scores = rows.filter_map(row => row.working?.score.value)
  Section { rows, subtotal: settle(fraction.sum(scores), :subtotal(kind), rules) }
}

fn net_total(first: Fraction, second: Fraction, deductions: [Deduction]) -> Fraction {
  spec earned = first.value().plus(second.value())
  spec owed = exact_sum(deductions.map(deduction => deduction.amount))
  claim result.value().equals(earned.minus(owed))

  // Deductions always cost something, and nobody loses anything without one.
  claim if deductions.is_empty() {
    result.value().equals(earned)
  } else {
    result.value().is_below(earned)
  }

  gross = first.plus(second)
  amounts: List<Fraction> = deductions.map(deduction => deduction.amount)
  deducted = fraction.sum(amounts)
  net = gross.minus(deducted)
  proof fraction.equals_subtract_alike(net.value(), gross.value(), deducted.value(), earned, owed)
  proof fraction.positive_terms_add_up(amounts)
  proof fraction.subtracting_lowers(net.value(), earned, owed)
  net
}

pub fn score_competitor(competitor: Competitor, rules: Rulebook) -> Scorecard {
  proved require competitor.follows(rules)
  claim result.name == competitor.name and result.deductions == competitor.deductions
  claim result.elements.is_right(competitor.items, :element, rules)
  claim result.components.is_right(competitor.items, :component, rules)

  // Each deduction comes off once, before the total is rounded.
  spec owed = exact_sum(competitor.deductions.map(deduction => deduction.amount))
  claim if result.total is some(total) {
    result.elements.subtotal is some(first)
      and result.components.subtotal is some(second)
      and total.follows(first.value.value().plus(second.value.value()).minus(owed), :total, rules)
  }

  // No total leaves an item out, and nobody whose panels were all large enough goes without one.
  claim (result.total is not none) == competitor.can_be_totaled(rules.trim)

  // A total counts each of the rulebook's components once, at the rulebook's own multiplier.
  claim if result.total is not none {
    every item, rule in rules.items {
      if item.kind == :component { result.components.scores_once(item, rule) }
    }
  }

  elements = score_section(competitor.items, :element, rules)
  components = score_section(competitor.items, :component, rules)
  proof rows_match_items(elements, competitor.items, :element, rules)
  proof rows_match_items(components, competitor.items, :component, rules)
  prove every item, rule in rules.items {
    if item.kind == :component and components.subtotal is not none {
      components.scores_once(item, rule)
    }
  } by {
    component_is_scored_once(components, competitor, item, rules)
  }

  total: Figure? = match (elements.subtotal, components.subtotal) {
    (some(first), some(second)) if not competitor.items.is_empty() =>
      settle(net_total(first.value, second.value, competitor.deductions), :total, rules)
    else => none
  }

  Scorecard {
    name: competitor.name,
    elements,
    components,
    deductions: competitor.deductions,
    total,
  }
}

// Deductions never change an item's score or a subtotal, or whether there's a total.
pub proof fn deductions_leave_scores_alone(first: Competitor, second: Competitor, rules: Rulebook) {
  require first.follows(rules), second.follows(rules), first.items == second.items

  claim if score_competitor(first, rules) returns one {
    if score_competitor(second, rules) returns other {
      one.elements == other.elements
        and one.components == other.components
        and (one.total is none) == (other.total is none)
    }
  }
}
