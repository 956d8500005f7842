// A competitor in one segment, with the marks and deductions that they were given.
import ./fraction { Fraction }
import ./names { CompetitorKey }
import ./panel { Trim }
import ./rulebook { Item, ItemRule, Rulebook }

pub data MarkedItem { item: Item, rule: ItemRule, marks: List<Fraction> }

pub fn MarkedItem.label(self) -> Text { "{@item.kind.name} {@rule.name}" }

pub spec fn MarkedItem.is_in_range(self, rules: Rulebook) -> Bool {
  every mark in @marks { rules.allows(mark.value(), @item.kind) }
}

pub type Amount = Fraction where it.numerator.sign() > 0

// Points that the referee takes off a total, such as for a fall.
pub data Deduction { name: Text, amount: Amount }

// An element may be here any number of times. A component has no marks if the file has no line for
// it. The key is the same for every spelling of the name.
pub data Competitor {
  name: Text,
  key: CompetitorKey,
  items: List<MarkedItem>,
  deductions: List<Deduction>,
}

// Whether each item has the rulebook's own multiplier and base value and only marks that it allows,
// and each of the rulebook's components is here exactly once.
pub spec fn Competitor.follows(self, rules: Rulebook) -> Bool {
  @has_rules_from(rules) and every item, _ in rules.items {
    if item.kind == :component { @times_listed(item) == 1 }
  }
}

pub spec fn Competitor.has_rules_from(self, rules: Rulebook) -> Bool {
  every marked in @items {
    rules.items.get(marked.item) == marked.rule and marked.is_in_range(rules)
  }
}

pub spec fn Competitor.times_listed(self, item: Item) -> Int {
  @items.count(marked => marked.item == item)
}

pub spec fn Competitor.can_be_totaled(self, trim: Trim) -> Bool {
  @items.size > 0 and every marked in @items { marked.marks.size > trim.lowest + trim.highest }
}

// The same as `follows`, except that components may still be missing.
pub spec fn Competitor.follows_so_far(self, rules: Rulebook) -> Bool {
  @has_rules_from(rules) and every item, _ in rules.items {
    if item.kind == :component { @times_listed(item) <= 1 }
  }
}

pub fn Competitor.has(self, item: Item) -> Bool { @items.any(marked => marked.item == item) }

pub fn Competitor.add_missing_components(edit self, rules: Rulebook) {
  proved require @follows_so_far(rules)
  claim @follows(rules)

  // Nothing that was read is changed, and no marks are made up.
  claim @name == old @name and @key == old @key and (old @items).is_prefix_of(@items)
  claim @deductions == old @deductions
  claim every added in @items[(old @items).size..] {
    added.item.kind == :component and added.marks.is_empty()
  }

  for item, rule in rules.items {
    invariant @follows_so_far(rules)
    invariant every done, _ in rules.items {
      if done.kind == :component and not _rest.has(done) { @times_listed(done) == 1 }
    }

    if item.kind == :component and not @has(item) {
      @items.push(MarkedItem { item, rule, marks: [] })
    }
  }
}
