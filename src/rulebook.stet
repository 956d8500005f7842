// A rulebook, and the file that states it.
import big { Integer }
import unicode
import ./fraction { Fraction, Ratio }
import ./lines { Entry, Mistake }
import ./names { ItemKey, is_blank_name }
import ./notation { meaning, spells }
import ./numeral
import ./panel { Trim }
import ./range { Increment, Range }
import ./rounding { Mode }

pub type Kind = element | component

// Something that a panel marks.
pub data Item { kind: Kind, key: ItemKey }

// The name is spelled as in the rulebook, since some scripts need their invisible characters.
pub data ItemRule { name: Text, multiplier: Fraction, base: Fraction? }

// The steps at which a rulebook may round.
pub type Step =
  | mean(Kind)      // an item's trimmed mean
  | product(Kind)   // that times the multiplier
  | score(Kind)     // that plus any base value
  | subtotal(Kind)  // the sum of a competitor's scores of this kind
  | total           // the sum of both subtotals, less any deductions

pub type JudgeCount = Int where it >= 1

// The last place that goes on after a segment.
pub type Cutoff = Integer where it.sign() > 0

pub data Rulebook {
  trim: Trim,
  judges: JudgeCount?,
  ranges: Map<Kind, Range>,
  items: Map<Item, ItemRule>,
  roundings: Map<Step, Mode>,
  tie_break: Kind?,  // the subtotal that ranks equal totals
  advance: Cutoff?,
}

pub spec fn Rulebook.allows(self, mark: Ratio, kind: Kind) -> Bool {
  if @ranges.get(kind) is some(range) { range.allows(mark) }
}

pub fn Step.label(self) -> Text {
  match self {
    :mean(kind) => "{kind.name} mean"
    :product(kind) => "{kind.name} product"
    :score(kind) => "{kind.name} score"
    :subtotal(kind) => "{kind.name} subtotal"
    :total => "total"
  }
}

fn all_steps() -> List<Step> {
  var steps = List<Step>()
  for kind in Kind.all {
    steps.extend([:mean(kind), :product(kind), :score(kind), :subtotal(kind)])
  }

  steps.push(:total)
  steps
}

type End = lowest | highest

const keywords = "drop, judges, range, round, tie-break, advance, element or component"

pub fn parse(text: Str) -> Rulebook {
  var drops = Map<End, Size>(), items = Map<Item, ItemRule>(), roundings = Map<Step, Mode>()
  var judges: JudgeCount? = none, ranges = Map<Kind, Range>()
  var tie_break: Kind? = none, advance: Cutoff? = none
  lines.each_entry(text, entry => {
    match entry.keyword {
      "drop" => set_once(edit drops, read_end(entry), read_count(entry), entry)
      "judges" => fill_once(edit judges, read_judges(entry), entry)
      "range" => set_once(edit ranges, read_range_kind(entry), read_range(entry), entry)
      "round" => set_once(edit roundings, read_step(entry), read_mode(entry), entry)
      "tie-break" => fill_once(edit tie_break, read_tie_break(entry), entry)
      "advance" => fill_once(edit advance, read_advance(entry), entry)
      else => {
        kind = Kind.from_name(entry.keyword)
          else fail entry.mistake("expected {keywords}, not '{entry.keyword}'")
        set_once(edit items, read_item(kind, entry), read_item_rule(kind, entry), entry)
      }
    }
  })

  trim = Trim { lowest: stated_drop(drops, :lowest), highest: stated_drop(drops, :highest) }
  Rulebook { trim, judges, ranges, items, roundings, tie_break, advance }
}

fn set_once<K: Key, V>(edit rules: Map<K, V>, take key: K, take value: V, entry: Entry) {
  if rules.put(key, value) is not none {
    fail entry.mistake("'{entry.keyword} {entry.name}' is stated twice")
  }
}

fn fill_once<V>(edit rule: V?, take value: V, entry: Entry) {
  if rule is not none { fail entry.mistake("'{entry.keyword}' is stated twice") }
  rule = value
}

fn stated_drop(drops: Map<End, Size>, end: End) -> Size {
  drops.get(end) else fail Mistake { message: "there's no line such as 'drop {end.name}: 1'" }
}

fn read_end(entry: Entry) -> End {
  claim if succeeds { result.name == entry.name }

  End.from_name(entry.name) else fail entry.mistake("expected 'drop lowest' or 'drop highest'")
}

fn read_count(entry: Entry) -> Size {
  claim if succeeds { parsed_int(entry.value) == result }

  if entry.value.to_int() is some(number) and Size.of(number) is some(count) { return count }
  fail entry.mistake("'{entry.value}' isn't a possible number of marks")
}

fn read_judges(entry: Entry) -> JudgeCount {
  claim if succeeds { parsed_int(entry.value) == result }

  if not entry.name.is_empty() { fail entry.mistake("expected 'judges: NUMBER'") }
  if entry.value.to_int() is some(number) and JudgeCount.of(number) is some(count) { return count }
  fail entry.mistake("'{entry.value}' isn't a possible number of judges")
}

fn read_tie_break(entry: Entry) -> Kind {
  claim if succeeds { result.name == entry.value }

  if entry.name.is_empty() and Kind.from_name(entry.value) is some(kind) { return kind }
  fail entry.mistake("expected 'tie-break: element' or 'tie-break: component'")
}

fn read_advance(entry: Entry) -> Cutoff {
  claim if succeeds {
    meaning(entry.value) is some(meant) and meant.equals(Ratio { top: result.value(), bottom: 1 })
  }

  if not entry.name.is_empty() { fail entry.mistake("expected 'advance: NUMBER'") }
  if numeral.read_whole(entry.value) is some(number) and Cutoff.of(number) is some(cutoff) {
    return cutoff
  }

  fail entry.mistake("'{entry.value}' isn't a whole number from 1")
}

fn read_range_kind(entry: Entry) -> Kind {
  claim if succeeds { result.name == entry.name }

  Kind.from_name(entry.name)
    else fail entry.mistake("expected 'range element' or 'range component'")
}

fn read_range(entry: Entry) -> Range {
  // Each number is the one that's written in its place.
  spec written = unicode.words(entry.value)
  claim if succeeds {
    written.size >= 3
      and spells(written[0], result.low)
      and written[1] == "to"
      and spells(written[2], result.high)
  }

  claim if succeeds {
    match result.step {
      some(step) => written.size == 5 and written[3] == "step" and spells(written[4], step)
      none => written.size == 3
    }
  }

  // Some mark is always allowed.
  claim if succeeds { result.allows(result.low.value()) }

  words = unicode.words(entry.value)
  if words is not [_, "to", _] | [_, "to", _, "step", _] {
    fail entry.mistake("expected 'NUMBER to NUMBER' or 'NUMBER to NUMBER step NUMBER'")
  }

  low = entry.read_number(words[0])
  high = entry.read_number(words[2])
  if high.is_below(low) {
    fail entry.mistake("the lower end, '{words[0]}', is above the upper end, '{words[2]}'")
  }

  step: Increment? = if words.get(4) is some(word) { read_increment(word, entry) } else { none }
  prove if step is some(size) {
    low.value().minus(low.value()).equals(size.value().times(Ratio { top: 0, bottom: 1 }))
  }

  Range { low, high, step, wording: words.join(" ") }
}

fn read_increment(word: Str, entry: Entry) -> Increment {
  Increment.of(entry.read_number(word))
    else fail entry.mistake("the step, '{word}', isn't above zero")
}

fn read_step(entry: Entry) -> Step {
  claim if succeeds { result.label() == entry.name }

  steps = all_steps()
  steps.first_where(step => step.label() == entry.name) else {
    choices = steps.map(step => step.label()).join(", ")
    fail entry.mistake("'{entry.name}' isn't a step; choose from {choices}")
  }
}

fn read_mode(entry: Entry) -> Mode {
  claim succeeds == Mode.all.any(mode => mode.word == entry.value)
  claim if succeeds { result.word == entry.value }

  Mode.all.first_where(mode => mode.word == entry.value) else {
    choices = Mode.all.map(mode => mode.word).join(", ")
    fail entry.mistake("'{entry.value}' isn't a way to round; choose from {choices}")
  }
}

pub fn read_item(kind: Kind, entry: Entry) -> Item {
  if is_blank_name(entry.name) { fail entry.mistake("this {kind.name} has no name") }
  Item { kind, key: ItemKey(entry.name) }
}

fn read_item_rule(kind: Kind, entry: Entry) -> ItemRule {
  claim if succeeds { result.name == entry.name }

  // Each number is the one that's written after its name, and only an element has a base value.
  spec words = unicode.words(entry.value)
  claim if succeeds {
    words.size >= 2 and words[0] == "multiplier" and spells(words[1], result.multiplier)
  }

  claim if succeeds {
    match result.base {
      some(base) =>
        kind == :element and words.size == 4 and words[2] == "base" and spells(words[3], base)
      none => words.size == 2
    }
  }

  match unicode.words(entry.value) {
    ["multiplier", multiplier] => ItemRule {
      name: entry.name,
      multiplier: entry.read_number(multiplier),
      base: none,
    }
    ["multiplier", multiplier, "base", base] if kind == :element => ItemRule {
      name: entry.name,
      multiplier: entry.read_number(multiplier),
      base: entry.read_number(base),
    }
    else => fail entry.mistake(match kind {
      :element => "expected 'multiplier NUMBER' or 'multiplier NUMBER base NUMBER'"
      :component => "expected just 'multiplier NUMBER', since a component has no base value"
    })
  }
}
