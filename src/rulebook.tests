import ./helpers { mistake_in, ratio }

fn refusal(text: Str) -> Text {
  mistake_in(() => { _ = parse(text) })
}

test "a rulebook states trimming, items and rounding" {
  rules = parse("""
    drop highest: 2
    drop lowest: 0
    element 3Lz: multiplier 0.59 base 5.90
    element Fall: multiplier -1
    component Skating skills: multiplier 5/3
    round element product: half-even
    round total: floor
    """)
  expect rules.trim == Trim { lowest: 0, highest: 2 }
  expect rules.items == Map.of_pairs([
    (
      Item { kind: :element, key: ItemKey("3Lz") },
      ItemRule { name: "3Lz", multiplier: ratio(59, 100), base: ratio(59, 10) },
    ),
    (
      Item { kind: :element, key: ItemKey("Fall") },
      ItemRule { name: "Fall", multiplier: ratio(-1, 1), base: none },
    ),
    (
      Item { kind: :component, key: ItemKey("Skating skills") },
      ItemRule { name: "Skating skills", multiplier: ratio(5, 3), base: none },
    ),
  ])
  expect rules.roundings
    == Map.of_pairs([(Step.product(:element), Mode.half_even), (Step.total, Mode.floor)])
}

test "any step can be rounded in any mode" (step: Step, mode: Mode) {
  rules =
    parse("drop lowest: 1\ndrop highest: 1\nround {step.label()}: {mode.name.replace("_", "-")}")
  expect rules.roundings == Map.of_pairs([(step, mode)])
}

expect refusal("") == "there's no line such as 'drop lowest: 1'"
expect refusal("drop lowest: 1") == "there's no line such as 'drop highest: 1'"
expect refusal("drop: 1") == "1: expected 'drop lowest' or 'drop highest'"

expect refusal("trim: 1")
  == "1: expected drop, judges, range, round, tie-break, advance, element or component, not 'trim'"

expect refusal("element: multiplier 1") == "1: this element has no name"
expect refusal("element 2A: multiplier 0,5") == "1: '0,5' isn't a number such as 3, -0.25 or 2/3"

expect refusal("element 2A: base 3.30")
  == "1: expected 'multiplier NUMBER' or 'multiplier NUMBER base NUMBER'"

expect refusal("component Style: multiplier 1 base 2")
  == "1: expected just 'multiplier NUMBER', since a component has no base value"

expect refusal("round mean: floor")
  .starts_with("1: 'mean' isn't a step; choose from element mean, ")

// People disagree about where "half up" takes a negative value.
expect refusal("round total: half-up")
  .starts_with("1: 'half-up' isn't a way to round; choose from ")

test "the number to drop is a count" {
  count = each("", "-1", "1.5", "one", "1 2", "9223372036854775807", "99999999999999999999")
  expect refusal("drop lowest: {count}") == "1: '{count}' isn't a possible number of marks"
}

test "nothing can be stated twice" {
  (key, value) = each(
    ("drop lowest", "1"),
    ("round total", "floor"),
    ("element 2A", "multiplier 1"),
    ("range element", "0 to 1"),
  )
  expect refusal("{key}: {value}\n{key}: {value}") == "2: '{key}' is stated twice"
}

test "any numbers of marks can be dropped" (lowest: Size, highest: Size) {
  expect parse("drop highest: {highest}\ndrop lowest: {lowest}").trim == Trim { lowest, highest }
}

test "a mixed number is refused wherever a rulebook has a number" {
  line = each(
    "drop lowest: 1 1/2",
    "element 2A: multiplier 1 1/2",
    "element 2A: multiplier 1 base 3 1/2",
    "component Style: multiplier 1 1/2",
    "range element: 0 to 7 1/2",
    "range element: 0 to 9 step 1 1/2",
  )
  expect parse(line) fails Mistake { line_number: 1, .. }
}

test "the number of judges may be stated anywhere, or not at all" (judges: JudgeCount) {
  var stated: List<Text> = ["drop lowest: 1", "drop highest: 1"]
  expect parse(stated.join("\n")).judges is none
  stated.insert(each(0..=2), "judges: {judges}")
  expect parse(stated.join("\n")).judges == judges
}

expect refusal("judges element: 5") == "1: expected 'judges: NUMBER'"
expect refusal("judges: 5\njudges: 5") == "2: 'judges' is stated twice"

test "the number of judges is a whole number, 1 or more" {
  count = each("", "0", "-1", "1.5", "5.0", "five", "1 1/2", "99999999999999999999")
  expect refusal("judges: {count}") == "1: '{count}' isn't a possible number of judges"
}

test "each kind of item has its own range, or none" {
  drops = "drop lowest: 0\ndrop highest: 0"
  expect parse("range component:  1/2 to\t10 step 1/3\n{drops}").ranges == Map.of_pairs([
    (
      Kind.component,
      Range {
        low: ratio(1, 2),
        high: ratio(10, 1),
        step: ratio(1, 3),
        wording: "1/2 to 10 step 1/3",
      },
    ),
  ])
  expect parse("{drops}\nrange element: -5 to -5.0").ranges == Map.of_pairs([
    (
      Kind.element,
      Range { low: ratio(-5, 1), high: ratio(-5, 1), step: none, wording: "-5 to -5.0" },
    ),
  ])
}

expect refusal("range: 0 to 1") == "1: expected 'range element' or 'range component'"
expect refusal("range element 2A: 0 to 1") == "1: expected 'range element' or 'range component'"
expect refusal("range element: 5 to -5") == "1: the lower end, '5', is above the upper end, '-5'"
expect refusal("range element: 0 to ten") == "1: 'ten' isn't a number such as 3, -0.25 or 2/3"

test "a range has two ends, and perhaps a step" {
  value = each("", "0", "0 to", "0 - 9", "0 to 9 step", "0 to 9 by 1", "0 to 9 step 1 step 1")
  expect refusal("range element: {value}")
    == "1: expected 'NUMBER to NUMBER' or 'NUMBER to NUMBER step NUMBER'"
}

test "a step is above zero" {
  step = each("0", "-0", "0/3", "-0.25")
  expect refusal("range element: 0 to 9 step {step}") == "1: the step, '{step}', isn't above zero"
}

const no_drops = "drop lowest: 0\ndrop highest: 0"

expect parse(no_drops).tie_break is none and parse(no_drops).advance is none

test "a tie-break names either kind" (kind: Kind) {
  expect parse("tie-break: {kind.name}\n{no_drops}").tie_break == kind
}

test "a tie-break names nothing else" {
  line = each("tie-break:", "tie-break: total", "tie-break: Element", "tie-break element: element")
  expect refusal(line) == "1: expected 'tie-break: element' or 'tie-break: component'"
}

test "any number may advance" {
  count = each("1", "24", "99999999999999999999")
  expect parse("{no_drops}\nadvance: {each("", "+", "0")}{count}").advance?.decimal() == count
}

test "the number that advance is a whole number from 1" {
  count = each("", "0", "-0", "-1", "1.5", "4.0", "8/2", "four", "1 1/2")
  expect refusal("advance: {count}") == "1: '{count}' isn't a whole number from 1"
}

expect refusal("advance top: 4") == "1: expected 'advance: NUMBER'"
expect refusal("advance: 4\nadvance: 4") == "2: 'advance' is stated twice"
expect refusal("tie-break: element\ntie-break: component") == "2: 'tie-break' is stated twice"
