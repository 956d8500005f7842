import ./competitor { Deduction }
import ./helpers { competitors_in, marks_refusal, ratio, read_under, sample_rules }
import ./rulebook { Item, ItemRule }

fn outline(competitor: Competitor) -> List<Text> {
  competitor.items.map(marked => "{marked.rule.name} {marked.marks.size}")
}

test "marks belong to the competitor above them, and get their item's rule" {
  competitors =
    competitors_in("competitor: Ada  Berg\nelement 2A: 1\t-0.5\ncompetitor: Bo\ncomponent Style: 7")
  expect competitors.map(competitor => competitor.name) == ["Ada Berg", "Bo"]
  expect competitors[0].items[0] == MarkedItem {
    item: Item { kind: :element, key: ItemKey("2A") },
    rule: ItemRule { name: "2A", multiplier: ratio(33, 100), base: ratio(33, 10) },
    marks: [ratio(1, 1), ratio(-1, 2)],
  }

  expect outline(competitors[1]) == ["Style 1"]
}

test "an element can be repeated, and a missing component has no marks" {
  expect outline(competitors_in("competitor: Ada\nelement 2A: 1 2\nelement 2A:")[0])
    == ["2A 2", "2A 0", "Style 0"]
}

expect marks_refusal("# nobody") == "there's no line such as 'competitor: NAME'"
expect marks_refusal("competitor:") == "1: expected 'competitor: NAME'"
expect marks_refusal("competitor Ada: 1 2 3") == "1: expected 'competitor: NAME'"
expect marks_refusal("competitor: Zoë Li\ncompetitor: ZOË  LI") == "2: 'ZOË LI' is listed twice"

expect marks_refusal("element 2A: 1")
  == "1: marks need a line such as 'competitor: NAME' above them"

expect marks_refusal("competitor: Ada\n2A: 1")
  == "2: expected competitor, element, component or deduction, not '2A'"

expect marks_refusal("competitor: Ada\nelement 2a: 1") == "2: the rulebook has no element '2a'"

expect marks_refusal("competitor: Ada\nelement Style: 1")
  == "2: the rulebook has no element 'Style'"

expect marks_refusal("competitor: Ada\ncomponent Style: 7\ncomponent Style: 8")
  == "3: 'Ada' already has marks for component Style"

test "every competitor gets each missing component once, with its own multiplier" {
  three =
    rulebook.parse("{sample_rules}\ncomponent Flow: multiplier 3\ncomponent Poise: multiplier 5")
  competitors = parse("competitor: Ada\ncomponent Flow: 7\ncompetitor: Bo", three)
  expect outline(competitors[0]) == ["Flow 1", "Style 0", "Poise 0"]
  expect outline(competitors[1]) == ["Style 0", "Flow 0", "Poise 0"]
  expect competitors[0].items.map(marked => marked.rule.multiplier)
    == [ratio(3, 1), ratio(2, 1), ratio(5, 1)]
}

test "with judges, a component that has no line still has no marks" {
  expect outline(read_under("judges: 2", "element 2A: - -")) == ["2A 0", "Style 0"]
}

test "each deduction belongs to the competitor above it, and isn't an item" {
  competitors = competitors_in("""
    competitor: Ada
    deduction Fall: 1
    component Style: 7
    deduction Time   violation : +1/2
    deduction Fall: 1.0
    competitor: Bo
    competitor: Cy
    deduction Style: 2
    """)
  fall = Deduction { name: "Fall", amount: ratio(1, 1) }
  expect competitors[0].deductions
    == [fall, Deduction { name: "Time violation", amount: ratio(1, 2) }, fall]
  expect competitors[1].deductions.is_empty()
  expect competitors[2].deductions == [Deduction { name: "Style", amount: ratio(2, 1) }]
  expect competitors.map(outline) == [["Style 1"], ["Style 0"], ["Style 0"]]
}

expect marks_refusal("deduction Fall: 1\ncompetitor: Ada")
  == "1: a deduction needs a line such as 'competitor: NAME' above it"

test "a line's own mistake is reported before its lack of a competitor" {
  expect marks_refusal("deduction: 1") == "1: this deduction has no name"
  expect marks_refusal("element 3A: 1") == "1: the rulebook has no element '3A'"
}

table Line        | typed: Str {
  competitor      | "competitor: Skater"
  element         | "element 2A: 1 2 3"
  no_marks        | "element 2A:"
  component       | "component Style: 7"
  deduction       | "deduction Fall: 1"
  tight_deduction | "deduction Fall:1"
}

test "wherever a line break is lost between two entries, that line is refused" (drawn: List<Line>) {
  var typed: List<Text> = ["competitor: Ada"], has_component = false
  for at, line in drawn {
    if line == :component and has_component { continue }
    has_component = line == :component or (has_component and line != :competitor)
    typed.push(if line == :competitor { "{line.typed} {at}" } else { line.typed })
  }

  expect marks_refusal(typed.join("\n")) == "no mistake"

  gap = each("", " ", "\t", "\u{feff}")
  for next in 1..typed.size {
    damaged = typed[..next].join("\n") + gap + typed[next..].join("\n")
    expect marks_refusal(damaged).starts_with("{next}: ")
  }
}
