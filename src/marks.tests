import ./helpers { competitors_in, marks_refusal, ratio, read_under, refusal_under, sample_rules }
import ./rulebook { Item, ItemRule }

fn outline(competitor: Competitor) -> List<Text> {
  competitor.items.map(marked => "{marked.rule.name} {marked.marks.size}")
}

test "marks belong to the competitor above them, and get their item's rule" {
  competitors =
    competitors_in("competitor: Ada  Berg\nelement 2A: 1\t-0.5\ncompetitor: Bo\ncomponent Style: 7")
  expect competitors.map(competitor => competitor.name) == ["Ada Berg", "Bo"]
  expect competitors[0].items[0] == MarkedItem {
    item: Item { kind: :element, key: ItemKey("2A") },
    rule: ItemRule { name: "2A", multiplier: ratio(33, 100), base: ratio(33, 10) },
    marks: [ratio(1, 1), ratio(-1, 2)],
  }

  expect outline(competitors[1]) == ["Style 1"]
}

test "an element can be repeated, and a missing component has no marks" {
  expect outline(competitors_in("competitor: Ada\nelement 2A: 1 2\nelement 2A:")[0])
    == ["2A 2", "2A 0", "Style 0"]
}

expect marks_refusal("# nobody") == "there's no line such as 'competitor: NAME'"
expect marks_refusal("competitor:") == "1: expected 'competitor: NAME'"
expect marks_refusal("competitor Ada: 1 2 3") == "1: expected 'competitor: NAME'"
expect marks_refusal("competitor: Zoë Li\ncompetitor: ZOË  LI") == "2: 'ZOË LI' is listed twice"

expect marks_refusal("element 2A: 1")
  == "1: marks need a line such as 'competitor: NAME' above them"

expect marks_refusal("competitor: Ada\n2A: 1")
  == "2: expected competitor, element, component or deduction, not '2A'"

expect marks_refusal("competitor: Ada\nelement 2a: 1") == "2: the rulebook has no element '2a'"

expect marks_refusal("competitor: Ada\nelement Style: 1")
  == "2: the rulebook has no element 'Style'"

expect marks_refusal("competitor: Ada\nelement 2A: 1 - 2")
  == "2: '-' isn't a number such as 3, -0.25 or 2/3"

expect marks_refusal("competitor: Ada\ncomponent Style: 7\ncomponent Style: 8")
  == "3: 'Ada' already has marks for component Style"

test "every competitor gets each missing component once, with its own multiplier" {
  three =
    rulebook.parse("{sample_rules}\ncomponent Flow: multiplier 3\ncomponent Poise: multiplier 5")
  competitors = parse("competitor: Ada\ncomponent Flow: 7\ncompetitor: Bo", three)
  expect outline(competitors[0]) == ["Flow 1", "Style 0", "Poise 0"]
  expect outline(competitors[1]) == ["Style 0", "Flow 0", "Poise 0"]
  expect competitors[0].items.map(marked => marked.rule.multiplier)
    == [ratio(3, 1), ratio(2, 1), ratio(5, 1)]
}

type Part = Int where 0 <= it <= 12
type Divisor = Int where 1 <= it <= 12
type Sign = unsigned | plus | minus
type Style = whole | decimal | fraction | mixed

// A mark that a scorer has in mind, and how they choose to type it.
data Intent { sign: Sign, units: u8, top: Part, bottom: Divisor, style: Style }

fn Intent.typed(self) -> Text {
  sign = match @sign {
    :unsigned => ""
    :plus => "+"
    :minus => "-"
  }

  match @style {
    :whole => "{sign}{@units}"
    :decimal => "{sign}{@units}.0"
    :fraction => "{sign}{@top}/{@bottom}"
    :mixed => "{sign}{@units} {@top % @bottom}/{@bottom}"
  }
}

fn Intent.meant(self) -> Fraction {
  sign = if @sign == :minus { -1 } else { 1 }
  match @style {
    :whole | :decimal => ratio(sign * @units, 1)
    :fraction => ratio(sign * @top, @bottom)
    :mixed => ratio(sign * (@bottom * @units + @top % @bottom), @bottom)
  }
}

fn marks_on(line: Str) -> List<Fraction> {
  competitors_in("competitor: Ada\nelement 2A: {line}")[0].items[0].marks
}

test "a line gives the marks that were meant, unless it could mean others" (intents: List<Intent>) {
  line = intents.map(intent => intent.typed()).join(each(" ", "\t\u{a0}"))
  var is_unclear = false
  for at, intent in intents {
    is_bare_part =
      intent.style == :fraction and intent.sign == :unsigned and intent.top < intent.bottom
    follows_whole = at > 0 and intents[at - 1].style == :whole
    if intent.style == :mixed or (is_bare_part and follows_whole) { is_unclear = true }
  }

  if is_unclear {
    expect marks_on(line) fails Mistake { line_number: 2, .. }
  } else {
    expect marks_on(line) == intents.map(intent => intent.meant())
  }
}

test "a mixed number's refusal says how to write it as one mark, and as two" {
  (pair, one, two) = each(
    ("-7 1/2", "-7.5", "-7 +1/2"),
    ("-0 1/4", "-0.25", "-0 +1/4"),
    ("+7 1/3", "22/3", "+7 +1/3"),
    ("07 00/2", "7", "07 +00/2"),
  )
  expect marks_refusal("competitor: Ada\nelement 2A: 1 {pair} 1")
    == "2: '{pair}' could be one mark or two; write {one} for one, or {two} for two"
  expect marks_on(one).size == 1 and marks_on(two).size == 2
}

test "a word that isn't a number is no part of a mixed one" {
  (line, word) = each(("7 1/0", "1/0"), ("7 1/2x", "1/2x"), ("x 1/2", "x"), ("+-7 1/2", "+-7"))
  expect marks_refusal("competitor: Ada\nelement 2A: {line}")
    .starts_with("2: '{word}' isn't a number")
}

expect refusal_under("judges: 3", "element 2A: 1 -")
  == "2: this line has 2 entries, but the rulebook has 3 judges"

expect refusal_under("judges: 1", "component Style:")
  == "2: this line has 0 entries, but the rulebook has 1 judge"

expect refusal_under("judges: 2", "element 2A: 1 --").starts_with("2: '--' isn't a number")
expect refusal_under("judges: 2", "element 2A: 1 7 1/2").starts_with("2: '7 1/2' could be one")
expect refusal_under("judges: 3", "element 2A: 7 - 1/2") == "no mistake"

test "with judges, a component that has no line still has no marks" {
  expect outline(read_under("judges: 2", "element 2A: - -")) == ["2A 0", "Style 0"]
}

test "a line needs one entry for each judge, and a dash is no mark" (entries: List<i8?>) {
  item = each("element 2A", "component Style")
  words = entries.map(entry => if entry is some(mark) { "{mark}" } else { "-" })
  line = "{item}: {words.join(" ")}"
  judges = max(entries.size + each(-1, 0, 1), 1)
  if judges == entries.size {
    expect read_under("judges: {judges}", line)
      == read_under("", "{item}: {words.filter(word => word != "-").join(" ")}")
  } else {
    expect read_under("judges: {judges}", line) fails Mistake { line_number: 2, .. }
  }
}

const ranges = "range element: -5 to 5\nrange component: 0 to 10 step 0.25"

expect refusal_under(ranges, "element 2A: 7 1/2").starts_with("2: '7 1/2' could be one")
expect refusal_under(ranges, "element 2A: -5 +1/7 5") == "no mistake"

expect refusal_under(ranges, "element 2A: 1 6 1")
  == "2: '6' is outside the element range, '-5 to 5'"

expect refusal_under(ranges, "component Style: 7 8.20")
  == "2: '8.20' isn't on a step of the component range, '0 to 10 step 0.25'"

test "a mark is allowed exactly when it's one of those that its range counts out" (
  low: i8,
  width: Part,
  step: Divisor?,
  denominator: Divisor,
) {
  // All of these count the same fraction of a point.
  high = Int(low) + width
  mark = Int(low) + each(-13..=25)
  var allowed = List<Int>()
  for count in Int(low)..=high by (step else 1) { allowed.push(count) }

  (kind, item, other) = each(
    ("element", "element 2A", "component Style"),
    ("component", "component Style", "element 2A"),
  )
  ending = if step is some(size) { " step {size}/{denominator}" } else { "" }
  rule = "range {kind}: {low}/{denominator} to {high}/{denominator}{ending}"
  line = "{item}: {mark}/{denominator}"
  if allowed.has(mark) {
    expect read_under(rule, line) == read_under("", line)
  } else {
    expect read_under(rule, line) fails Mistake { line_number: 2, .. }
  }

  expect refusal_under(rule, "{other}: {mark}/{denominator}") == "no mistake"
}

test "each deduction belongs to the competitor above it, and isn't an item" {
  competitors = competitors_in("""
    competitor: Ada
    deduction Fall: 1
    component Style: 7
    deduction Time   violation : +1/2
    deduction Fall: 1.0
    competitor: Bo
    competitor: Cy
    deduction Style: 2
    """)
  fall = Deduction { name: "Fall", amount: ratio(1, 1) }
  expect competitors[0].deductions
    == [fall, Deduction { name: "Time violation", amount: ratio(1, 2) }, fall]
  expect competitors[1].deductions.is_empty()
  expect competitors[2].deductions == [Deduction { name: "Style", amount: ratio(2, 1) }]
  expect competitors.map(outline) == [["Style 1"], ["Style 0"], ["Style 0"]]
}

expect refusal_under("judges: 3\n{ranges}", "deduction Fall: 10.1") == "no mistake"
expect refusal_under("", "deduction: 1") == "2: this deduction has no name"

expect marks_refusal("deduction Fall: 1\ncompetitor: Ada")
  == "1: a deduction needs a line such as 'competitor: NAME' above it"

test "a deduction has exactly one amount" {
  value = each("", "1 1", "1 1/2", "- 1", "1 # twice", "late: 1")
  expect refusal_under(each("", "judges: 2"), "deduction Fall: {value}")
    == "2: a deduction needs one amount, with nothing after it"
}

test "an amount has to be a number, even where a mark could be a dash" {
  word = each("-", "one", "0,5", "1/0", "1pt")
  expect refusal_under("judges: 1", "deduction Fall: {word}")
    == "2: '{word}' isn't a number such as 3, -0.25 or 2/3"
}

test "an amount has to be above zero" {
  word = each("0", "+0.00", "-0", "0/3", "-1", "-1/1000")
  expect refusal_under("", "deduction Fall: {word}")
    == "2: the amount to take off, '{word}', isn't above zero"
}

table Line        | typed: Str {
  competitor      | "competitor: Skater"
  element         | "element 2A: 1 2 3"
  no_marks        | "element 2A:"
  component       | "component Style: 7"
  deduction       | "deduction Fall: 1"
  tight_deduction | "deduction Fall:1"
}

test "wherever a line break is lost between two entries, that line is refused" (drawn: List<Line>) {
  var typed: List<Text> = ["competitor: Ada"], has_component = false
  for at, line in drawn {
    if line == :component and has_component { continue }
    has_component = line == :component or (has_component and line != :competitor)
    typed.push(if line == :competitor { "{line.typed} {at}" } else { line.typed })
  }

  expect marks_refusal(typed.join("\n")) == "no mistake"

  gap = each("", " ", "\t", "\u{feff}")
  for next in 1..typed.size {
    damaged = typed[..next].join("\n") + gap + typed[next..].join("\n")
    expect marks_refusal(damaged).starts_with("{next}: ")
  }
}

type Minute = Int where 0 <= it <= 99
type Second = Int where 0 <= it <= 59

test "no part of a time is ever taken off as points" (minute: Minute, second: Second) {
  lead = each("", "Fall at ", "Fall@", "Fall at 1:")
  ending = each("", ".5", " 1", ": 1", ":30")
  expect read_under("", "deduction {lead}{minute}:{second.zero_pad(2)}{ending}") fails Mistake {
    line_number: 2,
    ..,
  }
}

test "a deduction is read as it's written, unless digits touch its colon on both sides" {
  (name, ends_in_digit) =
    each(("Fall", false), ("2nd fall", false), ("Fall ٢", false), ("Fall 0", true), ("Fall9", true))
  (word, amount, starts_with_digit) =
    each(("0.5", ratio(1, 2), true), ("9", ratio(9, 1), true), ("+1/3", ratio(1, 3), false))
  colon = each(":", ": ", " :", " : ", ":\t", "\u{a0}:")
  line = "deduction {name}{colon}{word}"
  if ends_in_digit and colon == ":" and starts_with_digit {
    expect read_under("", line) fails Mistake { line_number: 2, .. }
  } else {
    expect read_under("", line).deductions == [Deduction { name, amount }]
  }
}

expect refusal_under("element Spin4:multiplier 1", "element Spin4:15") == "no mistake"
