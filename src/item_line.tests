import ./helpers { competitors_in, marks_refusal, ratio, read_under, refusal_under }
import ./lines { Mistake }

type Part = Int where 0 <= it <= 12
type Divisor = Int where 1 <= it <= 12
type Sign = unsigned | plus | minus
type Style = whole | decimal | fraction | mixed

// A mark that a scorer has in mind, and how they choose to type it.
data Intent { sign: Sign, units: u8, top: Part, bottom: Divisor, style: Style }

fn Intent.typed(self) -> Text {
  sign = match @sign {
    :unsigned => ""
    :plus => "+"
    :minus => "-"
  }

  match @style {
    :whole => "{sign}{@units}"
    :decimal => "{sign}{@units}.0"
    :fraction => "{sign}{@top}/{@bottom}"
    :mixed => "{sign}{@units} {@top % @bottom}/{@bottom}"
  }
}

fn Intent.meant(self) -> Fraction {
  sign = if @sign == :minus { -1 } else { 1 }
  match @style {
    :whole | :decimal => ratio(sign * @units, 1)
    :fraction => ratio(sign * @top, @bottom)
    :mixed => ratio(sign * (@bottom * @units + @top % @bottom), @bottom)
  }
}

fn marks_on(line: Str) -> List<Fraction> {
  competitors_in("competitor: Ada\nelement 2A: {line}")[0].items[0].marks
}

test "a line gives the marks that were meant, unless it could mean others" (intents: List<Intent>) {
  line = intents.map(intent => intent.typed()).join(each(" ", "\t\u{a0}"))
  var is_unclear = false
  for at, intent in intents {
    is_bare_part =
      intent.style == :fraction and intent.sign == :unsigned and intent.top < intent.bottom
    follows_whole = at > 0 and intents[at - 1].style == :whole
    if intent.style == :mixed or (is_bare_part and follows_whole) { is_unclear = true }
  }

  if is_unclear {
    expect marks_on(line) fails Mistake { line_number: 2, .. }
  } else {
    expect marks_on(line) == intents.map(intent => intent.meant())
  }
}

test "a mixed number's refusal says how to write it as one mark, and as two" {
  (pair, one, two) = each(
    ("-7 1/2", "-7.5", "-7 +1/2"),
    ("-0 1/4", "-0.25", "-0 +1/4"),
    ("+7 1/3", "22/3", "+7 +1/3"),
    ("07 00/2", "7", "07 +00/2"),
  )
  expect marks_refusal("competitor: Ada\nelement 2A: 1 {pair} 1")
    == "2: '{pair}' could be one mark or two; write {one} for one, or {two} for two"
  expect marks_on(one).size == 1 and marks_on(two).size == 2
}

test "a word that isn't a number is no part of a mixed one" {
  (line, word) = each(("7 1/0", "1/0"), ("7 1/2x", "1/2x"), ("x 1/2", "x"), ("+-7 1/2", "+-7"))
  expect marks_refusal("competitor: Ada\nelement 2A: {line}")
    .starts_with("2: '{word}' isn't a number")
}

expect marks_refusal("competitor: Ada\nelement 2A: 1 - 2")
  == "2: '-' isn't a number such as 3, -0.25 or 2/3"

expect refusal_under("judges: 3", "element 2A: 1 -")
  == "2: this line has 2 entries, but the rulebook has 3 judges"

expect refusal_under("judges: 1", "component Style:")
  == "2: this line has 0 entries, but the rulebook has 1 judge"

expect refusal_under("judges: 2", "element 2A: 1 --").starts_with("2: '--' isn't a number")
expect refusal_under("judges: 2", "element 2A: 1 7 1/2").starts_with("2: '7 1/2' could be one")
expect refusal_under("judges: 3", "element 2A: 7 - 1/2") == "no mistake"

test "a line needs one entry for each judge, and a dash is no mark" (entries: List<i8?>) {
  item = each("element 2A", "component Style")
  words = entries.map(entry => if entry is some(mark) { "{mark}" } else { "-" })
  line = "{item}: {words.join(" ")}"
  judges = max(entries.size + each(-1, 0, 1), 1)
  if judges == entries.size {
    expect read_under("judges: {judges}", line)
      == read_under("", "{item}: {words.filter(word => word != "-").join(" ")}")
  } else {
    expect read_under("judges: {judges}", line) fails Mistake { line_number: 2, .. }
  }
}

const ranges = "range element: -5 to 5\nrange component: 0 to 10 step 0.25"

expect refusal_under(ranges, "element 2A: 7 1/2").starts_with("2: '7 1/2' could be one")
expect refusal_under(ranges, "element 2A: -5 +1/7 5") == "no mistake"

expect refusal_under(ranges, "element 2A: 1 6 1")
  == "2: '6' is outside the element range, '-5 to 5'"

expect refusal_under(ranges, "component Style: 7 8.20")
  == "2: '8.20' isn't on a step of the component range, '0 to 10 step 0.25'"

test "a mark is allowed exactly when it's one of those that its range counts out" (
  low: i8,
  width: Part,
  step: Divisor?,
  denominator: Divisor,
) {
  // All of these count the same fraction of a point.
  high = Int(low) + width
  mark = Int(low) + each(-13..=25)
  var allowed = List<Int>()
  for count in Int(low)..=high by (step else 1) { allowed.push(count) }

  (kind, item, other) = each(
    ("element", "element 2A", "component Style"),
    ("component", "component Style", "element 2A"),
  )
  ending = if step is some(size) { " step {size}/{denominator}" } else { "" }
  rule = "range {kind}: {low}/{denominator} to {high}/{denominator}{ending}"
  line = "{item}: {mark}/{denominator}"
  if allowed.has(mark) {
    expect read_under(rule, line) == read_under("", line)
  } else {
    expect read_under(rule, line) fails Mistake { line_number: 2, .. }
  }

  expect refusal_under(rule, "{other}: {mark}/{denominator}") == "no mistake"
}
