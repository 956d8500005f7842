// Most of these read whole files, so that they also show that each reader uses the right key.
import ./helpers {
  event_of, marks_refusal, mistake_in, places_in, ratio, refusal_under, sample_rules,
}
import ./lines { Mistake }
import ./marks
import ./rulebook

expect ItemKey("\u{200b} Zoe\u{308} \u{2060} Li\u{ad}").text == "Zo\u{eb} Li"
expect ItemKey("2a") != ItemKey("2A")
expect CompetitorKey("2a") == CompetitorKey("2A")
expect ItemKey("\u{202e}A2") != ItemKey("A2")

test "a zero-width space doesn't give an element a second multiplier" {
  text = "element 2A: multiplier 1\nelement 2A\u{200b}: multiplier 2"
  expect mistake_in(() => { _ = rulebook.parse(text) }).ends_with("is stated twice")
}

test "a zero-width space doesn't let a competitor be listed twice" {
  expect marks_refusal("competitor: Ada Berg\ncompetitor: Ada Berg\u{200b}")
    .ends_with("is listed twice")
}

test "an item is found however its accent was typed" {
  accented = rulebook.parse("{sample_rules}\nelement Arri\u{e8}re: multiplier 7")
  marked = marks.parse("competitor: Ada\nelement Arrie\u{300}re: 1", accented)[0].items[0]
  expect marked.rule.multiplier == ratio(7, 1)
}

// Each glyph can be stored in two ways, which look the same.
table Glyph | usual: Str | other: Str {
  e         | "e"        | "e"
  acute     | "\u{e9}"   | "e\u{301}"
  ring      | "\u{e5}"   | "a\u{30a}"
  two_marks | "\u{1ec7}" | "e\u{302}\u{323}"
  hangul    | "\u{ae40}" | "\u{1100}\u{1175}\u{11b7}"
  after_gap | " z"       | "\u{a0}\tz"
}

table Hidden         | typed: Str {
  nothing            | ""
  soft_hyphen        | "\u{ad}"
  zero_width_space   | "\u{200b}"
  non_joiner         | "\u{200c}"
  direction_mark     | "\u{200f}"
  word_joiner        | "\u{2060}"
  variation_selector | "\u{e0100}"
  byte_order_mark    | "\u{feff}"
}

// One glyph of a name, and what's hidden after each of its characters.
data Keystroke { glyph: Glyph, is_usual: Bool, hidden: Hidden }

fn as_seen(name: [Keystroke]) -> Text { "n{name.map(key => key.glyph.usual).join("")}" }

fn as_typed(name: [Keystroke]) -> Text {
  var typed = "n"
  for key in name {
    for c in (if key.is_usual { key.glyph.usual } else { key.glyph.other }).chars {
      typed.add("{c}{key.hidden.typed}")
    }
  }

  typed
}

test "two names are one exactly when they look the same" (
  name: List<Keystroke>,
  other: List<Keystroke>,
) {
  second = each(as_seen(name), as_typed(other))
  look_the_same = second == as_seen(name) or as_seen(other) == as_seen(name)
  (a, b) = each((as_typed(name), second), (second, as_typed(name)))

  listed = marks_refusal("competitor: {a}\ncompetitor: {b}")
  expect if look_the_same { listed.ends_with("is listed twice") } else { listed == "no mistake" }

  kind = each("element", "component")
  with_a = "{sample_rules}\n{kind} {a}: multiplier 7"
  stated = mistake_in(() => { _ = rulebook.parse("{with_a}\n{kind} {b}: multiplier 8") })
  expect if look_the_same { stated.ends_with("is stated twice") } else { stated == "no mistake" }

  marked = "competitor: Ada\n{kind} {b}: 1"
  if look_the_same {
    expect marks.parse(marked, rulebook.parse(with_a))[0].items[0].rule.multiplier == ratio(7, 1)
  } else {
    expect marks.parse(marked, rulebook.parse(with_a)) fails Mistake { line_number: 2, .. }
  }
}

test "a name that can't be seen is no name" (hidden: Hidden) {
  expect marks_refusal("competitor: {hidden.typed}") == "1: expected 'competitor: NAME'"
  expect marks_refusal("competitor: Ada\nelement {hidden.typed}: 1")
    == "2: this element has no name"
  expect marks_refusal("competitor: Ada\ndeduction {hidden.typed}: 1")
    == "2: this deduction has no name"
}

test "a name is blank exactly when nothing is left of it to compare" {
  for code in 0..=0x10ffff {
    c = Char.of(u32(code)) else continue
    expect is_blank_name("{c}") == visible_form("{c}").is_empty()
  }
}

test "names match across segments as they do within one, and keep their first spelling" {
  expect places_in([("", "Zoë=1 Bo=2"), ("", "B\u{200b}O=1 ZOE\u{308}=3")]) == "Zoë=1 Bo=2"
}

test "items' names aren't matched as loosely as competitors' are" {
  (stated, typed) = each(("Sıla", "Sila"), ("İz", "Iz"), ("Άλμα", "Αλμα"))
  expect refusal_under("element {stated}: multiplier 1", "element {typed}: 1")
    == "2: the rulebook has no element '{typed}'"
}

// Checks each way in which an event tells competitors apart.
fn expect_same_person(first: Str, second: Str, is_same: Bool) {
  in_one_file = mistake_in(() => { _ = event_of([("", "{first}=1 {second}=2")]) })
  expect in_one_file == if is_same { "3: '{second}' is listed twice" } else { "no mistake" }

  rows = places_in([("", "{first}=1"), ("", "{second}=2")])
  expect rows == if is_same { "{first}=1" } else { "{first}= {second}=" }

  after_cut = mistake_in(() => {
    _ = event_of([("advance: 1", "1st=9 {first}=1"), ("", "{second}=2")])
  })

  expect after_cut == if is_same { "1: '{second}' was cut after segment 1" } else { "no mistake" }
}

// Each row is one letter of a name, with the ways to write it. No two rows are the same letter.
table Letter  | spellings: Str {
  i           | "i I ı İ i\u{307} I\u{307}"
  i_acute     | "í Í ı\u{301} İ\u{301}"
  i_diaeresis | "ï Ï i\u{308}"
  i_dot_below | "ị Ị ı\u{323} İ\u{323}"
  e           | "e E"
  e_acute     | "é É e\u{301}"
  z           | "z Z"
  z_dot       | "ż Ż Z\u{307}"
  alpha       | "α Α ά Ά α\u{301} α\u{200b}\u{301} \u{1f71} ὰ ᾶ ἀ Ἄ"
  iota        | "ι Ι ί Ί ϊ Ϊ ΐ Ι\u{308}\u{301} ῗ"
  upsilon     | "υ Υ ύ ϋ Ϋ ΰ ὑ"
  rho         | "ρ Ρ ῥ Ῥ"
  sigma       | "σ ς Σ"
  cyrillic_i  | "і І"
  cyrillic_yi | "ї Ї і\u{308}"
}

fn Letter.spelled(self, choice: u8) -> Text {
  choices = @spellings.words().list()
  choices[Int(choice) % choices.size]
}

test "two spellings are one competitor exactly when they have the same letters" (
  name: List<(Letter, u8, u8)>,
  last: (Letter, u8),
  other_choice: u8,
) {
  other_last = each(Letter.all)
  first = name.map(((letter, choice, _)) => letter.spelled(choice)).join("")
  second = name.map(((letter, _, choice)) => letter.spelled(choice)).join("")
  expect_same_person(
    first + last.0.spelled(last.1),
    second + other_last.spelled(other_choice),
    other_last == last.0,
  )
}

test "every spelling of a letter is that letter" {
  spellings = each(Letter.all).spellings.words().list()
  for spelling in spellings { expect_same_person(spellings[0], spelling, true) }
}

test "in every alphabet, a letter is the same as its capital and its small form" {
  for code in 0..0x20000 {
    c = Char.of(u32(code)) else continue
    if not unicode.is_lower(c) and not unicode.is_upper(c) { continue }
    name = "n{c}"
    for other in [unicode.upper(name), unicode.lower(name)] {
      if other != name { expect_same_person(name, other, true) }
    }
  }
}
