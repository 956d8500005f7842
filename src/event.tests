import unicode
import ./helpers { event_of, mistake_in, ratio }

fn places(segments: [(Str, Str)]) -> Text {
  event_of(segments).entrants
    .map(entrant => "{entrant.name}={entrant.place.map(place => "{place}") else ""}")
    .join(" ")
}

test "the higher sum wins, and those who are level share a place" {
  expect places([("", "A=1 B=5 C=5 D=9"), ("", "D=1 C=2 B=2 A=5")]) == "A=4 B=2 C=2 D=1"
}

test "equal sums go to the better rank in the last segment, and then in the one before" {
  expect places([("", "A=3 B=2 C=1"), ("", "A=1 B=2 C=1"), ("", "A=1 B=1 C=3")]) == "A=3 B=2 C=1"
}

test "each total is rounded by its own rulebook, and the sum never is" {
  entrants = event_of([("", "A=1/3 B=0.333"), ("round total: floor", "A=1 B=1.009")]).entrants
  expect entrants.map(entrant => entrant.sum) == [ratio(4, 3), ratio(1333, 1000)]
  expect entrants.map(entrant => entrant.place) == [1, 2]
}

test "a missing segment or total costs the place, but no rank" {
  segments: List<(Str, Str)> = [("", "Gone=9 Short= A=1"), ("", "Late=9 Short=8 A=1")]
  expect places(segments) == "Gone= Short= A=1 Late="
  expect event_of(segments).entrants
      .map(entrant => entrant.showings.map(each => each.score()?.rank))
    == [[1, none], [none, 2], [2, 3], [none, 1]]
}

test "names match across segments as they do within one, and keep their first spelling" {
  expect places([("", "Zoë=1 Bo=2"), ("", "B\u{200b}O=1 ZOE\u{308}=3")]) == "Zoë=1 Bo=2"
}

fn cut_after(segments: [(Str, Str)]) -> Text {
  event_of(segments).cuts().map((key, number) => "{key.text}={number}").join(" ")
}

test "those who are level at the line all go on, and nobody without a place is cut" {
  expect cut_after([("advance: 2", "a=9 b=5 c=5 d=4 e=")]) == "d=1"
  expect cut_after([("advance: {each("4", "99999999999999999999")}", "a=9 b=5 c=5 d=4")]) == ""
}

test "a cut goes by the places so far, and not by the segment's ranks" {
  expect cut_after([("", "a=9 b=1"), ("advance: 1", "late=9 b=2 a=1")]) == "b=2"
}

test "a cut is for good, whatever the others go on to do" {
  segments: List<(Str, Str)> = [
    ("advance: 3", "a=9 b=8 c=7 d=6"),
    ("advance: 1", "b=-20 c=-10"),
    ("advance: 9", "c=-1"),
  ]
  expect places(segments) == "a= b=2 c=1 d=4"
  expect cut_after(segments) == "b=2 d=1"
  expect event_of(segments).entrants.map(entrant => entrant.sum)
    == [none, ratio(-12, 1), ratio(-4, 1), ratio(6, 1)]
}

// Checks each way in which an event tells competitors apart.
fn expect_same_person(first: Str, second: Str, is_same: Bool) {
  in_one_file = mistake_in(() => { _ = event_of([("", "{first}=1 {second}=2")]) })
  expect in_one_file == if is_same { "3: '{second}' is listed twice" } else { "no mistake" }

  rows = places([("", "{first}=1"), ("", "{second}=2")])
  expect rows == if is_same { "{first}=1" } else { "{first}= {second}=" }

  after_cut = mistake_in(() => {
    _ = event_of([("advance: 1", "1st=9 {first}=1"), ("", "{second}=2")])
  })

  expect after_cut == if is_same { "1: '{second}' was cut after segment 1" } else { "no mistake" }
}

// Each row is one letter of a name, with the ways to write it. No two rows are the same letter.
table Letter  | spellings: Str {
  i           | "i I ı İ i\u{307} I\u{307}"
  i_acute     | "í Í ı\u{301} İ\u{301}"
  i_diaeresis | "ï Ï i\u{308}"
  i_dot_below | "ị Ị ı\u{323} İ\u{323}"
  e           | "e E"
  e_acute     | "é É e\u{301}"
  z           | "z Z"
  z_dot       | "ż Ż Z\u{307}"
  alpha       | "α Α ά Ά α\u{301} α\u{200b}\u{301} \u{1f71} ὰ ᾶ ἀ Ἄ"
  iota        | "ι Ι ί Ί ϊ Ϊ ΐ Ι\u{308}\u{301} ῗ"
  upsilon     | "υ Υ ύ ϋ Ϋ ΰ ὑ"
  rho         | "ρ Ρ ῥ Ῥ"
  sigma       | "σ ς Σ"
  cyrillic_i  | "і І"
  cyrillic_yi | "ї Ї і\u{308}"
}

fn Letter.spelled(self, choice: u8) -> Text {
  choices = @spellings.words().list()
  choices[Int(choice) % choices.size]
}

test "two spellings are one competitor exactly when they have the same letters" (
  name: List<(Letter, u8, u8)>,
  last: (Letter, u8),
  other_choice: u8,
) {
  other_last = each(Letter.all)
  first = name.map(((letter, choice, _)) => letter.spelled(choice)).join("")
  second = name.map(((letter, _, choice)) => letter.spelled(choice)).join("")
  expect_same_person(
    first + last.0.spelled(last.1),
    second + other_last.spelled(other_choice),
    other_last == last.0,
  )
}

test "every spelling of a letter is that letter" {
  spellings = each(Letter.all).spellings.words().list()
  for spelling in spellings { expect_same_person(spellings[0], spelling, true) }
}

test "in every alphabet, a letter is the same as its capital and its small form" {
  for code in 0..0x20000 {
    c = Char.of(u32(code)) else continue
    if not unicode.is_lower(c) and not unicode.is_upper(c) { continue }
    name = "n{c}"
    for other in [unicode.upper(name), unicode.lower(name)] {
      if other != name { expect_same_person(name, other, true) }
    }
  }
}
