import ./helpers { event_of, places_in, ratio }

test "the higher sum wins, and those who are level share a place" {
  expect places_in([("", "A=1 B=5 C=5 D=9"), ("", "D=1 C=2 B=2 A=5")]) == "A=4 B=2 C=2 D=1"
}

test "equal sums go to the better rank in the last segment, and then in the one before" {
  expect places_in([("", "A=3 B=2 C=1"), ("", "A=1 B=2 C=1"), ("", "A=1 B=1 C=3")]) == "A=3 B=2 C=1"
}

test "each total is rounded by its own rulebook, and the sum never is" {
  entrants = event_of([("", "A=1/3 B=0.333"), ("round total: floor", "A=1 B=1.009")]).entrants
  expect entrants.map(entrant => entrant.sum) == [ratio(4, 3), ratio(1333, 1000)]
  expect entrants.map(entrant => entrant.place) == [1, 2]
}

test "a missing segment or total costs the place, but no rank" {
  segments: List<(Str, Str)> = [("", "Gone=9 Short= A=1"), ("", "Late=9 Short=8 A=1")]
  expect places_in(segments) == "Gone= Short= A=1 Late="
  expect event_of(segments).entrants
      .map(entrant => entrant.showings.map(each => each.score()?.rank))
    == [[1, none], [none, 2], [2, 3], [none, 1]]
}

fn cut_after(segments: [(Str, Str)]) -> Text {
  event_of(segments).cuts().map((key, number) => "{key.text}={number}").join(" ")
}

test "those who are level at the line all go on, and nobody without a place is cut" {
  expect cut_after([("advance: 2", "a=9 b=5 c=5 d=4 e=")]) == "d=1"
  expect cut_after([("advance: {each("4", "99999999999999999999")}", "a=9 b=5 c=5 d=4")]) == ""
}

test "a cut goes by the places so far, and not by the segment's ranks" {
  expect cut_after([("", "a=9 b=1"), ("advance: 1", "late=9 b=2 a=1")]) == "b=2"
}

test "a cut is for good, whatever the others go on to do" {
  segments: List<(Str, Str)> = [
    ("advance: 3", "a=9 b=8 c=7 d=6"),
    ("advance: 1", "b=-20 c=-10"),
    ("advance: 9", "c=-1"),
  ]
  expect places_in(segments) == "a= b=2 c=1 d=4"
  expect cut_after(segments) == "b=2 d=1"
  expect event_of(segments).entrants.map(entrant => entrant.sum)
    == [none, ratio(-12, 1), ratio(-4, 1), ratio(6, 1)]
}
