// Helpers that several modules' tests share.
import big { Integer }
import ./competitor { Competitor }
import ./event { Event }
import ./fraction { Fraction }
import ./lines { Mistake }
import ./marks
import ./rulebook

pub type Denominator = Int where 1 <= it <= 1000

pub fn ratio(numerator: Int, denominator: Int) -> Fraction {
  Fraction(Integer.from_int(numerator), Integer.from_int(denominator))
}

// Returns the mistake that `read` fails with, as "LINE: MESSAGE".
pub fn mistake_in(read: fn() fails Mistake) -> Text {
  read() catch mistake {
    return if mistake.line_number is some(line) {
      "{line}: {mistake.message}"
    } else {
      mistake.message
    }
  }

  "no mistake"
}

pub const sample_rules = """
  drop lowest: 1
  drop highest: 1
  element 2A: multiplier 0.33 base 3.30
  component Style: multiplier 2
  """

pub fn competitors_in(text: Str) -> List<Competitor> {
  marks.parse(text, rulebook.parse(sample_rules))
}

pub fn marks_refusal(text: Str) -> Text {
  mistake_in(() => { _ = competitors_in(text) })
}

// Reads line 2 of a marks file, under sample_rules and any more.
pub fn read_under(more_rules: Str, line: Str) -> Competitor {
  marks.parse("competitor: Ada\n{line}", rulebook.parse("{sample_rules}\n{more_rules}"))[0]
}

pub fn refusal_under(more_rules: Str, line: Str) -> Text {
  mistake_in(() => { _ = read_under(more_rules, line) })
}

// Each segment is the end of its rulebook, and then its totals, as in "Ada=7 Bo=15/2 Cy=". Cy is in
// that segment, but has no total.
pub fn event_of(segments: [(Str, Str)]) -> Event {
  var built = Event()
  for (more_rules, totals) in segments {
    rules =
      rulebook.parse("drop lowest: 0\ndrop highest: 0\ncomponent All: multiplier 1\n{more_rules}")
    text = totals.words().map(word => "competitor: {word.replace("=", "\ncomponent All: ")}\n")
    built.add_segment(marks.parse(text.join(""), rules, built.cuts()), rules)
  }

  built
}

// Returns the places in that event, written as its totals are.
pub fn places_in(segments: [(Str, Str)]) -> Text {
  event_of(segments).entrants
    .map(entrant => "{entrant.name}={entrant.place.map(place => "{place}") else ""}")
    .join(" ")
}
