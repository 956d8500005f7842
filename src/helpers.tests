// Helpers that several modules' tests share.
import big { Integer }
import ./event { Event }
import ./fraction { Fraction }
import ./lines { Mistake }
import ./marks
import ./rulebook

pub type Denominator = Int where 1 <= it <= 1000

pub fn ratio(numerator: Int, denominator: Int) -> Fraction {
  Fraction(Integer.from_int(numerator), Integer.from_int(denominator))
}

// Returns the mistake that `read` fails with, as "LINE: MESSAGE".
pub fn mistake_in(read: fn() fails Mistake) -> Text {
  read() catch mistake {
    return if mistake.line_number is some(line) {
      "{line}: {mistake.message}"
    } else {
      mistake.message
    }
  }

  "no mistake"
}

// Each segment is the end of its rulebook, and then its totals, as in "Ada=7 Bo=15/2 Cy=". Cy is in
// that segment, but has no total.
pub fn event_of(segments: [(Str, Str)]) -> Event {
  var built = Event()
  for (more_rules, totals) in segments {
    rules =
      rulebook.parse("drop lowest: 0\ndrop highest: 0\ncomponent All: multiplier 1\n{more_rules}")
    text = totals.words().map(word => "competitor: {word.replace("=", "\ncomponent All: ")}\n")
    built.add_segment(marks.parse(text.join(""), rules, built.cuts()), rules)
  }

  built
}
