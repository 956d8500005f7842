// Helpers that several modules' tests share.
import big { Integer }
import ./fraction { Fraction }
import ./lines { Mistake }

pub type Denominator = Int where 1 <= it <= 1000

pub fn ratio(numerator: Int, denominator: Int) -> Fraction {
  Fraction(Integer.from_int(numerator), Integer.from_int(denominator))
}

// Returns the mistake that `read` fails with, as "LINE: MESSAGE".
pub fn mistake_in(read: fn() fails Mistake) -> Text {
  read() catch mistake {
    return if mistake.line_number is some(line) {
      "{line}: {mistake.message}"
    } else {
      mistake.message
    }
  }

  "no mistake"
}
