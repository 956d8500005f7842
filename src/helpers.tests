// Helpers that several modules' tests share.
import big { Integer }
import ./fraction { Fraction }

pub type Denominator = Int where 1 <= it <= 1000

pub fn ratio(numerator: Int, denominator: Int) -> Fraction {
  Fraction(Integer.from_int(numerator), Integer.from_int(denominator))
}
