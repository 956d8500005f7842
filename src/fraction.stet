// Exact fractions of any size.
import big { Integer }

// The value of a fraction, for claims. Its arithmetic is the schoolbook kind, with no reducing.
pub spec data Ratio { top: Int, bottom: Int } where bottom > 0

pub spec fn Ratio.equals(self, other: Ratio) -> Bool { @top * other.bottom == other.top * @bottom }
pub spec fn Ratio.is_below(self, other: Ratio) -> Bool { @top * other.bottom < other.top * @bottom }

pub spec fn Ratio.plus(self, other: Ratio) -> Ratio {
  Ratio { top: @top * other.bottom + other.top * @bottom, bottom: @bottom * other.bottom }
}

pub spec fn Ratio.times(self, other: Ratio) -> Ratio {
  Ratio { top: @top * other.top, bottom: @bottom * other.bottom }
}

pub spec fn Ratio.over(self, count: Int) -> Ratio {
  require count > 0

  Ratio { top: @top, bottom: @bottom * count }
}

pub spec fn exact_sum(terms: [Fraction]) -> Ratio {
  last = terms.last() else return Ratio { top: 0, bottom: 1 }
  exact_sum(terms[..terms.size - 1]).plus(last.value())
}

// A fraction is kept in lowest terms.
pub type Fraction { pub readonly numerator: Integer, pub readonly denominator: Integer }
  claim @denominator.value() > 0

pub spec fn Fraction.value(self) -> Ratio {
  Ratio { top: @numerator.value(), bottom: @denominator.value() }
}

pub fn Fraction.new(numerator: Integer, denominator: Integer) -> Fraction {
  require denominator.sign() > 0
  claim result.value().equals(Ratio { top: numerator.value(), bottom: denominator.value() })

  common = numerator.magnitude.gcd(denominator.magnitude).to_integer()
  Fraction { numerator: cancel(numerator, common), denominator: cancel(denominator, common) }
}

// The library's gcd isn't proved, so this makes sure that it leaves no remainder.
fn cancel(number: Integer, factor: Integer) -> Integer {
  claim result.value() * factor.value() == number.value()

  division = number.div_rem_floor(factor) else panic("a common factor isn't zero")
  if not division.remainder.is_zero() { panic("a common factor leaves no remainder") }
  division.quotient
}

pub fn Fraction.zero() -> Fraction {
  claim result.value() == Ratio { top: 0, bottom: 1 }

  Fraction { numerator: Integer.from_int(0), denominator: Integer.from_int(1) }
}

pub fn Fraction.is_below(self, other: Fraction) -> Bool {
  claim result == @value().is_below(other.value())

  @numerator.mul(other.denominator).compare(other.numerator.mul(@denominator)) < 0
}

pub fn Fraction.plus(self, other: Fraction) -> Fraction {
  claim result.value().equals(@value().plus(other.value()))

  numerator = @numerator.mul(other.denominator).add(other.numerator.mul(@denominator))
  Fraction(numerator, @denominator.mul(other.denominator))
}

pub fn Fraction.times(self, other: Fraction) -> Fraction {
  claim result.value().equals(@value().times(other.value()))

  Fraction(@numerator.mul(other.numerator), @denominator.mul(other.denominator))
}

pub fn Fraction.over(self, count: Int) -> Fraction {
  require count > 0
  claim result.value().equals(@value().over(count))

  Fraction(@numerator, @denominator.mul_int(count))
}

pub fn sum(terms: [Fraction]) -> Fraction {
  claim result.value().equals(exact_sum(terms))

  var total = Fraction.zero()
  for at, term in terms {
    invariant total.value().equals(exact_sum(terms[..at]))

    total = total.plus(term)
  }

  total
}
