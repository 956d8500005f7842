// Exact fractions of any size.
import big { Integer }
import ./divisors { divides, gcd }

// The value of a fraction, for claims. Its arithmetic is the schoolbook kind, with no reducing.
pub spec data Ratio { top: Int, bottom: Int } where bottom > 0

pub spec fn Ratio.equals(self, other: Ratio) -> Bool { @top * other.bottom == other.top * @bottom }
pub spec fn Ratio.is_below(self, other: Ratio) -> Bool { @top * other.bottom < other.top * @bottom }

pub spec fn Ratio.plus(self, other: Ratio) -> Ratio {
  Ratio { top: @top * other.bottom + other.top * @bottom, bottom: @bottom * other.bottom }
}

pub spec fn Ratio.minus(self, other: Ratio) -> Ratio {
  Ratio { top: @top * other.bottom - other.top * @bottom, bottom: @bottom * other.bottom }
}

pub spec fn Ratio.times(self, other: Ratio) -> Ratio {
  Ratio { top: @top * other.top, bottom: @bottom * other.bottom }
}

pub spec fn Ratio.over(self, count: Int) -> Ratio {
  require count > 0

  Ratio { top: @top, bottom: @bottom * count }
}

pub spec fn Ratio.is_multiple_of(self, unit: Ratio) -> Bool {
  any count: Ratio { count.bottom == 1 and @equals(unit.times(count)) }
}

pub spec fn exact_sum(terms: [Fraction]) -> Ratio {
  last = terms.last() else return Ratio { top: 0, bottom: 1 }
  exact_sum(terms[..terms.size - 1]).plus(last.value())
}

pub type Fraction { pub readonly numerator: Integer, pub readonly denominator: Integer }
  claim @denominator.value() > 0

  // It's in lowest terms.
  claim gcd(@numerator.magnitude.value(), @denominator.value()) == 1

pub spec fn Fraction.value(self) -> Ratio {
  Ratio { top: @numerator.value(), bottom: @denominator.value() }
}

pub fn Fraction.new(numerator: Integer, denominator: Integer) -> Fraction {
  require denominator.sign() > 0
  claim result.value().equals(Ratio { top: numerator.value(), bottom: denominator.value() })

  common = divisors.greatest_common(numerator.magnitude, denominator.magnitude).to_integer()
  proof divisors.gcd_has_the_common_divisors(
    numerator.magnitude.value(),
    denominator.value(),
    common.value(),
  )
  top = cancel(numerator, common)
  bottom = cancel(denominator, common)
  prove top.magnitude.value() * common.value() == numerator.magnitude.value()
  proof divisors.gcd_scales(top.magnitude.value(), bottom.value(), common.value())
  Fraction { numerator: top, denominator: bottom }
}

fn cancel(number: Integer, factor: Integer) -> Integer {
  proved require divides(factor.value(), number.magnitude.value())
  claim result.value() * factor.value() == number.value()

  division = number.div_rem_floor(factor) else panic("a common factor isn't zero")
  division.quotient
}

// Whether a value is a multiple doesn't depend on how it's written.
pub proof fn equals_are_multiples_alike(first: Ratio, second: Ratio, unit: Ratio) {
  require first.equals(second)
  claim first.is_multiple_of(unit) == second.is_multiple_of(unit)
}

// Nor does a difference depend on how its terms are written.
pub proof fn equals_subtract_alike(
  difference: Ratio,
  whole: Ratio,
  part: Ratio,
  same_whole: Ratio,
  same_part: Ratio,
) {
  require difference.equals(whole.minus(part)), whole.equals(same_whole), part.equals(same_part)
  claim difference.equals(same_whole.minus(same_part))
}

pub proof fn subtracting_lowers(difference: Ratio, whole: Ratio, part: Ratio) {
  require difference.equals(whole.minus(part))
  claim difference.is_below(whole) == (part.top > 0)
}

pub proof fn positive_terms_add_up(terms: [Fraction]) {
  require every term in terms { term.value().top > 0 }
  claim terms.is_empty() or exact_sum(terms).top > 0

  if terms.size > 0 { positive_terms_add_up(terms[..terms.size - 1]) }
}

// There's one way to store each value, so `==` tells whether two fractions are the same number.
pub proof fn Fraction.equals_by_value(self, other: Fraction) {
  claim (self == other) == @value().equals(other.value())

  if @value().equals(other.value()) {
    // The cross products are equal, so taking the gcd with both denominators gives each of them.
    divisors.gcd_scales(
      @numerator.magnitude.value(),
      @denominator.value(),
      other.denominator.value(),
    )
    divisors.gcd_scales(
      other.numerator.magnitude.value(),
      other.denominator.value(),
      @denominator.value(),
    )
    prove @numerator.magnitude.value() * other.denominator.value()
      == other.numerator.magnitude.value() * @denominator.value()
    prove @denominator.value() == other.denominator.value()
  }

  @numerator.equals_by_value(other.numerator)
  @denominator.equals_by_value(other.denominator)
}

pub fn Fraction.zero() -> Fraction {
  claim result.value() == Ratio { top: 0, bottom: 1 }

  Fraction { numerator: Integer.from_int(0), denominator: Integer.from_int(1) }
}

pub fn Fraction.is_below(self, other: Fraction) -> Bool {
  claim result == @value().is_below(other.value())

  @numerator.mul(other.denominator).compare(other.numerator.mul(@denominator)) < 0
}

pub fn Fraction.is_multiple_of(self, unit: Fraction) -> Bool {
  require unit.numerator.sign() > 0
  claim result == @value().is_multiple_of(unit.value())

  division = @numerator.mul(unit.denominator).div_rem_floor(unit.numerator.mul(@denominator))
    else panic("a unit isn't zero")
  spec count = Ratio { top: division.quotient.value(), bottom: 1 }
  prove if division.remainder.is_zero() { @value().equals(unit.value().times(count)) }
  division.remainder.is_zero()
}

pub fn Fraction.plus(self, other: Fraction) -> Fraction {
  claim result.value().equals(@value().plus(other.value()))

  numerator = @numerator.mul(other.denominator).add(other.numerator.mul(@denominator))
  Fraction(numerator, @denominator.mul(other.denominator))
}

pub fn Fraction.minus(self, other: Fraction) -> Fraction {
  claim result.value().equals(@value().minus(other.value()))

  numerator = @numerator.mul(other.denominator).sub(other.numerator.mul(@denominator))
  Fraction(numerator, @denominator.mul(other.denominator))
}

pub fn Fraction.times(self, other: Fraction) -> Fraction {
  claim result.value().equals(@value().times(other.value()))

  Fraction(@numerator.mul(other.numerator), @denominator.mul(other.denominator))
}

pub fn Fraction.over(self, count: Int) -> Fraction {
  require count > 0
  claim result.value().equals(@value().over(count))

  Fraction(@numerator, @denominator.mul_int(count))
}

pub fn sum(terms: [Fraction]) -> Fraction {
  claim result.value().equals(exact_sum(terms))

  var total = Fraction.zero()
  for at, term in terms {
    invariant total.value().equals(exact_sum(terms[..at]))

    total = total.plus(term)
  }

  total
}
