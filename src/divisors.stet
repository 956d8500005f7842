// Greatest common divisors. The big-number library has a `gcd` too, but its result isn't proved.
import big { Integer, Nat }

const leading_bits = 62

type Lead = Int where -(1 << leading_bits) <= it < 1 << leading_bits

pub spec fn divides(divisor: Int, number: Int) -> Bool { divisor > 0 and number % divisor == 0 }

pub spec fn gcd(a: Int, b: Int) -> Int {
  require a >= 0, b >= 0
  decreases b
  claim result >= 0 and (result > 0) == (a > 0 or b > 0)

  if b == 0 { a } else { gcd(b, a % b) }
}

pub fn greatest_common(first: Nat, second: Nat) -> Nat {
  claim result.value() == gcd(first.value(), second.value())
  claim terminates

  if greatest_common_if_small(first, second) is some(common) { return common }

  var a = first.to_integer(), b = second.to_integer()
  while a.magnitude.div_rem(b.magnitude) is some(division) {
    invariant gcd_of(a, b) == gcd(first.value(), second.value())
    decreases b.magnitude.value()

    a = replace(edit b, division.remainder.to_integer())
    if greatest_common_if_small(a.magnitude, b.magnitude) is some(common) { return common }

    spec remainder = b.magnitude.value()
    while skip_ahead(a, b) is some((next_a, next_b)) {
      invariant gcd_of(a, b) == gcd(first.value(), second.value())
      invariant b.magnitude.value() <= remainder
      decreases b.magnitude.value()

      a = next_a
      b = next_b
    }
  }

  a.magnitude
}

spec fn gcd_of(a: Integer, b: Integer) -> Int { gcd(a.magnitude.value(), b.magnitude.value()) }

// Returns none unless both numbers fit in a machine word.
fn greatest_common_if_small(first: Nat, second: Nat) -> Nat? {
  claim if result is some(common) { common.value() == gcd(first.value(), second.value()) }

  var a = try first.to_u64(), b = try second.to_u64()
  while b != 0 { a = replace(edit b, a % b) }

  Nat.from_u64(a)
}

// Takes many of Euclid's steps at once, as Lehmer's algorithm does, by guessing them from the
// leading bits. Even a poor guess keeps the gcd. Returns none if it wouldn't make `b` smaller.
fn skip_ahead(a: Integer, b: Integer) -> (Integer, Integer)? {
  claim if result is some((next_a, next_b)) {
    gcd_of(next_a, next_b) == gcd_of(a, b) and next_b.magnitude.value() < b.magnitude.value()
  }

  shift = max(max(a.magnitude.bit_length(), b.magnitude.bit_length()) - leading_bits, 0)
  (first, second) = guess_steps(lead_of(a, shift), lead_of(b, shift))
  if first.b_times == 0 { return none }  // The guess has no steps.
  next_a = first.of(a, b)
  next_b = second.of(a, b)
  proof reversible_steps_keep_gcd(a, b, first, second, next_a, next_b)
  if next_b.magnitude.compare(b.magnitude) < 0 { (next_a, next_b) } else { none }
}

fn lead_of(number: Integer, shift: Size) -> Lead {
  number.shr(shift).to_int() else panic("only the leading bits are left")
}

// Some multiple of one number plus some multiple of another.
data Combination { a_times: Int, b_times: Int }

fn Combination.of(self, a: Integer, b: Integer) -> Integer {
  claim result.value() == @value(a, b)

  a.mul_int(@a_times).add(b.mul_int(@b_times))
}

spec fn Combination.value(self, a: Integer, b: Integer) -> Int {
  a.value() * @a_times + b.value() * @b_times
}

// Runs Euclid's algorithm until about half of the leading bits are used up. Returns how the two
// numbers that it reaches are made from the two that it started with.
fn guess_steps(a_lead: Lead, b_lead: Lead) -> (Combination, Combination) {
  claim is_reversible(result.0, result.1)

  var a = a_lead, first = Combination { a_times: 1, b_times: 0 }
  var b = b_lead, second = Combination { a_times: 0, b_times: 1 }
  while b.abs() >= 2 << (leading_bits / 2) {
    // Each step only flips the determinant's sign.
    invariant is_reversible(first, second)

    quotient = a / b
    a = replace(edit b, a % b)
    first = replace(edit second, Combination {
      a_times: first.a_times - quotient * second.a_times,
      b_times: first.b_times - quotient * second.b_times,
    })
  }

  (first, second)
}

spec fn determinant(first: Combination, second: Combination) -> Int {
  first.a_times * second.b_times - first.b_times * second.a_times
}

// Whether the two numbers that these combine can be made again from the results.
spec fn is_reversible(first: Combination, second: Combination) -> Bool {
  determinant(first, second) == 1 or determinant(first, second) == -1
}

proof fn reversible_steps_keep_gcd(
  a: Integer,
  b: Integer,
  first: Combination,
  second: Combination,
  next_a: Integer,
  next_b: Integer,
) {
  require is_reversible(first, second)
  require next_a.value() == first.value(a, b), next_b.value() == second.value(a, b)
  claim gcd_of(next_a, next_b) == gcd_of(a, b)

  // Each pair is made of the other, so each pair's gcd divides the other's.
  sign = determinant(first, second)
  gcd_divides_combination(a, b, first.a_times, first.b_times, next_a)
  gcd_divides_combination(a, b, second.a_times, second.b_times, next_b)
  gcd_divides_combination(next_a, next_b, sign * second.b_times, -sign * first.b_times, a)
  gcd_divides_combination(next_a, next_b, -sign * second.a_times, sign * first.a_times, b)
  gcd_has_the_common_divisors(next_a.magnitude.value(), next_b.magnitude.value(), gcd_of(a, b))

  // Likewise the other way round.
  gcd_has_the_common_divisors(a.magnitude.value(), b.magnitude.value(), gcd_of(next_a, next_b))
}

proof fn gcd_divides_combination(a: Integer, b: Integer, a_times: Int, b_times: Int, sum: Integer) {
  require sum.value() == a.value() * a_times + b.value() * b_times
  claim if gcd_of(a, b) > 0 {
    divides(gcd_of(a, b), sum.magnitude.value())
  } else {
    sum.value() == 0
  }

  gcd_has_the_common_divisors(a.magnitude.value(), b.magnitude.value(), gcd_of(a, b))
}

// `gcd` earns its name: what divides it is exactly what divides both numbers.
pub proof fn gcd_has_the_common_divisors(a: Int, b: Int, divisor: Int) {
  require a >= 0, b >= 0
  decreases b
  claim divides(divisor, gcd(a, b)) == (divides(divisor, a) and divides(divisor, b))

  if b > 0 {
    gcd_has_the_common_divisors(b, a % b, divisor)
    divides_combination(divisor, a, b, 1, -(a / b))
  }
}

proof fn divides_combination(divisor: Int, a: Int, b: Int, a_times: Int, b_times: Int) {
  claim if divides(divisor, a) and divides(divisor, b) {
    divides(divisor, a * a_times + b * b_times)
  }
}

pub proof fn gcd_scales(a: Int, b: Int, factor: Int) {
  require a >= 0, b >= 0, factor > 0
  decreases b
  claim gcd(a * factor, b * factor) == gcd(a, b) * factor

  if b > 0 { gcd_scales(b, a % b, factor) }
}
