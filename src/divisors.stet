// Greatest common divisors. The big-number library has a `gcd` too, but its result isn't proved.
import big { Nat }

pub spec fn divides(divisor: Int, number: Int) -> Bool { divisor > 0 and number % divisor == 0 }

pub spec fn gcd(a: Int, b: Int) -> Int {
  require a >= 0, b >= 0
  decreases b
  claim result >= 0 and (result > 0) == (a > 0 or b > 0)

  if b == 0 { a } else { gcd(b, a % b) }
}

pub fn greatest_common(first: Nat, second: Nat) -> Nat {
  claim result.value() == gcd(first.value(), second.value())

  if first.to_u64() is some(a) and second.to_u64() is some(b) {
    return Nat.from_u64(greatest_common_of_words(a, b))
  }

  var a = copy first, b = copy second
  while a.div_rem(b) is some(division) {
    invariant gcd(a.value(), b.value()) == gcd(first.value(), second.value())

    a = replace(edit b, division.remainder)
  }

  a
}

fn greatest_common_of_words(first: u64, second: u64) -> u64 {
  claim result == gcd(first, second)

  var a = first, b = second
  while b != 0 {
    invariant gcd(a, b) == gcd(first, second)

    a = replace(edit b, a % b)
  }

  a
}

// `gcd` earns its name: what divides it is exactly what divides both numbers.
pub proof fn gcd_has_the_common_divisors(a: Int, b: Int, divisor: Int) {
  require a >= 0, b >= 0
  decreases b
  claim divides(divisor, gcd(a, b)) == (divides(divisor, a) and divides(divisor, b))

  if b > 0 {
    gcd_has_the_common_divisors(b, a % b, divisor)
    divides_combination(divisor, a, b, 1, -(a / b))
    divides_combination(divisor, a % b, b, 1, a / b)
  }
}

proof fn divides_combination(divisor: Int, a: Int, b: Int, a_times: Int, b_times: Int) {
  claim if divides(divisor, a) and divides(divisor, b) {
    divides(divisor, a * a_times + b * b_times)
  }

  if divides(divisor, a) and divides(divisor, b) {
    prove a * a_times + b * b_times == (a / divisor * a_times + b / divisor * b_times) * divisor
    divides_multiple(divisor, a / divisor * a_times + b / divisor * b_times)
  }
}

proof fn divides_multiple(divisor: Int, times: Int) {
  require divisor > 0
  claim divides(divisor, times * divisor)
}

pub proof fn gcd_scales(a: Int, b: Int, factor: Int) {
  require a >= 0, b >= 0, factor > 0
  decreases b
  claim gcd(a * factor, b * factor) == gcd(a, b) * factor

  if b > 0 {
    gcd_scales(b, a % b, factor)
    division_is_unique(a * factor, b * factor, a / b, a % b * factor)
  }
}
