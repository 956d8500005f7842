fn of_words(a: u64, b: u64) -> u64? { greatest_common(Nat.from_u64(a), Nat.from_u64(b)).to_u64() }

test of_words {
  12, 18 => 6
  35, 4  => 1
  0, 7   => 7
  7, 0   => 7
  0, 0   => 0
}

test "it agrees with the library on long numbers" (a: List<u64>, b: List<u64>, both: List<u64>) {
  factor = Nat.from_limbs(both).add(Nat.from_u64(1))
  first = Nat.from_limbs(a).mul(factor)
  second = Nat.from_limbs(b).mul(factor)
  expect greatest_common(first, second) == first.gcd(second)
}

// Every quotient is 1 for these, so they take the most steps for their size.
test "neighboring Fibonacci numbers have no common divisor" {
  var lower = Nat.from_u64(1), higher = Nat.from_u64(1)
  for _ in 0..500 {
    lower = replace(edit higher, higher.add(lower))
    expect greatest_common(higher, lower) == Nat.from_u64(1)
  }
}

// If no guess were ever taken, the answers would be right but several times as slow.
test "a guess makes two long numbers much shorter" {
  b = Integer.from_int(7).pow(100)
  (_, next_b) = skip_ahead(Integer.from_int(3).pow(178), b) else panic("the guess wasn't taken")
  expect next_b.magnitude.bit_length() <= b.magnitude.bit_length() - 25
}

test "a guess never overflows" (a: Lead, b: Lead) {
  (_, second) = guess_steps(a, b)
  expect max(second.a_times.abs(), second.b_times.abs()) <= 1 << 31
}
