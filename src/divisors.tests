fn of_words(a: u64, b: u64) -> u64? { greatest_common(Nat.from_u64(a), Nat.from_u64(b)).to_u64() }

test of_words {
  12, 18 => 6
  35, 4  => 1
  0, 7   => 7
  7, 0   => 7
  0, 0   => 0
}

test "it agrees with the library on long numbers" (a: List<u64>, b: List<u64>, both: List<u64>) {
  factor = Nat.from_limbs(both).add(Nat.from_u64(1))
  first = Nat.from_limbs(a).mul(factor)
  second = Nat.from_limbs(b).mul(factor)
  expect greatest_common(first, second) == first.gcd(second)
}
