import random

// Generated numbers lean toward small ones, so they only seed the choice.
test "a product's remainder is exact and small, up to the largest modulus" (seed: u64) {
  var rng = random.new(seed)
  largest = max_modulus >> [0, rng.below(44)][rng.below(2)]
  modulus = largest - rng.below(largest / 2)
  most = modulus * 57 / 100
  (a, b) = (most - rng.below(most), 8 * (rng.below(2 * most + 1) - most))
  remainder = multiply(F64(a), F64(b), F64(modulus), 1.0 / F64(modulus))
  expect remainder.to_int(-most, most) is some(whole) and (i128(a) * b - whole) % modulus == 0
}

expect to_u64(0.0) == 0 and to_u64(F64(max_modulus)) == max_modulus
expect two_to(-3) == 0.125 and two_to(0) == 1.0 and two_to(40) == F64(1 << 40)

test "inverses that share a division are the ones that dividing gives" (seed: u64) {
  var rng = random.new(seed), moduli = no_rows
  for edit row in moduli {
    for edit modulus in row { modulus = F64(1 + rng.below(max_modulus >> rng.below(46))) }
  }

  for at, row in inverses_of(moduli) {
    for k, inverse in row { expect inverse == 1.0 / moduli[at][k] }
  }
}
