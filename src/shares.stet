// The same sum as `bbp.sum_terms`, with its fractions grouped by prime.
//
// If q and j have no common factor, then x/(q*j) is a/q + b/j and a whole number, where a is x/j
// modulo q. So each of the series' fractions splits into one for each prime power that's in its
// denominator. All of those for one prime power q add up to a single fraction, which is
// q's *share*. That takes one modular power for each prime, where the series has about fourteen
// fractions.
//
// This only covers the series' *head*, which is the terms that have no negative exponent. With
// `terms` of them, the denominators 8k+1, 8k+4, 8k+5 and 8k+6 are below `8 * terms`. Those that q
// divides are q times a *cofactor*, and they come in *rounds*: round i has the four whose cofactors
// are from 8i to 8i+7. Each round's exponents are 4q less than those of the round before.
import ./modular

// A job may take only some of each share's rounds, so that no job is long.
pub data Rounds { first: Size, end: Size } where first <= end

// Modulo q, cofactors repeat after q rounds. So a share of many periods comes to a multiple of one
// whole period, and a multiple of the start of another. Returns the weights of those two.
pub fn period_weights(periods: Int, modulus: Int, totient: Int) -> (Int, Int) {
  require periods >= 0, modulus > 1, totient > 0

  if periods == 0 { return (0, 1) }
  half = (modulus + 1) / 2
  ratio = modular.power(half, modular.multiply(4 * modulus, modulus, totient), modulus)

  // The sum of the first n powers of the ratio, and the next power, as n takes in each bit.
  var sum = 0, next = 1
  for bit in reverse 0..periods.bit_width() {
    sum = modular.multiply(sum, 1 + next, modulus)
    next = modular.multiply(next, next, modulus)
    if (periods >> bit) & 1 == 1 {
      sum = (sum + next) % modulus
      next = modular.multiply(next, ratio, modulus)
    }
  }

  (sum, next)
}
