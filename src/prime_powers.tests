import random
import ./pace { last_pace }
import ./plain_shares
import ./reference

// Takes the rounds in pieces of this size.
fn sum_of(terms: Int, powers: [PrimePower], piece: Int) -> Totals {
  var totals = Totals(4)
  longest = powers.map(power => min(power.modulus, terms / power.modulus + 1)).max() else 0
  for first in 0..longest by piece {
    add_shares(edit totals, terms, powers, Rounds { first, end: first + piece })
  }

  totals
}

test "the powers between two numbers are found, each with its prime" {
  found = between(sieve.odd_primes(100), 25, 169).map(power => (power.prime, power.modulus))
  expect found == [(5, 25), (7, 49), (11, 121), (3, 27), (5, 125), (3, 81)]
}

test "every power's share is the plain one, in any number of pieces" (seed: u64) {
  var rng = random.new(seed)
  terms = 2 + rng.below(3000)
  powers = between(sieve.odd_primes((8 * terms).isqrt()), 0, 8 * terms)
  expected =
    powers.map(power => (plain_shares.share(terms, power.prime, power.modulus), power.modulus))
  expect reference.is_sum_of(
    sum_of(terms, powers, 5 + rng.below(60)).sum(),
    expected,
    tolerance: 4 * terms,
  )
}

test "the largest powers' shares are the plain ones, at every scale" {
  for bits in [20, 28, 33, 38, 44] {
    terms = min(1 << bits, last_pace)
    primes = [
      3,
      5,
      89,
      reference.prime_from(terms.isqrt()),
      reference.prime_from((7 * terms).isqrt()),
    ]
    powers = between(primes.map(prime => Prime(prime)), terms / 200, 8 * terms)
    expected =
      powers.map(power => (plain_shares.share(terms, power.prime, power.modulus), power.modulus))
    expect reference.is_sum_of(sum_of(terms, powers, 256).sum(), expected, tolerance: 100)
  }
}

test "at the last pace, a small power's share grows by just the terms that are added" {
  (prime, modulus) = each((3, 9), (7, 343), (31, 961))
  powers = [PrimePower { prime, modulus }]
  added = 10_007
  before = plain_shares.numerator_of(sum_of(last_pace - added, powers, 256).sum(), modulus)
  after = before * reference.power_modulo(16, added, modulus)
    + plain_shares.share(last_pace, prime, modulus, first: last_pace - added)
  expect reference.is_sum_of(
    sum_of(last_pace, powers, 256).sum(),
    [(after % modulus, modulus)],
    tolerance: 100,
  )
}
