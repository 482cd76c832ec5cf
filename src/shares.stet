// The same sum as `bbp.sum_terms`, with its fractions grouped by prime.
//
// If q and j have no common factor, then x/(q*j) is a/q + b/j and a whole number, where a is x/j
// modulo q. So each of the series' fractions splits into one for each prime power that's in its
// denominator. All of those for one prime power q add up to a single fraction, which is
// q's *share*. That takes one modular power for each prime, where the series has about fourteen
// fractions.
//
// This only covers the series' *head*, which is the terms that have no negative exponent. With
// `terms` of them, the denominators 8k+1, 8k+4, 8k+5 and 8k+6 are below `8 * terms`. Those that q
// divides are q times a *cofactor*, and they come in *rounds*: round i has the four whose cofactors
// are from 8i to 8i+7. Each round's exponents are 4q less than those of the round before.
import ./modular

// A job may take only some of each share's rounds, so that no job is long.
pub data Rounds { first: Size, end: Size } where first <= end <= first + max_rounds

pub const max_rounds = 2048

// Modulo q, cofactors repeat after q rounds. So a share of many periods comes to a multiple of one
// whole period, and a multiple of the start of another. Returns the weights of those two.
pub fn period_weights(periods: Int, modulus: Int, totient: Int) -> (Int, Int) {
  require periods >= 0, modulus > 1, totient > 0
  claim result.0 == geometric_sum(period_ratio(modulus, totient), periods) % modulus
  claim result.1 == period_ratio(modulus, totient).power(periods) % modulus

  if periods == 0 { return (0, 1) }
  half = (modulus + 1) / 2
  ratio = modular.power(half, modular.multiply(4 * modulus, modulus, totient), modulus)

  // The sum of the first n powers of the ratio, and the next power, as n takes in each bit.
  var sum = 0, next = 1
  for bit in reverse 0..periods.bit_width() {
    invariant sum == geometric_sum(ratio, periods >> bit) % modulus
    invariant next == ratio.power(periods >> bit) % modulus

    proof modular.next_bit(periods, bit)
    proof modular.next_power(ratio, periods >> (bit + 1), modulus)
    proof next_sum(ratio, periods >> (bit + 1), modulus)
    sum = modular.multiply(sum, 1 + next, modulus)
    next = modular.multiply(next, next, modulus)
    if (periods >> bit) & 1 == 1 {
      sum = (sum + next) % modulus
      next = modular.multiply(next, ratio, modulus)
    }
  }

  (sum, next)
}

// Modulo a prime p, 2^p is just 2. So with p divided out of its denominators, p's share is
// 2^(4 * terms - 1) times the start of a series that's the same for every prime of its class, by
// its remainder modulo 4. For class 1, that's twice the BBP series itself.
pub table Class | remainder: Int {
  one           | 1
  three         | 3
}

pub fn class_of(odd: Int) -> Class {
  if odd % 4 == 1 { :one } else { :three }
}

// In round i it's `numerator / (stride * i + offset) / 16^i`, and its cofactor is `8 * i + place`.
pub data Summand { place: Int, numerator: Int, stride: Int, offset: Int }

pub fn Summand.cofactor(self, round: Int) -> Int { 8 * round + @place }

pub fn Summand.denominator(self, round: Int) -> Int { @stride * round + @offset }

pub fn Class.summands(self) -> [Summand; 4] {
  match self {
    :one => [summand(1, 8), summand(4, -1), summand(5, -2), summand(6, -1)]
    :three => [summand(2, -4), summand(3, -4), summand(4, -1), summand(7, 1)]
  }
}

fn summand(place: Int, numerator: Int) -> Summand {
  twos = place.trailing_zeros()
  Summand { place, numerator, stride: 8 >> twos, offset: place >> twos }
}

// Whatever the odd number, its class's summands have just the cofactors that make it into one of
// the series' denominators, each once.
pub proof fn summands_are_the_cofactors(odd: Size, round: Size, place: Int) {
  require odd % 2 == 1, 0 <= place < 8
  claim class_of(odd).summands().count(summand => summand.place == place)
    == Int(odd * (8 * round + place) % 8 is 1 | 4 | 5 | 6)
}

// What the claims mean

// A period has `modulus` rounds, each of which halves the fractions `4 * modulus` times.
spec fn period_ratio(modulus: Int, totient: Int) -> Int {
  require modulus > 0, totient > 0

  ((modulus + 1) / 2).power(4 * modulus * modulus % totient) % modulus
}

// 1 + ratio + ratio^2 and so on, for this many terms.
spec fn geometric_sum(ratio: Int, count: Int) -> Int {
  if count <= 0 { 0 } else { geometric_sum(ratio, count - 1) + ratio.power(count - 1) }
}

proof fn geometric_sum_splits(ratio: Int, first: Int, rest: Int) {
  require ratio >= 0, first >= 0, rest >= 0
  decreases rest
  claim geometric_sum(ratio, rest) >= 0
  claim geometric_sum(ratio, first + rest)
    == geometric_sum(ratio, first) + ratio.power(first) * geometric_sum(ratio, rest)

  if rest > 0 {
    geometric_sum_splits(ratio, first, rest - 1)
    power_of_sum(ratio, first, rest - 1)
  }
}

proof fn next_sum(ratio: Int, half: Int, modulus: Int) {
  require ratio >= 0, half >= 0, modulus > 0
  claim geometric_sum(ratio, half) % modulus * (1 + ratio.power(half) % modulus) % modulus
    == geometric_sum(ratio, 2 * half) % modulus
  claim (geometric_sum(ratio, 2 * half) % modulus + ratio.power(2 * half) % modulus) % modulus
    == geometric_sum(ratio, 2 * half + 1) % modulus

  geometric_sum_splits(ratio, half, half)
}
