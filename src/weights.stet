// The share of a prime with few cofactors is a power of two times a *weight*, which is the start of
// its class's series, modulo that prime.
//
// That start is a fraction n/d, which is the same for a whole *band* of primes. Modulo p it's the
// whole number (n + t*p)/d, for the t that makes the division exact. And t only depends on p modulo
// d, so it's the same along a progression whose stride is a multiple of d.
import cpu/simd512
import ./lanes { rounder }
import ./modular
import ./shares { Class }

// The first cofactor of a class whose odd part doesn't divide the denominator. A prime that has
// that cofactor is too small to be weighed with it.
pub fn cofactor_limit(class: Class, denominator: Int) -> Int {
  require denominator > 0

  var round = 0
  loop {
    for summand in class.summands() {
      if denominator % summand.denominator(round) != 0 { return summand.cofactor(round) }
    }

    round += 1
  }
}

// The primes from `low` up to the band before. Their weight is `value + slope * prime`.
type Band { low: Int, value: F64, slope: F64 }

// The bands begin with the largest primes. Each share is 2^twos times its weight.
pub type Weights { pub readonly twos: Int, bands: List<Band> }

// For the progression from `first`, whose stride is a multiple of this odd denominator.
pub fn Weights.new(terms: Int, first: Int, denominator: Int) -> Weights {
  class = shares.class_of(first)
  limit = cofactor_limit(class, denominator)
  inverse = modular.negative_inverse(first, denominator)
  last_round = limit / 8
  var bands = List<Band>(), numerator = 0
  for round in 0..=last_round {
    for summand in class.summands() {
      if summand.cofactor(round) > limit { break }
      bands.push(Band {
        low: (8 * terms).ceil_div(summand.cofactor(round)),
        value: F64(numerator) / F64(denominator),
        slope: F64((numerator * inverse).floor_mod(denominator)) / F64(denominator),
      })

      numerator += summand.numerator * (denominator / summand.denominator(round))
        * 16.pow(last_round - round)
    }
  }

  Weights { twos: 4 * (terms - last_round) - 1, bands }
}

// The primes have to be in order. The floats are off by far less than 1/2, so rounding them gives
// the whole number.
pub simd fn Weights.fill(self, primes: [F64], edit weights: [F64]) {
  require weights.size == primes.size

  simd512.enable()
  var end = primes.size
  for band in @bands {
    if end == 0 or primes[end - 1] < F64(band.low) { continue }
    first = if primes[0] >= F64(band.low) {
      0
    } else {
      primes[..end].partition_point(prime => prime < F64(band.low))
    }

    for at in first..end {
      weights[at] = primes[at].mul_add(band.slope, band.value) + rounder - rounder
    }

    end = first
  }

  if end > 0 { panic("{primes[0]} has too many cofactors") }
}
