// The share of a prime with few cofactors is a power of two times a *weight*, which is the start of
// its class's series, modulo that prime.
//
// That start is a fraction n/d, which is the same for a whole *band* of primes. Modulo p it's the
// whole number (n + t*p)/d, for the t that makes the division exact, which is -n/p modulo d. So
// every inverse is modulo the one d, and no prime needs a modular power to find its own.
import cpu/simd512
import ./lanes { multiply, rounder }
import ./modular
import ./shares { Class }
import ./sieve { batch_size }

// The first cofactor of a class whose odd part doesn't divide the denominator. A prime that has
// that cofactor is too small to be weighed with it.
pub fn cofactor_limit(class: Class, denominator: Int) -> Int {
  require denominator > 0

  var round = 0
  loop {
    for summand in class.summands() {
      if denominator % summand.denominator(round) != 0 { return summand.cofactor(round) }
    }

    round += 1
  }
}

// The denominator that covers the most cofactors, and still fits in a lane. That's six rounds.
pub fn widest_denominator(class: Class) -> Int {
  var denominator = 1
  loop {
    cofactor = cofactor_limit(class, denominator)
    odd = cofactor >> cofactor.trailing_zeros()
    wider = denominator * (odd / odd.gcd(denominator))
    if wider > lanes.max_modulus { return denominator }
    denominator = wider
  }
}

// The primes from `low` up to the band before. Their n/d is about `value`, and n is `remainder`
// modulo d.
type Band { low: F64, value: F64, remainder: F64 }

pub type Weights {
  // Each share is 2^twos times its weight.
  pub readonly twos: Int,
  denominator: Int,
  // -1/p modulo d, if that's the same for all of the primes.
  shared_inverse: F64?,
  // The largest primes' band comes first.
  bands: List<Band>,
}

// For the primes of one progression, with this odd denominator. It's quickest if that divides the
// stride.
pub fn Weights.new(terms: Int, first: Int, stride: Int, denominator: Int) -> Weights {
  class = shares.class_of(first)
  limit = cofactor_limit(class, denominator)
  rounds = (limit - class.summands()[0].place).ceil_div(8)
  var bands = List<Band>(), numerator = i128(0)
  for round in 0..=limit / 8 {
    for summand in class.summands() {
      if summand.cofactor(round) > limit { break }
      remainder = Int(numerator.floor_mod(denominator))
      bands.push(Band {
        low: F64((8 * terms).ceil_div(summand.cofactor(round))),
        value: F64(Int(numerator.floor_div(denominator))) + F64(remainder) / F64(denominator),
        remainder: F64(remainder),
      })

      if summand.cofactor(round) == limit { break }
      multiple = summand.numerator * (denominator / summand.denominator(round))
      numerator += i128(multiple) * 16.pow(rounds - 1 - round)
    }
  }

  is_shared = stride % denominator == 0
  Weights {
    twos: 4 * (terms - (rounds - 1)) - 1,
    denominator,
    shared_inverse: if is_shared {
      F64(modular.negative_inverse(first, denominator))
    } else {
      none
    },
    bands,
  }
}

// The primes have to be in order. A weight is at most 0.57 of its prime and seven million more. The
// floats are off by far less than 1/2, so rounding them gives that whole number.
pub simd fn Weights.fill(self, primes: [F64], edit weights: [F64]) {
  require 0 < primes.size <= batch_size, weights.size == primes.size

  simd512.enable()
  (modulus, reciprocal) = (F64(@denominator), 1.0 / F64(@denominator))
  if @shared_inverse is none {
    weights.copy_from(primes)
    var scratch = [0.0; batch_size + 16]
    invert_all(edit weights, edit scratch, @denominator)
  }

  var end = primes.size
  for band in @bands {
    if end == 0 { return }
    if primes[end - 1] < band.low { continue }
    first = if primes[0] >= band.low {
      0
    } else {
      primes[..end].partition_point(prime => prime < band.low)
    }

    if @shared_inverse is some(inverse) {
      slope = multiply(inverse, band.remainder, modulus, reciprocal) * reciprocal
      for at in first..end {
        weights[at] = primes[at].mul_add(slope, band.value) + rounder - rounder
      }
    } else {
      for at in first..end {
        slope = multiply(weights[at], band.remainder, modulus, reciprocal) * reciprocal
        weights[at] = primes[at].mul_add(slope, band.value) + rounder - rounder
      }
    }

    end = first
  }

  if end > 0 { panic("{primes[0]} has too many cofactors") }
}

// Replaces each number with -1 over it, modulo the denominator. The inverse of a pair's product
// gives those of both, so only the product of them all has to be inverted.
simd fn invert_all(edit numbers: [F64], edit scratch: [F64], denominator: Int) {
  require numbers.size > 0
  decreases numbers.size

  simd512.enable()
  if numbers.size == 1 {
    number = numbers[0].to_int() else panic("it's a whole number")
    numbers[0] = F64(modular.negative_inverse(number.floor_mod(denominator), denominator))
    return
  }

  (modulus, reciprocal) = (F64(denominator), 1.0 / F64(denominator))
  (pairs, size) = (numbers.size / 2, (numbers.size + 1) / 2)
  for at in 0..pairs {
    scratch[at] = multiply(numbers[at], numbers[size + at], modulus, reciprocal)
  }

  // The middle one of an odd number has no partner.
  if size > pairs { scratch[pairs] = numbers[pairs] }
  invert_all(edit scratch[..size], edit scratch[size..], denominator)
  if size > pairs { numbers[pairs] = scratch[pairs] }
  split_inverses(
    edit numbers[..size][..pairs],
    edit numbers[size..],
    scratch[..pairs],
    modulus,
    reciprocal,
  )
}

inline fn split_inverses(
  edit left: [F64],
  edit right: [F64],
  both: [F64],
  modulus: F64,
  reciprocal: F64,
) {
  require left.size == both.size, right.size == both.size

  for at, inverse in both {
    (left[at], right[at]) = (
      multiply(inverse, right[at], modulus, reciprocal),
      multiply(inverse, left[at], modulus, reciprocal),
    )
  }
}
