// The shares of the largest primes, which are 97% of them. This is the hot loop.
import cpu/simd512
import ./lanes { Rows, multiply, no_rows, rounder, row_count, row_size, rows_size, two_to }
import ./ratios { Totals }
import ./sieve { Segment, batch_size }
import ./weights { Weights }

part proofs/far_primes

// Above this, the bias that `square_biased` needs doesn't fit in a float.
pub const max_prime = 1 << 40

// Up to this, the square of 0.502 of a prime is below 2^53, so a float holds it exactly.
const max_narrow_prime = 189_000_000

type Batch = [F64; batch_size]

// Adds the shares of a segment's primes, whose cofactors' odd parts all divide `denominator`.
pub fn add_shares(edit totals: Totals, terms: Int, segment: Segment, denominator: Int) {
  require segment.stride % 4 == 0

  weigher = Weights(terms, segment.first, segment.stride, denominator)
  narrow = Power.narrow(weigher.twos, segment.first)
  biased = Power.biased(weigher.twos, segment.first, segment.last())
  var primes = [0.0; batch_size], weighed = [0.0; batch_size]
  segment.each_batch(indexes => {
    segment.find_numbers(indexes, edit primes[..indexes.size])
    weigher.fill(primes[..indexes.size], edit weighed[..indexes.size])

    // The lanes that are left over repeat a prime, with no weight.
    groups = indexes.size.ceil_div(rows_size)
    primes[indexes.size..groups * rows_size].fill(F64(segment.first))
    weighed[indexes.size..groups * rows_size].fill(0.0)
    is_narrow = primes[indexes.size - 1] <= F64(max_narrow_prime)
    add_groups(edit totals, primes, weighed, groups, if is_narrow { narrow } else { biased })
  })
}

// How to reach a power of two from a seed, by squarings that each may double the residue too.
//
// Doubling takes no work, since the same float then just stands for twice as much. That scale is
// squared along with the float, so it has to be multiplied back in after each *leg*.
//
// A residue is kept near `bias` times its prime. With no bias, it's within about half of its prime.
type Power { seed: F64, bias: F64, legs: List<Leg> }

// What each squaring adds to its quotient, in the scale that follows it, and the last such scale.
type Leg { offsets: List<F64>, scale: F64 }

// The scale then stays within a float's exponent.
const leg_squarings = 9

// The seed's remainder is then within a quarter of the bias times the prime.
const biased_seed_bits = 91

// The most that a bias times its prime can be.
const max_center = 1 << 47

// For `square_biased`, which needs residues from about 2^42 to 2^47.
fn Power.biased(twos: Int, smallest: Int, largest: Int) -> Power {
  require 0 < smallest <= largest <= max_prime
  require largest <= 20 * smallest, largest * largest <= 2 * max_prime * smallest

  bias = F64(max_center / largest)
  Power(twos, biased_seed_bits, bias, offset: -bias)
}

// For `square_narrow`. The seed's quotient is at most 2^44, so it's off by less than 0.502.
fn Power.narrow(twos: Int, smallest: Int) -> Power {
  require smallest > 0

  Power(twos, 43 + smallest.bit_width(), bias: 0.0, offset: rounder)
}

fn Power.new(twos: Int, seed_bits: Int, bias: F64, offset: F64) -> Power {
  require twos >= 0, seed_bits >= 0

  var squarings = 0, legs = List<Leg>()
  while twos >> squarings > seed_bits { squarings += 1 }
  seed = two_to(twos >> squarings)
  while squarings > 0 {
    var offsets = List<F64>(), scale_bits = 0
    for _ in 0..min(squarings, leg_squarings) {
      squarings -= 1
      scale_bits = 2 * scale_bits + ((twos >> squarings) & 1)
      offsets.push(offset * two_to(-scale_bits))
    }

    legs.push(Leg { offsets, scale: two_to(scale_bits) })
  }

  Power { seed, bias, legs }
}

// `lanes.reduce`, with its rounder in the residue's scale.
inline fn square_narrow(residue: F64, prime: F64, inverse: F64, offset: F64) -> F64 {
  square = residue * residue
  (offset - square.mul_add(inverse, offset)).mul_add(prime, square)
}

// A multiply with one step less than `lanes.multiply`. The residue is so large that the quotient is
// above 2^52, where every float is a whole number, so that needs no rounding of its own. Its error,
// and `high`'s, come to less than a quarter of the bias times the prime, so the next residue is as
// large again. Both subtractions give whole numbers below 2^53, which are exact.
inline fn square_biased(residue: F64, prime: F64, inverse: F64, offset: F64) -> F64 {
  high = residue * residue
  low = residue.mul_add(residue, -high)
  (-high.mul_add(inverse, offset)).mul_add(prime, high) + low
}

simd fn add_groups(edit totals: Totals, primes: Batch, weighed: Batch, groups: Int, power: Power) {
  require 0 < groups <= batch_size / rows_size

  simd512.enable()
  for group in 0..groups {
    moduli = ratios.rows_at(primes, group * rows_size)
    inverses = lanes.inverses_of(moduli)
    var residues = no_rows
    for row in 0..row_count {
      for k in 0..row_size {
        quotient = power.seed.mul_add(inverses[row][k], rounder) - (rounder + power.bias)
        residues[row][k] = (-quotient).mul_add(moduli[row][k], power.seed)
      }
    }

    for leg in power.legs {
      if power.bias == 0.0 {
        for offset in leg.offsets {
          square_all(edit residues, moduli, inverses, offset, square_narrow)
        }
      } else {
        for offset in leg.offsets {
          square_all(edit residues, moduli, inverses, offset, square_biased)
        }
      }

      for row in 0..row_count {
        for k in 0..row_size { residues[row][k] *= leg.scale }
      }
    }

    for row in 0..row_count {
      for k in 0..row_size {
        weight = weighed[group * rows_size + row * row_size + k]
        residues[row][k] = multiply(residues[row][k], weight, moduli[row][k], inverses[row][k])
      }
    }

    totals.add(edit residues, moduli, inverses)
  }
}

inline fn square_all(
  edit residues: Rows,
  moduli: Rows,
  inverses: Rows,
  offset: F64,
  square: fn(F64, F64, F64, F64) -> F64,
) {
  for row in 0..row_count {
    for k in 0..row_size {
      residues[row][k] = square(residues[row][k], moduli[row][k], inverses[row][k], offset)
    }
  }
}
