// The shares of the largest primes, which are nine in ten of them. This is the hot loop.
import cpu/simd512
import ./lanes { multiply, no_rows, rounder, row_count, row_size, rows_size, two_to }
import ./ratios { Totals }
import ./sieve { Segment, batch_size }
import ./weights { Weights }

// Above this, the bias that `square` needs doesn't fit in a float.
pub const max_prime = 1 << 40

type Batch = [F64; batch_size]

// Adds the shares of a segment's primes, whose cofactors' odd parts all divide `denominator`.
pub fn add_shares(edit totals: Totals, terms: Int, segment: Segment, denominator: Int) {
  require denominator > 0, segment.stride % (4 * denominator) == 0

  weigher = Weights(terms, segment.first, denominator)
  power = Power(weigher.twos, segment.first, segment.last())
  var primes = [0.0; batch_size], weighed = [0.0; batch_size]
  segment.each_batch(indexes => {
    segment.find_numbers(indexes, edit primes[..indexes.size])
    weigher.fill(primes[..indexes.size], edit weighed[..indexes.size])

    // The lanes that are left over repeat a prime, with no weight.
    groups = indexes.size.ceil_div(rows_size)
    primes[indexes.size..groups * rows_size].fill(F64(segment.first))
    weighed[indexes.size..groups * rows_size].fill(0.0)
    add_groups(edit totals, primes, weighed, groups, power)
  })
}

// How to reach a power of two, for primes of about one size.
//
// A residue is kept near `bias` times its prime, which is from 2^42 to 2^47. Doubling it takes no
// work, since the same float then just stands for twice as much. That scale is squared along with
// the float, so it has to be multiplied back in after each *leg* of a few squarings.
type Power { seed: F64, bias: F64, legs: List<Leg> }

// The bias in the scale that follows each squaring, and the last of those scales.
type Leg { biases: List<F64>, scale: F64 }

// The seed's remainder is then within a quarter of the bias times the prime, as `square` needs.
const max_seed_bits = 91
const leg_squarings = 9

fn Power.new(twos: Int, smallest: Int, largest: Int) -> Power {
  require twos >= 0, 0 < smallest <= largest <= max_prime
  require largest <= 20 * smallest, largest * largest <= 2 * max_prime * smallest

  bias = F64((1 << 47) / largest)
  var squarings = 0, legs = List<Leg>()
  while twos >> squarings > max_seed_bits { squarings += 1 }
  seed = two_to(twos >> squarings)
  while squarings > 0 {
    var biases = List<F64>(), scale_bits = 0
    for _ in 0..min(squarings, leg_squarings) {
      squarings -= 1
      scale_bits = 2 * scale_bits + ((twos >> squarings) & 1)
      biases.push(bias * two_to(-scale_bits))
    }

    legs.push(Leg { biases, scale: two_to(scale_bits) })
  }

  Power { seed, bias, legs }
}

// A multiply with one step less than `lanes.multiply`. The residue is so large that the quotient is
// above 2^52, where every float is a whole number, so that needs no rounding of its own. Its error,
// and `high`'s, come to less than a quarter of the bias times the prime, so the next residue is as
// large again. Both subtractions give whole numbers below 2^53, which are exact.
inline fn square(residue: F64, prime: F64, inverse: F64, bias: F64) -> F64 {
  high = residue * residue
  low = residue.mul_add(residue, -high)
  (-high.mul_add(inverse, -bias)).mul_add(prime, high) + low
}

simd fn add_groups(edit totals: Totals, primes: Batch, weighed: Batch, groups: Int, power: Power) {
  require 0 < groups <= batch_size / rows_size

  simd512.enable()
  for group in 0..groups {
    moduli = ratios.rows_at(primes, group * rows_size)
    inverses = lanes.inverses_of(moduli)
    var residues = no_rows
    for row in 0..row_count {
      for k in 0..row_size {
        quotient = power.seed.mul_add(inverses[row][k], rounder) - (rounder + power.bias)
        residues[row][k] = (-quotient).mul_add(moduli[row][k], power.seed)
      }
    }

    for leg in power.legs {
      for bias in leg.biases {
        for row in 0..row_count {
          for k in 0..row_size {
            residues[row][k] = square(residues[row][k], moduli[row][k], inverses[row][k], bias)
          }
        }
      }

      for row in 0..row_count {
        for k in 0..row_size { residues[row][k] *= leg.scale }
      }
    }

    for row in 0..row_count {
      for k in 0..row_size {
        weight = weighed[group * rows_size + row * row_size + k]
        residues[row][k] = multiply(residues[row][k], weight, moduli[row][k], inverses[row][k])
      }
    }

    totals.add(edit residues, moduli, inverses)
  }
}
