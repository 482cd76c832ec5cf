// The shares of the largest primes, which are nine in ten of them. This is the hot loop.
//
// These have so few cofactors that each one's odd part divides the sieve's stride. Along one
// progression, the sum of the cofactors' inverses then grows in equal steps, so a share is just a
// power of two times a weight.
import cpu/simd512
import ./lanes { multiply, no_rows, rounder, row_count, row_size, rows_size, two_to }
import ./modular
import ./ratios { Totals }
import ./shares { Class }
import ./sieve { Segment }

// Above this, the bias that `square` needs doesn't fit in a float.
pub const max_prime = 1 << 39

// The first cofactor of a class whose odd part doesn't divide the stride. A prime is too small for
// this module if it has that cofactor.
pub fn cofactor_limit(class: Class, stride: Int) -> Int {
  require stride > 0

  var round = 0
  loop {
    for summand in class.summands() {
      if stride % summand.denominator(round) != 0 { return summand.cofactor(round) }
    }

    round += 1
  }
}

// Adds the shares of a segment's primes. The stride has to be four times an odd number.
pub fn add_shares(edit totals: Totals, terms: Int, segment: Segment) {
  require segment.stride % 8 == 4, 8 * terms <= max_prime

  (class, odd_stride) = (shares.class_of(segment.first), segment.stride / 4)
  limit = cofactor_limit(class, segment.stride)
  inverse = modular.negative_inverse(segment.first, odd_stride)

  // A *band* of primes has the same cofactors, and their summands come to `sum / odd_stride`.
  var sum = 0, twos = 4 * terms - 1, high = 8 * terms
  for round in 0..=limit / 8 {
    for at, summand in class.summands() {
      low = (8 * terms).ceil_div(summand.cofactor(round))
      (from, to) = (segment.count_below(low), segment.count_below(high))
      if from < to and sum != 0 {
        // Adding this many of any of the primes makes the sum a multiple of the odd stride.
        times = (sum * inverse).floor_mod(odd_stride)
        weights = Line((sum + times * segment.first) / odd_stride, 4 * times)
        power = Power(twos, high)
        segment.each_batch(from, to, indexes => {
          add_batch(edit totals, indexes, Line(segment.first, segment.stride), weights, power)
        })
      }

      if summand.cofactor(round) == limit { return }
      if at == 0 and round > 0 { (sum, twos) = (16 * sum, twos - 4) }
      sum += summand.numerator * odd_stride / summand.denominator(round)
      high = low
    }
  }
}

// A number for each of a segment's candidates.
type Line { first: F64, step: F64 }

fn Line.new(first: Int, step: Int) -> Line { Line { first: F64(first), step: F64(step) } }

inline fn Line.at(self, index: u32) -> F64 { F64(index).mul_add(@step, @first) }

// How to reach a power of two, for primes from a quarter of some limit up to that limit.
//
// A residue is kept near `bias` times its prime, which is from 2^45 to 2^47. Doubling it takes no
// work, since the same float then just stands for twice as much. That scale is squared along with
// the float, so it has to be multiplied back in after each *leg* of a few squarings.
type Power { seed: F64, bias: F64, legs: List<Leg> }

// The bias in the scale that follows each squaring, and the last of those scales.
type Leg { biases: List<F64>, scale: F64 }

const max_seed_bits = 93
const leg_squarings = 9

fn Power.new(twos: Int, limit: Int) -> Power {
  require twos >= 0, 0 < limit <= max_prime

  bias = F64((1 << 47) / limit)
  var squarings = 0, legs = List<Leg>()
  while twos >> squarings > max_seed_bits { squarings += 1 }
  seed = two_to(twos >> squarings)
  while squarings > 0 {
    var biases = List<F64>(), scale_bits = 0
    for _ in 0..min(squarings, leg_squarings) {
      squarings -= 1
      scale_bits = 2 * scale_bits + ((twos >> squarings) & 1)
      biases.push(bias * two_to(-scale_bits))
    }

    legs.push(Leg { biases, scale: two_to(scale_bits) })
  }

  Power { seed, bias, legs }
}

// A multiply with one step less than `lanes.multiply`. The residue is so large that the quotient is
// above 2^52, where every float is a whole number, so that needs no rounding of its own. Its error,
// and `high`'s, come to less than a quarter of the bias times the prime, so the next residue is as
// large again. Both subtractions give whole numbers below 2^53, which are exact.
inline fn square(residue: F64, prime: F64, inverse: F64, bias: F64) -> F64 {
  high = residue * residue
  low = residue.mul_add(residue, -high)
  (-high.mul_add(inverse, -bias)).mul_add(prime, high) + low
}

simd fn add_batch(edit totals: Totals, indexes: [u32], primes: Line, weights: Line, power: Power) {
  simd512.enable()

  whole = indexes.size - indexes.size % rows_size
  for first in 0..indexes.size by rows_size {
    var group = [indexes[first]; rows_size]
    if first < whole {
      group.copy_from(indexes[first..first + rows_size])
    } else {
      group[..indexes.size - whole].copy_from(indexes[whole..])
    }

    var moduli = no_rows, inverses = no_rows, residues = no_rows
    for row in 0..row_count {
      for k in 0..row_size {
        prime = primes.at(group[row * row_size + k])
        inverse = 1.0 / prime
        quotient = power.seed.mul_add(inverse, rounder) - (rounder + power.bias)
        (moduli[row][k], inverses[row][k]) = (prime, inverse)
        residues[row][k] = (-quotient).mul_add(prime, power.seed)
      }
    }

    for leg in power.legs {
      for bias in leg.biases {
        for row in 0..row_count {
          for k in 0..row_size {
            residues[row][k] = square(residues[row][k], moduli[row][k], inverses[row][k], bias)
          }
        }
      }

      for row in 0..row_count {
        for k in 0..row_size { residues[row][k] *= leg.scale }
      }
    }

    for row in 0..row_count {
      for k in 0..row_size {
        weight = weights.at(group[row * row_size + k])
        residues[row][k] = multiply(residues[row][k], weight, moduli[row][k], inverses[row][k])
      }
    }

    if first == whole {
      for row in 0..row_count {
        for k in 0..row_size {
          residues[row][k] = if row * row_size + k < indexes.size - whole {
            residues[row][k]
          } else {
            0.0
          }
        }
      }
    }

    totals.add(edit residues, moduli, inverses)
  }
}
