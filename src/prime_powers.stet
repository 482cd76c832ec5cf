// The shares of the squares, cubes and higher powers of primes.
//
// Each lane sums one of the series' four parts for one modulus, as a ratio, from its last round to
// its first.
import sorted
import cpu/simd512
import ./bbp { Part }
import ./lanes { multiply, reduce, row_count, row_size, rows_size }
import ./ratios { Lanes, Ratios, Totals, capacity }
import ./shares { Rounds }
import ./sieve { Prime }

pub data PrimePower { prime: Int, modulus: Int }

fn PrimePower.totient(self) -> Int { @modulus - @modulus / @prime }

// The squares and higher powers of these primes, from `low` to before `high`.
pub fn between(primes: [Prime], low: Int, high: Int) -> List<PrimePower> {
  var found = List<PrimePower>()
  for exponent in 2..high.bit_width() {
    if not is_below(3, exponent, high) { break }
    first = primes.partition_point(prime => is_below(prime, exponent, low))
    for prime in primes[first..] {
      if not is_below(prime, exponent, high) { break }
      found.push(PrimePower { prime, modulus: Int(prime).pow(exponent) })
    }
  }

  found
}

fn is_below(base: Int, exponent: Int, limit: Int) -> Bool {
  base.checked_pow(exponent) is some(power) and power < limit
}

// One part's first rounds for one modulus, times a weight. In round 0 that's the fraction in
// `term`, whose denominator in lowest terms is `cofactor * modulus`.
type Run { power: PrimePower, part: Part, cofactor: Int, term: Int, rounds: Int, weight: Int }

pub fn add_shares(edit totals: Totals, terms: Int, powers: [PrimePower], rounds: Rounds) {
  var runs = List<Run>()
  runs.reserve_exact(2 * Part.all.size * powers.size)
  for power in powers {
    for part in Part.all {
      // An odd number is its own inverse modulo 8.
      cofactor = part.offset * power.modulus % part.stride
      term = cofactor * power.modulus / part.stride
      count = max(terms - term, 0).ceil_div(power.modulus)
      (whole, partial) =
        shares.period_weights(count / power.modulus, power.modulus, power.totient())
      for (length, weight) in [(power.modulus, whole), (count % power.modulus, partial)] {
        if weight != 0 and length > rounds.first {
          runs.push(Run { power, part, cofactor, term, rounds: min(length, rounds.end), weight })
        }
      }
    }
  }

  sorted.sort_unstable(edit runs, (a, b) => a.rounds > b.rounds)
  for batch in runs.chunks(capacity) {
    sum_runs(batch, rounds.first).add_to(edit totals, 4 * terms - 1)
  }
}

// The longest run comes first, so that the lanes that have begun are always the first ones.
simd fn sum_runs(runs: [Run], first_round: Int) -> Ratios {
  require 0 < runs.size <= capacity

  simd512.enable()
  var sums = Ratios { count: runs.size }
  var primes = [0.0; capacity], prime_inverses = [0.0; capacity]
  var cofactors = [0.0; capacity], strides = [0.0; capacity], first_terms = [0.0; capacity]
  for lane, run in runs {
    (sums.moduli[lane], sums.totients[lane]) = (F64(run.power.modulus), F64(run.power.totient()))
    (primes[lane], cofactors[lane]) = (F64(run.power.prime), F64(run.cofactor))
    strides[lane] = F64(run.part.stride)
    first_terms[lane] = F64(run.term + first_round * run.power.modulus)
  }

  for lane in 0..runs.size {
    (sums.inverses[lane], prime_inverses[lane]) = (1.0 / sums.moduli[lane], 1.0 / primes[lane])
  }

  // Each round counts for this many times as much as the next.
  steps = powers_of_sixteen(sums.moduli, sums)
  var begun = 0
  for round in reverse first_round..runs[0].rounds {
    while begun < runs.size and runs[begun].rounds > round {
      (sums.numerators[begun], sums.denominators[begun]) = (0.0, 1.0)
      begun += 1
    }

    for row in 0..begun.ceil_div(row_size) {
      for k in 0..row_size {
        lane = row * row_size + k
        (modulus, inverse) = (sums.moduli[lane], sums.inverses[lane])
        numerator = sums.numerators[lane]
        denominator = multiply(sums.denominators[lane], steps[lane], modulus, inverse)

        // A cofactor that has the prime in it belongs to the share of a higher power.
        cofactor = strides[lane].mul_add(F64(round), cofactors[lane])
        is_skipped = reduce(cofactor, primes[lane], prime_inverses[lane]) == 0.0
        next_numerator = reduce(numerator.mul_add(cofactor, denominator), modulus, inverse)
        next_denominator = reduce(denominator * cofactor, modulus, inverse)
        sums.numerators[lane] = if is_skipped { numerator } else { next_numerator }
        sums.denominators[lane] = if is_skipped { denominator } else { next_denominator }
      }
    }
  }

  scales = powers_of_sixteen(first_terms, sums)
  for lane, run in runs {
    (modulus, inverse) = (sums.moduli[lane], sums.inverses[lane])
    weight = reduce(F64(run.part.sign * (run.weight << (run.part.shift + 1))), modulus, inverse)
    sums.numerators[lane] = multiply(sums.numerators[lane], weight, modulus, inverse)
    sums.denominators[lane] = multiply(sums.denominators[lane], scales[lane], modulus, inverse)
  }

  sums
}

// 16 to each of these powers, by the moduli of `sums`.
fn powers_of_sixteen(exponents: Lanes, sums: Ratios) -> Lanes {
  var found = [0.0; capacity]
  for first in 0..sums.count by rows_size {
    rows = ratios.powers(
      [[16.0; row_size]; row_count],
      ratios.rows_at(exponents, first),
      0,
      ratios.rows_at(sums.moduli, first),
      ratios.rows_at(sums.inverses, first),
    )
    for row in 0..row_count {
      for k in 0..row_size { found[first + row * row_size + k] = rows[row][k] }
    }
  }

  found
}
