// The shares of primes that have many cofactors, with a lane for each prime.
//
// The lanes sum their class's series together, as ratios, from the last cofactor to the first. A
// smaller prime has more cofactors, so its lane begins sooner.
import sorted
import cpu/simd512
import ./lanes { multiply, reduce, row_count, row_size }
import ./ratios { Lanes, Ratios, Totals, capacity }
import ./shares { Class, Rounds, max_rounds }
import ./sieve { Prime }

// For each of a job's rounds, a bit for each cofactor that's a multiple of some lane's prime.
type Skips = [u8; max_rounds]

const no_skips: Skips = [0; max_rounds]

// Adds the shares of the primes `first + stride * index`, which are in order and of one class. None
// may have a square below `8 * terms`, or be over twice the first.
pub fn add_shares(
  edit totals: Totals,
  terms: Int,
  first: Int,
  stride: Int,
  indexes: [i32],
  rounds: Rounds,
) {
  require 0 < indexes.size <= capacity, stride % 4 == 0

  var sums = Ratios { count: indexes.size }, ends = [0.0; capacity]
  fill_lanes(edit sums, edit ends, terms, first, stride, indexes)
  largest = first + stride * Int(indexes[indexes.size - 1])
  sum_series(edit sums, shares.class_of(first), largest, ends, no_skips, rounds)
  sums.add_to(edit totals, 4 * (terms - rounds.first) - 1)
}

simd fn fill_lanes(
  edit sums: Ratios,
  edit ends: Lanes,
  terms: Int,
  first: Int,
  stride: Int,
  indexes: [i32],
) {
  require indexes.size <= capacity

  simd512.enable()
  for lane, index in indexes {
    prime = F64(index).mul_add(F64(stride), F64(first))
    inverse = 1.0 / prime
    (sums.moduli[lane], sums.inverses[lane], sums.totients[lane]) = (prime, inverse, prime - 1.0)

    // No cofactor is within 2^-47 of this, relatively, so its rounding can't pass one.
    ends[lane] = F64(8 * terms) * inverse
  }
}

// The cofactors below `end`, times a weight.
type Run { prime: Prime, end: u32, weight: u32 }

// Adds the shares of primes of any size, which are of one class. None may be over twice another.
pub fn add_small_shares(edit totals: Totals, terms: Int, primes: [Prime], rounds: Rounds) {
  var runs = List<Run>()
  runs.reserve_exact(2 * primes.size)
  for prime in primes {
    (end, period) = ((8 * terms).ceil_div(prime), 8 * Int(prime))
    (whole, partial) = shares.period_weights(end / period, prime, prime - 1)
    for (length, weight) in [(period, whole), (end % period, partial)] {
      if weight != 0 and length > 8 * rounds.first {
        runs.push(Run { prime, end: u32(length), weight: u32(weight) })
      }
    }
  }

  sorted.sort_unstable(edit runs, (a, b) => a.end > b.end)
  for batch in runs.chunks(capacity) {
    sum_runs(batch, rounds).add_to(edit totals, 4 * (terms - rounds.first) - 1)
  }
}

simd fn sum_runs(runs: [Run], rounds: Rounds) -> Ratios {
  require 0 < runs.size <= capacity

  var sums = Ratios { count: runs.size }, ends = [0.0; capacity], skips = no_skips, largest = 0
  for lane, run in runs {
    prime = F64(run.prime)
    (sums.moduli[lane], sums.inverses[lane], sums.totients[lane]) =
      (prime, 1.0 / prime, prime - 1.0)
    ends[lane] = F64(run.end)
    largest = max(largest, run.prime)
    for multiple in Int(run.prime)..min(Int(run.end), 8 * rounds.end) by run.prime {
      if multiple >= 8 * rounds.first {
        skips[multiple / 8 - rounds.first] |= u8(1) << (multiple % 8)
      }
    }
  }

  sum_series(edit sums, shares.class_of(largest), largest, ends, skips, rounds)
  for lane, run in runs {
    sums.numerators[lane] =
      multiply(sums.numerators[lane], F64(run.weight), sums.moduli[lane], sums.inverses[lane])
  }

  sums
}

// Takes each ratio n/d to (keep * n + add * d) / (scale * d). Several summands make one step, for
// as long as its products are exact.
type Step { keep: F64 = 1.0, add: F64 = 0.0, scale: F64 = 1.0 }

inline fn Step.then(self, next: Step) -> Step {
  Step {
    keep: @keep * next.keep,
    add: @add.mul_add(next.keep, next.add * @scale),
    scale: @scale * next.scale,
  }
}

inline fn room_for(largest_prime: Int) -> F64 { F64(min((1 << 53) / largest_prime, 1 << 48)) }

// Whether a step is exact for primes up to `2^53 / room`, with quotients below 2^48. The scale is
// `keep` times a power of two, which takes none of a float's 53 bits.
inline fn Step.fits(self, room: F64) -> Bool {
  @keep + @add.abs() <= room and @scale <= F64(1 << 48)
}

// Steps wait here, so that each lane can take several while it's in a register. The last one is
// still open to more summands.
type Queue { steps: [Step; queue_size] = [Step {}; queue_size], last: Size = 0 }
  where last < queue_size

const queue_size = 32

// Leaves each lane with the sum of its cofactors in these rounds, which are those below its end.
// The ends are in falling order.
simd fn sum_series(
  edit sums: Ratios,
  class: Class,
  largest: Int,
  ends: Lanes,
  skips: Skips,
  rounds: Rounds,
) {
  room = room_for(largest)
  summands = class.summands()
  longest = ends[0].to_int() else panic("an end is below 2^47")
  lane_count = replace(edit sums.count, 0)
  var queue = Queue {}
  for round in reverse rounds.first..min(rounds.end, longest / 8 + 1) {
    queue.push(Step { scale: 16.0 }, room, edit sums)
    for summand in reverse summands {
      cofactor = summand.cofactor(round)
      if sums.count < lane_count and ends[sums.count] > F64(cofactor) {
        queue.apply(edit sums)
        while sums.count < lane_count and ends[sums.count] > F64(cofactor) {
          (sums.numerators[sums.count], sums.denominators[sums.count]) = (0.0, 1.0)
          sums.count += 1
        }
      }

      denominator = F64(summand.denominator(round))
      step = Step { keep: denominator, add: F64(summand.numerator), scale: denominator }
      if (skips[round - rounds.first] >> summand.place) & 1 == 1 {
        queue.apply(edit sums)
        apply_unless_multiple(edit sums, step)
      } else {
        queue.push(step, room, edit sums)
      }
    }
  }

  queue.apply(edit sums)
}

inline fn Queue.push(edit self, step: Step, room: F64, edit sums: Ratios) {
  merged = @steps[@last].then(step)
  if merged.fits(room) {
    @steps[@last] = merged
    return
  }

  if @last + 1 < queue_size { @last += 1 } else { @apply(edit sums) }
  @steps[@last] = step
}

inline fn Queue.apply(edit self, edit sums: Ratios) {
  apply_steps(edit sums, @steps[..@last + 1])
  (@steps[0], @last) = (Step {}, 0)
}

// A numerator and a denominator each take a register.
const ratio_rows = row_count / 2

simd fn apply_steps(edit sums: Ratios, steps: [Step]) {
  simd512.enable()

  for group in 0..sums.count.ceil_div(ratio_rows * row_size) {
    first = group * ratio_rows * row_size
    var numerators = [[0.0; row_size]; ratio_rows], denominators = [[0.0; row_size]; ratio_rows]
    for row in 0..ratio_rows {
      for k in 0..row_size {
        lane = first + row * row_size + k
        (numerators[row][k], denominators[row][k]) =
          (sums.numerators[lane], sums.denominators[lane])
      }
    }

    for step in steps {
      for row in 0..ratio_rows {
        for k in 0..row_size {
          (numerators[row][k], denominators[row][k]) = step.take_from(
            numerators[row][k],
            denominators[row][k],
            sums,
            first + row * row_size + k,
          )
        }
      }
    }

    for row in 0..ratio_rows {
      for k in 0..row_size {
        lane = first + row * row_size + k
        (sums.numerators[lane], sums.denominators[lane]) =
          (numerators[row][k], denominators[row][k])
      }
    }
  }
}

// A cofactor that has the lane's prime in it belongs to the share of a higher power.
simd fn apply_unless_multiple(edit sums: Ratios, step: Step) {
  simd512.enable()

  for lane in 0..sums.count {
    (numerator, denominator) = (sums.numerators[lane], sums.denominators[lane])
    (next_numerator, next_denominator) = step.take_from(numerator, denominator, sums, lane)
    sums.numerators[lane] = if next_denominator == 0.0 { numerator } else { next_numerator }
    sums.denominators[lane] = if next_denominator == 0.0 { denominator } else { next_denominator }
  }
}

inline fn Step.take_from(
  self,
  numerator: F64,
  denominator: F64,
  sums: Ratios,
  lane: Int,
) -> (F64, F64) {
  (modulus, inverse) = (sums.moduli[lane], sums.inverses[lane])
  (
    reduce(numerator.mul_add(@keep, denominator * @add), modulus, inverse),
    reduce(denominator * @scale, modulus, inverse),
  )
}
