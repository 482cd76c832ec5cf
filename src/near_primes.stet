// The shares of primes that have many cofactors, with a lane for each prime.
//
// The lanes sum their class's series together, as ratios, from the last cofactor to the first. A
// smaller prime has more cofactors, so its lane begins sooner.
import cpu/simd512
import ./lanes { multiply, reduce, row_size }
import ./ratios { Lanes, Ratios, Totals, capacity }
import ./shares { Class, Rounds }
import ./sieve { Prime }

// Adds the shares of the primes `first + stride * index`, which are in order and of one class. None
// may have a square below `8 * terms`, or be over twice the first.
pub fn add_shares(
  edit totals: Totals,
  terms: Int,
  first: Int,
  stride: Int,
  indexes: [i32],
  rounds: Rounds,
) {
  require 0 < indexes.size <= capacity, stride % 4 == 0

  var sums = Ratios { count: indexes.size }, ends = [0.0; capacity]
  fill_lanes(edit sums, edit ends, terms, first, stride, indexes)
  largest = first + stride * Int(indexes[indexes.size - 1])
  sum_series(edit sums, shares.class_of(first), largest, ends, [], rounds)
  sums.add_to(edit totals, 4 * (terms - rounds.first) - 1)
}

simd fn fill_lanes(
  edit sums: Ratios,
  edit ends: Lanes,
  terms: Int,
  first: Int,
  stride: Int,
  indexes: [i32],
) {
  require indexes.size <= capacity

  simd512.enable()
  for lane, index in indexes {
    prime = F64(index).mul_add(F64(stride), F64(first))
    inverse = 1.0 / prime
    (sums.moduli[lane], sums.inverses[lane], sums.totients[lane]) = (prime, inverse, prime - 1.0)

    // No cofactor is within 2^-47 of this, relatively, so its rounding can't pass one.
    ends[lane] = F64(8 * terms) * inverse
  }
}

// The cofactors below `end`, times a weight.
type Run { prime: Int, end: Int, weight: Int }

// Adds the shares of primes of any size, which are of one class. None may be over twice another.
pub fn add_small_shares(edit totals: Totals, terms: Int, primes: [Prime], rounds: Rounds) {
  var runs = List<Run>()
  for prime in primes {
    (end, period) = ((8 * terms).ceil_div(prime), 8 * Int(prime))
    (whole, partial) = shares.period_weights(end / period, prime, prime - 1)
    for (length, weight) in [(period, whole), (end % period, partial)] {
      if weight != 0 and length > 8 * rounds.first { runs.push(Run { prime, end: length, weight }) }
    }
  }

  runs.sort_by_int(run => -run.end)
  for batch in runs.chunks(capacity) {
    sum_runs(batch, rounds).add_to(edit totals, 4 * (terms - rounds.first) - 1)
  }
}

simd fn sum_runs(runs: [Run], rounds: Rounds) -> Ratios {
  require 0 < runs.size <= capacity

  var sums = Ratios { count: runs.size }, ends = [0.0; capacity], skips = List<Int>(), largest = 0
  for lane, run in runs {
    prime = F64(run.prime)
    (sums.moduli[lane], sums.inverses[lane], sums.totients[lane]) =
      (prime, 1.0 / prime, prime - 1.0)
    ends[lane] = F64(run.end)
    largest = max(largest, run.prime)
    for multiple in run.prime..min(run.end, 8 * rounds.end) by run.prime {
      if multiple >= 8 * rounds.first { skips.push(multiple) }
    }
  }

  skips.sort_by_int(cofactor => -cofactor)
  sum_series(edit sums, shares.class_of(largest), largest, ends, skips, rounds)
  for lane, run in runs {
    sums.numerators[lane] =
      multiply(sums.numerators[lane], F64(run.weight), sums.moduli[lane], sums.inverses[lane])
  }

  sums
}

// Takes each ratio n/d to (keep * n + add * d) / (scale * d). Several summands make one step, for
// as long as its products are exact.
type Step { keep: F64 = 1.0, add: F64 = 0.0, scale: F64 = 1.0 }

inline fn Step.then(self, next: Step) -> Step {
  Step {
    keep: @keep * next.keep,
    add: @add.mul_add(next.keep, next.add * @scale),
    scale: @scale * next.scale,
  }
}

// Leaves each lane with the sum of its cofactors in these rounds, which are those below its end.
// The ends and the skips are in falling order. The skips include each multiple of a lane's prime.
simd fn sum_series(
  edit sums: Ratios,
  class: Class,
  largest: Int,
  ends: Lanes,
  skips: [Int],
  rounds: Rounds,
) {
  simd512.enable()

  // A product stays below 2^53, and its quotient below 2^48.
  room = F64(min((1 << 53) / largest, 1 << 48))
  summands = class.summands()
  longest = ends[0].to_int() else panic("an end is below 2^47")
  var pending = Step {}, begun = 0, skipped = 0
  for round in reverse rounds.first..min(rounds.end, longest / 8 + 1) {
    pending = merge(edit sums, begun, pending, Step { scale: 16.0 }, room)
    for summand in reverse summands {
      cofactor = summand.cofactor(round)
      if begun < sums.count and ends[begun] > F64(cofactor) {
        apply(edit sums, begun, replace(edit pending, Step {}))
        joining = begun + ends[begun..sums.count].partition_point(end => end > F64(cofactor))
        sums.numerators[begun..joining].fill(0.0)
        sums.denominators[begun..joining].fill(1.0)
        begun = joining
      }

      denominator = F64(summand.denominator(round))
      step = Step { keep: denominator, add: F64(summand.numerator), scale: denominator }
      while skipped < skips.size and skips[skipped] > cofactor { skipped += 1 }
      if skipped < skips.size and skips[skipped] == cofactor {
        apply(edit sums, begun, replace(edit pending, Step {}))
        apply_unless_multiple(edit sums, begun, step)
      } else {
        pending = merge(edit sums, begun, pending, step, room)
      }
    }
  }

  apply(edit sums, begun, pending)
  sums.count = begun
}

// Returns the step that's still to be applied.
inline fn merge(edit sums: Ratios, begun: Int, pending: Step, step: Step, room: F64) -> Step {
  merged = pending.then(step)
  if merged.scale + merged.add.abs() <= room { return merged }
  apply(edit sums, begun, pending)
  step
}

inline fn apply(edit sums: Ratios, begun: Int, step: Step) {
  require 0 <= begun <= capacity

  for row in 0..(begun + row_size - 1) / row_size {
    for k in 0..row_size {
      lane = row * row_size + k
      (sums.numerators[lane], sums.denominators[lane]) = stepped(sums, lane, step)
    }
  }
}

// A cofactor that has the lane's prime in it belongs to the share of a higher power.
inline fn apply_unless_multiple(edit sums: Ratios, begun: Int, step: Step) {
  require 0 <= begun <= capacity

  for row in 0..(begun + row_size - 1) / row_size {
    for k in 0..row_size {
      lane = row * row_size + k
      (numerator, denominator) = stepped(sums, lane, step)
      sums.numerators[lane] = if denominator == 0.0 { sums.numerators[lane] } else { numerator }
      sums.denominators[lane] = if denominator == 0.0 {
        sums.denominators[lane]
      } else {
        denominator
      }
    }
  }
}

inline fn stepped(sums: Ratios, lane: Int, step: Step) -> (F64, F64) {
  (numerator, denominator) = (sums.numerators[lane], sums.denominators[lane])
  (
    reduce(
      numerator.mul_add(step.keep, denominator * step.add),
      sums.moduli[lane],
      sums.inverses[lane],
    ),
    reduce(denominator * step.scale, sums.moduli[lane], sums.inverses[lane]),
  )
}
