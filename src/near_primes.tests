import random
import ./pace { last_pace }
import ./plain_shares
import ./reference

fn pieces(longest: Int, piece: Int) -> List<Rounds> {
  List.filled_by(longest.ceil_div(piece), at => Rounds { first: at * piece, end: (at + 1) * piece })
}

fn small_sum(terms: Int, primes: [Prime], piece: Int) -> Totals {
  var totals = Totals(4)
  for rounds in pieces(Int(primes.max() else 0), piece) {
    add_small_shares(edit totals, terms, primes, rounds)
  }

  totals
}

test "small primes' shares are the plain ones, in any number of pieces" (seed: u64) {
  var rng = random.new(seed)
  (terms, low, class) = (1 + rng.below(3000), 2 + rng.below(100), Class.all[rng.below(2)])
  primes = sieve.odd_primes(2 * low).filter(prime => prime >= low and prime % 4 == class.remainder)
  expected = primes.map(prime => (plain_shares.share(terms, prime, prime), Int(prime)))
  expect reference.is_sum_of(
    small_sum(terms, primes, 3 + rng.below(200)).sum(),
    expected,
    tolerance: 4000,
  )
}

test "at the last pace, a small prime's share grows by just the terms that are added" {
  prime = each(3, 5, 17, 1019)
  added = 10_007
  before = plain_shares.numerator_of(small_sum(last_pace - added, [Prime(prime)], 256).sum(), prime)
  after = before * reference.power_modulo(16, added, prime)
    + plain_shares.share(last_pace, prime, prime, first: last_pace - added)
  expect reference.is_sum_of(
    small_sum(last_pace, [Prime(prime)], 256).sum(),
    [(after % prime, prime)],
    tolerance: 8,
  )
}

test "larger primes' shares are the plain ones, at every scale" (seed: u64) {
  var rng = random.new(seed)
  terms = 20_000 + rng.below((last_pace - 20_000) >> rng.below(30))
  longest = 1 + rng.below(1 << rng.below(6))
  first = reference.prime_from([terms / longest, terms, 4 * terms][rng.below(3)] + rng.below(1000))
  stride = 4 * (1 + rng.below(first / 400))
  indexes =
    List.filled_by(100, at => i32(at)).filter(at => reference.is_prime(first + stride * Int(at)))
  var totals = Totals(4)
  for rounds in pieces(terms / first + 1, 1 + rng.below(40)) {
    add_shares(edit totals, terms, first, stride, indexes, rounds)
  }

  primes = indexes.map(at => first + stride * Int(at))
  expected = primes.map(prime => (plain_shares.share(terms, prime, prime), prime))
  expect reference.is_sum_of(totals.sum(), expected, tolerance: 10_000)
}

// The end-to-end tests seldom have both residues at their largest, with the signs that add up.
test "the largest steps that fit are exact, for the largest residues" (seed: u64) {
  var rng = random.new(seed), sums = Ratios { count: 1 }
  prime = ((8 * last_pace) >> [0, rng.below(44)][rng.below(2)]) - 1
  (sums.moduli[0], sums.inverses[0]) = (F64(prime), 1.0 / F64(prime))
  var size = 1 << 60
  while not Step { keep: F64(size - size / 3), add: -F64(size / 3) }.fits(room_for(prime)) {
    size -= 1 + size / 16
  }

  (keep, add) = (size - size / 3, -(size / 3))
  var scale = keep
  while Step { scale: F64(2 * scale) }.fits(room_for(prime)) { scale *= 2 }

  step = Step { keep: F64(keep), add: F64(add), scale: F64(scale) }
  most = prime * 57 / 100
  (numerator, denominator) = (most - rng.below(3), rng.below(3) - most)
  (top, bottom) = step.take_from(F64(numerator), F64(denominator), sums, 0)
  expect top.to_int(-most, most) is some(found)
    and (i128(numerator) * keep + i128(denominator) * add - found) % prime == 0
  expect bottom.to_int(-most, most) is some(scaled)
    and (i128(denominator) * scale - scaled) % prime == 0
}
