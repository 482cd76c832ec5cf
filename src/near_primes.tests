import random
import ./known
import ./pace { last_pace }
import ./plain_shares

fn pieces(longest: Int, piece: Int) -> List<Rounds> {
  List.filled_by(longest.ceil_div(piece), at => Rounds { first: at * piece, end: (at + 1) * piece })
}

fn small_sum(terms: Int, primes: [Prime], piece: Int) -> Totals {
  var totals = Totals(4)
  for rounds in pieces(Int(primes.max() else 0), piece) {
    add_small_shares(edit totals, terms, primes, rounds)
  }

  totals
}

test "small primes' shares are the plain ones, in any number of pieces" (seed: u64) {
  var rng = random.new(seed)
  (terms, low, class) = (1 + rng.below(3000), 2 + rng.below(100), Class.all[rng.below(2)])
  primes = sieve.odd_primes(2 * low).filter(prime => prime >= low and prime % 4 == class.remainder)
  expected = primes.map(prime => (plain_shares.share(terms, prime, prime), Int(prime)))
  expect known.is_sum_of(
    small_sum(terms, primes, 3 + rng.below(200)).sum(),
    expected,
    tolerance: 4000,
  )
}

test "at the last pace, a small prime's share grows by just the terms that are added" {
  prime = each(3, 5, 17, 1019)
  added = 10_007
  before = plain_shares.numerator_of(small_sum(last_pace - added, [Prime(prime)], 256).sum(), prime)
  after = before * known.power_modulo(16, added, prime)
    + plain_shares.share(last_pace, prime, prime, first: last_pace - added)
  expect known.is_sum_of(
    small_sum(last_pace, [Prime(prime)], 256).sum(),
    [(after % prime, prime)],
    tolerance: 8,
  )
}

test "larger primes' shares are the plain ones, at every scale" (seed: u64) {
  var rng = random.new(seed)
  terms = 20_000 + rng.below((last_pace - 20_000) >> rng.below(30))
  longest = 1 + rng.below(1 << rng.below(6))
  first = known.prime_from([terms / longest, terms, 4 * terms][rng.below(3)] + rng.below(1000))
  stride = 4 * (1 + rng.below(first / 400))
  indexes =
    List.filled_by(100, at => i32(at)).filter(at => known.is_prime(first + stride * Int(at)))
  var totals = Totals(4)
  for rounds in pieces(terms / first + 1, 1 + rng.below(40)) {
    add_shares(edit totals, terms, first, stride, indexes, rounds)
  }

  primes = indexes.map(at => first + stride * Int(at))
  expected = primes.map(prime => (plain_shares.share(terms, prime, prime), prime))
  expect known.is_sum_of(totals.sum(), expected, tolerance: 10_000)
}
