import random
import ./reference

fn primes_in(segment: Segment) -> List<Int> {
  var primes = List<Int>()
  segment.each_batch(indexes => {
    if primes.size % batch_size != 0 or indexes.is_empty() { panic("a batch wasn't full") }
    for index in indexes { primes.push(segment.first + segment.stride * Int(index)) }
  })

  primes
}

test "the odd primes are those that nothing divides" {
  for limit in 0..200 {
    expect odd_primes(limit).map(prime => Int(prime))
      == List.filled_by(limit + 1, n => n).filter(n => n > 2 and reference.is_prime(n))
  }
}

test "there are as many primes below two million as the tables say" {
  primes = odd_primes(2_000_000)
  expect primes.size + 1 == 148_933 and primes.sum(prime => Int(prime)) + 2 == 142_913_828_922
}

test "any part of any segment has just its primes" (seed: u64) {
  var rng = random.new(seed)
  stride = [2, 4, 420, 13_860][rng.below(4)]
  count = 1 + rng.below(max_candidates >> rng.below(12))
  var first = 100_000 + rng.below(1 << (10 + rng.below(21)))
  while first.gcd(stride) != 1 { first += 1 }
  segment = Sieve(stride, odd_primes((first + count * stride).isqrt())).segment(first, count)
  primes = primes_in(segment)
  expect primes.is_sorted() and (primes.last() else 0) <= segment.last()
  for from in [0, rng.below(count), max(count - 100, 0)] {
    to = min(from + 100, count)
    candidates = List.filled_by(to - from, at => first + (from + at) * stride)
    expect primes.filter(prime => first + from * stride <= prime < first + to * stride)
      == candidates.filter(reference.is_prime)
  }
}

test "a segment beyond the last pace's largest denominator has just its primes" {
  first = 81_000_000_000_011
  segment = Sieve(420, odd_primes(9_000_100)).segment(first, 4000)
  expect primes_in(segment)
    == List.filled_by(4000, at => first + 420 * at).filter(reference.is_prime)
}

test "a whole segment hands over just what the plain sieve leaves, up to the last pace" {
  (stride, near) = each((4, 3_000_000), (420, 1 << 29), (4620, 1 << 40), (4620, 80_000_000_000_000))
  first = reference.prime_from(near)
  sieve = Sieve(stride, odd_primes((first + max_candidates * stride).isqrt()))
  for count in [max_candidates, max_candidates / 2 - 63] {
    marks = sieve.plain_marks(first, count)
    left = List.filled_by(count, index => index).filter(index => not marks[index])
    expect primes_in(sieve.segment(first, count)) == left.map(index => first + index * stride)
  }
}

// The last pace needs those below nine million.
test "there are as many primes below ten million as the tables say" {
  primes = odd_primes(10_000_000)
  expect primes.is_sorted() and primes.size + 1 == 664_579
  expect primes.sum(prime => Int(prime)) + 2 == 3_203_324_994_356
}
