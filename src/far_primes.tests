import random
import ./modular
import ./plain_shares
import ./reference
import ./shares { Class }
import ./sieve { Sieve }

// Compares the shares of the primes among up to 100 candidates, from as close to `near` as is
// allowed.
fn agrees(terms: Int, stride: Int, class: Class, near: Int) -> Bool {
  [stride / 4, weights.widest_denominator(class)].all(
    denominator => agrees_by(denominator, terms, stride, class, near)
  )
}

fn agrees_by(denominator: Int, terms: Int, stride: Int, class: Class, near: Int) -> Bool {
  var first = max(near, (8 * terms).ceil_div(weights.cofactor_limit(class, denominator)))
  while first.gcd(stride) != 1 or first % 4 != class.remainder { first += 1 }
  count = min(100, (min(8 * terms, 20 * first) - first).ceil_div(stride))
  if count <= 0 { return true }
  candidates = List.filled_by(count, at => first + stride * at)
  var totals = Totals(4)
  segment = Sieve(stride, sieve.odd_primes((first + 100 * stride).isqrt())).segment(first, count)
  add_shares(edit totals, terms, segment, denominator)
  expected = candidates.filter(reference.is_prime)
    .map(prime => (plain_shares.share(terms, prime, prime), prime))
  reference.is_sum_of(totals.sum(), expected, tolerance: expected.size)
}

test "the shares are the plain ones on both sides of every band's edge" {
  (terms, stride) = each((5000, 420), (10_000_019, 420), (1_000_000_000, 13_860))
  class = each(Class.all)
  for cofactor in 1..=50 {
    expect agrees(terms, stride, class, 8 * terms / cofactor - 50 * stride)
  }
}

test "the shares are the plain ones at both ends of the widest band, for the largest primes" {
  terms = max_prime / 8 - each(0, 1)
  expect agrees(terms, 4, :one, 2 * terms + 1) and agrees(terms, 4, :one, 8 * terms - 400)
}

test "the shares are the plain ones anywhere" (seed: u64) {
  var rng = random.new(seed)
  terms = 100_000 + rng.below(max_prime >> (4 + rng.below(20)))
  stride = [4, 60, 420, 4620, 13_860][rng.below(5)]
  expect agrees(terms, stride, Class.all[rng.below(2)], rng.below((8 * terms) >> rng.below(7)))
}

test "a residue keeps its size and its value through any squarings" (seed: u64) {
  var rng = random.new(seed)
  limit = 400 + rng.below((max_prime - 400) >> (3 * rng.below(11)))
  least = 1 + max(limit / 20, Int(i128(limit) * limit / (2 * max_prime)))
  prime = [least, limit - 1, least + rng.below(limit - least)][rng.below(3)] | 1
  bias = (1 << 47) / limit
  residue = bias * prime + (rng.below(3) - 1) * (bias * prime / 4 - rng.below(prime))
  for doubling in [1, 2] {
    squared = F64(doubling)
      * square_biased(F64(residue), F64(prime), 1.0 / F64(prime), -F64(bias) / F64(doubling))
    expect squared.to_int() is some(next)
      and (next - bias * prime).abs() <= bias * prime / 4
      and next % prime == modular.multiply(doubling * residue, residue, prime)
  }
}

test "the seed is right for the smallest prime that can share it with a larger one" {
  twos =
    each(0, 60, biased_seed_bits, 2 * biased_seed_bits + 1, (biased_seed_bits << 20) + 0xf_ffff)
  (smallest, largest) =
    each((23, 457), (5_000_000_029, 100_000_000_003), ((1 << 39) + 23, max_prime - 87))
  var primes = [F64(largest); batch_size], weighed = [0.0; batch_size], totals = Totals(4)
  (primes[0], weighed[0], weighed[1]) = (F64(smallest), 1.0, 1.0)
  add_groups(edit totals, primes, weighed, 1, Power.biased(twos, smallest, largest))
  expected = [smallest, largest].map(prime => (reference.power_modulo(2, twos, prime), prime))
  expect reference.is_sum_of(totals.sum(), expected, tolerance: 2)
}

test "the largest residue of the largest narrow prime is squared exactly" {
  prime = max_narrow_prime - 1 - 2 * each(0..20)
  residue = prime * 502 / 1000 - each(0, 1)
  squared = square_narrow(F64(residue), F64(prime), 1.0 / F64(prime), rounder)
  expect squared.to_int(-residue, residue) is some(next) and (residue * residue - next) % prime == 0
}

test "the shares are the plain ones on both sides of the largest narrow prime" {
  for near in max_narrow_prime - 60_000..max_narrow_prime by 20_000 {
    expect agrees(100_000_007, 420, :one, near) and agrees(100_000_007, 420, :three, near)
  }
}
