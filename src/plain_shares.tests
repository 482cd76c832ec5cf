// A prime power's share, straight from its definition, for the tests to compare with.
import ./bbp { Part }
import ./fraction { Fraction }
import ./reference
import ./shares { Rounds }

// The numerator of the share of `modulus`, a power of `prime`, in the terms from `first` to before
// `terms`.
pub fn share(terms: Int, prime: Int, modulus: Int, first: Int = 0) -> Int {
  Part.all.sum(part => part_share(terms, prime, modulus, part, first, terms)) % modulus
}

// The same for one of the four parts, in the terms from `first` to before `end`.
pub fn part_share(terms: Int, prime: Int, modulus: Int, part: Part, first: Int, end: Int) -> Int {
  var sum = 0, multiple = modulus * (part.stride * first + part.offset).ceil_div(modulus)
  while multiple % part.stride != part.offset { multiple += modulus }
  for denominator in multiple..part.stride * min(end, terms) + part.offset by part.stride
      * modulus {
    cofactor = denominator / modulus
    if cofactor % prime == 0 { continue }
    power = reference.power_modulo(2, 4 * (terms - denominator / part.stride) + part.shift, modulus)
    inverse = reference.power_modulo(cofactor, modulus - modulus / prime - 1, modulus)
    sum = (sum + part.sign * Int(i128(power) * inverse % modulus)).floor_mod(modulus)
  }

  sum
}

// Some rounds of each period of `modulus` rounds. Returns their numerator in the first `periods`
// periods together, and in the one after those.
pub fn by_periods(
  terms: Int,
  prime: Int,
  modulus: Int,
  parts: [Part],
  rounds: Rounds,
  periods: Int,
) -> [Int; 2] {
  (first, end) = (rounds.first * modulus, min(rounds.end, modulus) * modulus)
  opening = parts.sum(part => part_share(terms, prime, modulus, part, first, end)) % modulus
  if periods == 0 { return [0, opening] }

  skipped = periods * modulus * modulus
  closing =
    parts.sum(part => part_share(terms, prime, modulus, part, skipped + first, skipped + end))
  ratio = reference.power_modulo((modulus + 1) / 2, 4 * modulus * modulus, modulus)
  [Int(geometric_sum(ratio, periods, modulus) * opening % modulus), closing % modulus]
}

fn geometric_sum(ratio: i128, count: Int, modulus: Int) -> i128 {
  if count == 0 { return 0 }
  pairs = (1 + ratio) * geometric_sum(ratio * ratio % modulus, count / 2, modulus) % modulus
  if count % 2 == 0 { pairs } else { (1 + ratio * pairs) % modulus }
}

// The numerator of the nearest fraction with this denominator, which has to be far below 2^32.
pub fn numerator_of(sum: Fraction, denominator: Int) -> Int {
  (Int(sum.words[0]) * denominator + (1 << 31)) >> 32
}

test "the shares add up to the head of the series" {
  for terms in [0, 1, 2, 13, 100] {
    var fractions = List<(Int, Int)>()
    for prime in 3..8 * terms {
      var modulus = prime
      while reference.is_prime(prime) and modulus < 8 * terms {
        fractions.push((share(terms, prime, modulus), modulus))
        modulus *= prime
      }
    }

    expect reference.is_sum_of(
      bbp.sum_terms(terms + 1, 8, 0, terms),
      fractions,
      tolerance: 4 * terms,
    )
  }
}
