import random
import ./modular
import ./reference

test "ratios add up to what whole numbers give, at any size and width" (seed: u64) {
  var rng = random.new(seed), ratios = Ratios { count: rng.below(80) }
  width = [2, 8, 16, 17, 40][rng.below(5)]
  twos = rng.below(1 << rng.below(47))
  var expected = List<(Int, Int)>()
  for lane in 0..capacity { ratios.numerators[lane] = F64.nan() }
  for lane in 0..ratios.count {
    is_square = rng.below(4) == 0
    prime = reference.prime_from(3 + rng.below(lanes.max_modulus.isqrt() - 999))
    modulus = if is_square {
      prime * prime
    } else {
      reference.prime_from(3 + rng.below((lanes.max_modulus - 999) >> rng.below(40)))
    }

    numerator = rng.below(modulus) - modulus / 2
    var denominator = 0
    while denominator.abs().gcd(modulus) != 1 { denominator = rng.below(modulus) - modulus / 2 }
    (ratios.moduli[lane], ratios.inverses[lane]) = (F64(modulus), 1.0 / F64(modulus))
    ratios.totients[lane] = F64(modulus - if is_square { prime } else { 1 })
    (ratios.numerators[lane], ratios.denominators[lane]) = (F64(numerator), F64(denominator))

    inverse = modular.negative_inverse((-denominator).floor_mod(modulus), modulus)
    ratio = modular.multiply(numerator.floor_mod(modulus), inverse, modulus)
    expected.push(
      (modular.multiply(ratio, reference.power_modulo(2, twos, modulus), modulus), modulus)
    )
  }

  var totals = Totals(width)
  ratios.add_to(edit totals, twos)
  expect reference.is_sum_of(totals.sum(), expected, tolerance: ratios.count)
}

test "totals stay exact for as many additions as they allow" {
  var totals = Totals(2)
  for _ in 0..1 << 15 {
    var remainders = [[5.0; row_size]; row_count]
    totals.add(edit remainders, [[9.0; row_size]; row_count], [[1.0 / 9.0; row_size]; row_count])
  }

  expect reference.is_sum_of(
    totals.sum(),
    [(5 * (rows_size << 15) % 9, 9)],
    tolerance: rows_size << 15,
  )
}

test "the error bound holds when every lane is rounded the same way, by almost half a unit" {
  (width, modulus) = (each(2, 16, 17), 1_000_003)
  half = (modulus + 1) / 2
  numerator =
    modular.multiply(half - each(0, 1), reference.power_modulo(half, 32 * width, modulus), modulus)
  nearest = F64(if numerator < half { numerator } else { numerator - modulus })
  var totals = Totals(width)
  for additions in 1..=5 {
    var remainders = [[nearest; row_size]; row_count]
    moduli = [[F64(modulus); row_size]; row_count]
    totals.add(edit remainders, moduli, lanes.inverses_of(moduli))
    (found, added) = (totals.estimate(), List.filled(additions * rows_size, (numerator, modulus)))
    expect reference.is_sum_of(found.value, added, found.tolerance)
    expect not reference.is_sum_of(found.value, added, found.tolerance * 49 / 100)
  }
}

// Whether every lane rounds this fraction by no more than a hair over half a unit.
fn rounds_closely(numerator: Int, modulus: Int, width: Width) -> Bool {
  nearest = F64(if 2 * numerator < modulus { numerator } else { numerator - modulus })
  moduli = [[F64(modulus); row_size]; row_count]
  var totals = Totals(width), remainders = [[nearest; row_size]; row_count]
  totals.add(edit remainders, moduli, lanes.inverses_of(moduli))
  reference.is_sum_of(
    totals.sum(),
    [(rows_size * numerator, modulus)],
    tolerance: rows_size / 2 + 1,
  )
}

// This share of pace 119,809,365 is so near a tie that its inverse's rounding tips it the far way.
expect rounds_closely(293_959_812, 488_878_757, 16)

test "the fractions that are nearest to a tie keep within the bound, at any size" (seed: u64) {
  var rng = random.new(seed)
  modulus = (2 + rng.below((lanes.max_modulus - 3) >> rng.below(44))) | 1
  (width, half) = (2 + rng.below(40), (modulus + 1) / 2)

  // A tie in an earlier word leaves the largest remainder for the next.
  for tied_words in [width, 1 + rng.below(width)] {
    unit = reference.power_modulo(half, 32 * tied_words, modulus)
    expect rounds_closely(modular.multiply(half - rng.below(2), unit, modulus), modulus, width)
  }
}
