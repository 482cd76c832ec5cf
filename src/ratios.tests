import random
import ./known
import ./modular

test "ratios add up to what whole numbers give, at any size and width" (seed: u64) {
  var rng = random.new(seed), ratios = Ratios { count: rng.below(80) }
  width = [2, 8, 16, 17, 40][rng.below(5)]
  twos = rng.below(1 << rng.below(47))
  var expected = List<(Int, Int)>()
  for lane in 0..capacity { ratios.numerators[lane] = F64.nan() }
  for lane in 0..ratios.count {
    is_square = rng.below(4) == 0
    prime = known.prime_from(3 + rng.below(lanes.max_modulus.isqrt() - 999))
    modulus = if is_square {
      prime * prime
    } else {
      known.prime_from(3 + rng.below((lanes.max_modulus - 999) >> rng.below(40)))
    }

    numerator = rng.below(modulus) - modulus / 2
    var denominator = 0
    while denominator.abs().gcd(modulus) != 1 { denominator = rng.below(modulus) - modulus / 2 }
    (ratios.moduli[lane], ratios.inverses[lane]) = (F64(modulus), 1.0 / F64(modulus))
    ratios.totients[lane] = F64(modulus - if is_square { prime } else { 1 })
    (ratios.numerators[lane], ratios.denominators[lane]) = (F64(numerator), F64(denominator))

    inverse = modular.negative_inverse((-denominator).floor_mod(modulus), modulus)
    ratio = modular.multiply(numerator.floor_mod(modulus), inverse, modulus)
    expected.push((modular.multiply(ratio, known.power_modulo(2, twos, modulus), modulus), modulus))
  }

  var totals = Totals(width)
  ratios.add_to(edit totals, twos)
  expect known.is_sum_of(totals.sum(), expected, tolerance: ratios.count)
}

test "totals stay exact for as many additions as they allow" {
  var totals = Totals(2)
  for _ in 0..1 << 15 {
    var remainders = [[5.0; row_size]; row_count]
    totals.add(edit remainders, [[9.0; row_size]; row_count], [[1.0 / 9.0; row_size]; row_count])
  }

  expect known.is_sum_of(totals.sum(), [(5 * (rows_size << 15) % 9, 9)], tolerance: rows_size << 15)
}
