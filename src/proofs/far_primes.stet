// Why the two quick squarings are exact, up to their limits, in the model of proofs/lanes.stet.
// A scale is a power of two, which changes no rounding, so the model has it multiplied in.
part of far_primes

spec fn is_narrow_residue(residue: Int, prime: Int) -> Bool { 1000 * residue.abs() <= 502 * prime }

// The steps of `square_narrow`.
pub proof fn narrow_squaring_is_exact(
  residue: Int,
  square: Int,
  prime: Int,
  inverse: lanes.Inverse,
  quotient: Int,
) {
  require 0 < prime <= max_narrow_prime, is_narrow_residue(residue, prime)
  require square == residue * residue or square == 2 * residue * residue
  require inverse.is_of(prime), inverse.guesses(square, quotient)
  claim lanes.is_exact(residue * residue) and quotient.abs() < 1 << 51
  claim is_narrow_residue(square - quotient * prime, prime)

  lanes.sizes_multiply(1000 * residue, 502 * prime, 1000 * residue, 502 * max_narrow_prime)
  lanes.guess_is_close(square, prime, inverse, quotient)
}

// Within a quarter of the bias times the prime.
spec fn is_biased_residue(residue: Int, center: Int) -> Bool {
  4 * (residue - center).abs() <= center
}

// What `Power.biased` requires is enough for each prime in its range.
pub proof fn bias_suits_each_prime(smallest: Int, prime: Int, largest: Int) {
  require 0 < smallest <= prime <= largest <= max_prime
  require largest <= 20 * smallest, largest * largest <= 2 * max_prime * smallest

  spec bias = max_center / largest
  claim bias > 0 and 1 << 40 <= bias * prime <= max_center and bias * (bias * prime) >= 63 << 47

  lanes.sizes_multiply(
    127 * max_center / 128,
    bias * largest,
    127 * max_center / 128,
    bias * largest,
  )
}

// The steps of `square_biased`, whose quotient is the float `guess / inverse.scale`.
pub proof fn biased_squaring_is_exact(
  residue: Int,
  square: Int,
  high: Int,
  prime: Int,
  bias: Int,
  inverse: lanes.Inverse,
  guess: Int,
  quotient: Int,
) {
  spec center = bias * prime

  require prime > 0, bias > 0, 1 << 40 <= center <= max_center, bias * center >= 63 << 47
  require is_biased_residue(residue, center)
  require square == residue * residue or square == 2 * residue * residue
  require lanes.rounds_to(square, high), inverse.is_of(prime)
  require lanes.rounds_to(high * inverse.value - bias * inverse.scale, guess)

  // That float is so large that it's a whole number.
  claim guess >= inverse.scale * (1 << 52)
  claim if guess == quotient * inverse.scale {
    lanes.is_exact(square - high)
      and lanes.is_exact(high - quotient * prime)
      and is_biased_residue(square - quotient * prime, center)
  }

  scale = inverse.scale
  lanes.sizes_multiply(4 * residue, 5 * center, 4 * residue, 5 * max_center)
  lanes.sizes_multiply(3 * center, 4 * residue, 3 * center, 4 * residue)
  biased_guess_is_close(high, prime, bias, inverse, guess)
  lanes.sizes_multiply((6 << 52) * prime, 6 * high - 7 * center, scale, scale)
  lanes.scale_cancels(scale * (1 << 52), guess, prime)
  if guess == quotient * scale {
    lanes.scale_cancels(6 * (quotient * prime - high + center), center, scale)
  }
}

// The roundings of the inverse and of the quotient move the residue by a sixth of its size at most.
proof fn biased_guess_is_close(
  high: Int,
  prime: Int,
  bias: Int,
  inverse: lanes.Inverse,
  guess: Int,
) {
  spec center = bias * prime

  require prime > 0, bias > 0, 0 <= high <= 4 * max_center * center, inverse.is_of(prime)
  require lanes.rounds_to(high * inverse.value - bias * inverse.scale, guess)

  claim 6 * (guess * prime - (high - center) * inverse.scale).abs() <= center * inverse.scale

  (scale, exact) = (inverse.scale, high * inverse.value - bias * inverse.scale)
  lanes.sizes_multiply((guess - exact) * (1 << 53), exact.abs(), prime, prime)
}
