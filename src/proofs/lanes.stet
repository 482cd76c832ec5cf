// Why the lanes' arithmetic is exact, up to its limits.
//
// This is a model of the float operations, and not the operations themselves. It takes two things
// from IEEE 754: a rounding moves a number by at most one part in 2^53, and leaves a whole number
// up to 2^53 alone.
part of lanes

pub spec fn is_exact(whole: Int) -> Bool { whole.abs() <= 1 << 53 }

pub spec fn rounds_to(exact: Int, rounded: Int) -> Bool {
  (rounded - exact).abs() * (1 << 53) <= exact.abs()
}

// The fraction `value / scale`, which stands for a float.
pub spec data Inverse { value: Int, scale: Int }

pub spec fn Inverse.is_of(self, modulus: Int) -> Bool {
  @scale > 0 and rounds_to(@scale, @value * modulus)
}

// Whether adding the rounder to `dividend` times this inverse can leave that quotient.
pub spec fn Inverse.guesses(self, dividend: Int, quotient: Int) -> Bool {
  2 * (quotient * @scale - dividend * @value).abs() <= @scale
}

// A guess is off by a half, and by the inverse's rounding.
pub proof fn guess_is_close(dividend: Int, modulus: Int, inverse: Inverse, quotient: Int) {
  require modulus > 0, inverse.is_of(modulus), inverse.guesses(dividend, quotient)
  claim (dividend - quotient * modulus).abs() * (1 << 53) <= modulus * (1 << 52) + dividend.abs()

  (value, scale) = (inverse.value, inverse.scale)
  sizes_multiply(2 * (quotient * scale - dividend * value), scale, modulus, modulus)
  sizes_multiply((value * modulus - scale) * (1 << 53), scale, dividend, dividend.abs())
}

// The steps of `multiply`, and of `reduce` if `high` is the product itself.
pub proof fn multiplying_is_exact(
  product: Int,
  high: Int,
  modulus: Int,
  inverse: Inverse,
  quotient: Int,
) {
  require 0 < modulus <= max_modulus, product.abs() <= modulus * (1 << 48)
  require rounds_to(product, high), inverse.is_of(modulus), inverse.guesses(high, quotient)

  // The rounder can round the quotient, and no later step rounds at all.
  claim quotient.abs() < 1 << 51
  claim is_exact(product - high) and is_exact(high - quotient * modulus)
  claim 100 * (product - quotient * modulus).abs() <= 57 * modulus

  guess_is_close(high, modulus, inverse, quotient)
}

// So any number of products can follow each other, and each can be multiplied by 8 too.
pub proof fn remainders_can_be_multiplied(a: Int, b: Int, modulus: Int) {
  require 0 < modulus <= max_modulus, 100 * a.abs() <= 57 * modulus, 100 * b.abs() <= 57 * modulus
  claim (8 * a * b).abs() <= modulus * (1 << 48)
}

pub proof fn sizes_multiply(a: Int, most_a: Int, b: Int, most_b: Int) {
  require a.abs() <= most_a, b.abs() <= most_b
  claim (a * b).abs() <= most_a * most_b
}

pub proof fn scale_cancels(number: Int, most: Int, scale: Int) {
  require scale > 0, (number * scale).abs() <= most * scale
  claim number.abs() <= most
}
