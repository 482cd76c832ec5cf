// Modular arithmetic on single numbers, for setting up the vector loops.

pub fn multiply(a: Int, b: Int, modulus: Int) -> Int {
  require a >= 0, b >= 0, modulus > 0
  claim result == a * b % modulus

  Int(i128(a) * b % modulus)
}

pub fn power(base: Int, exponent: Int, modulus: Int) -> Int {
  require base >= 0, exponent >= 0, modulus > 0
  claim result == base.power(exponent) % modulus

  var product = 1 % modulus
  for bit in reverse 0..exponent.bit_width() {
    invariant product == base.power(exponent >> bit) % modulus

    proof next_bit(exponent, bit)
    proof next_power(base, exponent >> (bit + 1), modulus)
    product = multiply(product, product, modulus)
    if (exponent >> bit) & 1 == 1 { product = multiply(product, base, modulus) }
  }

  product
}

// Returns the number from 0 to before `modulus` whose product with `number` is -1, by Euclid's
// algorithm. Adding that many `number`s to 1 reaches a multiple of the modulus.
pub fn negative_inverse(number: Int, modulus: Int) -> Int {
  require number >= 0, modulus > 0
  claim 0 <= result < modulus and (result * number + 1) % modulus == 0

  var larger = modulus, smaller = number, larger_times = 0, smaller_times = -1
  spec var larger_wraps = 1
  spec var smaller_wraps = 0
  while smaller > 0 {
    invariant larger_times * number + larger == larger_wraps * modulus
    invariant smaller_times * number + smaller == smaller_wraps * modulus

    quotient = larger / smaller
    spec wraps = larger_wraps - quotient * smaller_wraps
    spec larger_wraps = smaller_wraps
    spec smaller_wraps = wraps
    (larger, smaller) = (smaller, larger % smaller)
    (larger_times, smaller_times) = (smaller_times, larger_times - quotient * smaller_times)
  }

  if larger != 1 { panic("{number} and {modulus} have a common factor") }
  larger_times.floor_mod(modulus)
}

// Lemmas for loops that take in a number's bits from the top, and keep only remainders

pub proof fn next_bit(number: Int, bit: Int) {
  require 0 <= number < 1 << 63, 0 <= bit < 63
  claim number >> bit == 2 * (number >> (bit + 1)) + ((number >> bit) & 1)
}

pub proof fn multiples_wrap_away(number: Int, times: Int, modulus: Int) {
  require modulus > 0
  claim (number + times * modulus).floor_mod(modulus) == number.floor_mod(modulus)
}

pub proof fn remainders_add(a: Int, b: Int, modulus: Int) {
  require modulus > 0
  claim (a.floor_mod(modulus) + b.floor_mod(modulus)).floor_mod(modulus)
    == (a + b).floor_mod(modulus)
}

pub proof fn remainders_multiply(a: Int, b: Int, modulus: Int) {
  require a >= 0, b >= 0, modulus > 0
  claim a % modulus * b % modulus == a * b % modulus
  claim a % modulus * (b % modulus) % modulus == a * b % modulus
}

pub proof fn next_power(base: Int, half: Int, modulus: Int) {
  require base >= 0, half >= 0, modulus > 0

  spec root = base.power(half) % modulus
  claim root * root % modulus == base.power(2 * half) % modulus
  claim root * root % modulus * base % modulus == base.power(2 * half + 1) % modulus
  claim root * root * base % modulus == base.power(2 * half + 1) % modulus
}
