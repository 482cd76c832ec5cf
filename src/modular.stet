// Modular arithmetic on single numbers, for setting up the vector loops.

pub fn multiply(a: Int, b: Int, modulus: Int) -> Int {
  require a >= 0, b >= 0, modulus > 0

  Int(i128(a) * b % modulus)
}

pub fn power(base: Int, exponent: Int, modulus: Int) -> Int {
  require base >= 0, exponent >= 0, modulus > 0

  var product = 1 % modulus
  for bit in reverse 0..exponent.bit_width() {
    product = multiply(product, product, modulus)
    if (exponent >> bit) & 1 == 1 { product = multiply(product, base, modulus) }
  }

  product
}

// Returns the number from 0 to before `modulus` whose product with `number` is -1, by Euclid's
// algorithm. Adding that many `number`s to 1 reaches a multiple of the modulus.
pub fn negative_inverse(number: Int, modulus: Int) -> Int {
  require number >= 0, modulus > 0

  var larger = modulus, smaller = number, larger_times = 0, smaller_times = -1
  while smaller > 0 {
    quotient = larger / smaller
    (larger, smaller) = (smaller, larger % smaller)
    (larger_times, smaller_times) = (smaller_times, larger_times - quotient * smaller_times)
  }

  if larger != 1 { panic("{number} and {modulus} have a common factor") }
  larger_times.floor_mod(modulus)
}
