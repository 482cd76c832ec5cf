type Modulus = Int where 1 <= it < 1 << 47

test "a negative inverse makes -1" (number: Size, modulus: Modulus) {
  if number.gcd(modulus) != 1 { return }
  inverse = negative_inverse(number, modulus)
  expect 0 <= inverse < modulus and multiply(number, inverse, modulus) == modulus - 1
}
