type Odd = Int where 1 <= it <= 40

test "a period's weights are the sum of a geometric series, and its next term" (
  periods: u8,
  odd: Odd,
) {
  modulus = 2 * odd + 1
  totient = List.filled_by(modulus, n => n).count(n => n.gcd(modulus) == 1)
  var sum = 0, next = 1
  for _ in 0..periods {
    sum = (sum + next) % modulus
    next = next * modular.power(odd + 1, 4 * modulus * modulus, modulus) % modulus
  }

  expect period_weights(periods, modulus, totient) == (sum, next)
}
