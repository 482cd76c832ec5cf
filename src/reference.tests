// Facts about pi and about primes that don't come from the code under test.
import big { Nat }
import ./fraction { Fraction }

// The 3, and then the digits that begin Blowfish's table of subkeys.
pub const opening =
  "3243F6A8885A308D313198A2E03707344A4093822299F31D0082EFA98EC4E6C89452821E638D01377"

// Pi's first `count` hexadecimal digits, by Machin's formula: 16 atan(1/5) - 4 atan(1/239).
pub fn machin_digits(count: Size) -> Text {
  scale = Nat.from_u64(1).shl(4 * count + 64)
  pi = arctangent_of_inverse(5, scale).shl(4).checked_sub(arctangent_of_inverse(239, scale).shl(2))
  (pi else panic("pi is positive")).to_radix(16).upper_ascii().first_bytes(count)
}

fn arctangent_of_inverse(x: u64, scale: Nat) -> Nat {
  var added = Nat.zero(), subtracted = Nat.zero(), power = divide(scale, x), n: u64 = 1
  while not power.is_zero() {
    term = divide(power, n)
    if n % 4 == 1 { added = added.add(term) } else { subtracted = subtracted.add(term) }
    power = divide(power, x * x)
    n += 2
  }

  added.checked_sub(subtracted) else panic("the terms shrink")
}

pub fn divide(dividend: Nat, divisor: u64) -> Nat {
  dividend.div_rem(Nat.from_u64(divisor))?.quotient else panic("the divisor isn't zero")
}

expect machin_digits(opening.size) == opening

pub fn power_modulo(base: Int, exponent: Int, modulus: Int) -> Int {
  var power = i128(1 % modulus)
  for bit in reverse 0..exponent.bit_width() {
    power = power * power % modulus
    if (exponent >> bit) & 1 == 1 { power = power * base % modulus }
  }

  Int(power)
}

// Miller and Rabin's test, whose first seven bases make no mistake below 3.4 * 10^14.
pub fn is_prime(number: Int) -> Bool {
  bases = [2, 3, 5, 7, 11, 13, 17]
  if number < 2 or bases.any(base => number % base == 0) { return bases.has(number) }
  twos = (number - 1).trailing_zeros()
  bases.all(
    base => power_modulo(base, (number - 1) >> twos, number) == 1 or not every step in 1..=twos {
      power_modulo(base, (number - 1) >> step, number) != number - 1
    }
  )
}

expect is_prime(2) and is_prime((1 << 31) - 1) and not is_prime(1) and not is_prime(3_215_031_751)

pub fn prime_from(start: Int) -> Int {
  var number = start
  while not is_prime(number) { number += 1 }
  number
}

// Whether `sum` is within `tolerance` units of the fractional part of these numerators over these
// denominators. It works with 64 more bits, so that its own rounding doesn't count.
pub fn is_sum_of(sum: Fraction, fractions: [(Int, Int)], tolerance: Int) -> Bool {
  bits = 32 * sum.words.size + 64
  var exact = Nat.zero()
  for (numerator, denominator) in fractions {
    exact = exact.add(divide(Nat.from_u64(u64(numerator)).shl(bits), u64(denominator)))
  }

  wraps_near(exact, as_number(sum).shl(64), Nat.from_u64(u64(tolerance)).shl(64), bits)
}

// Whether `sum` is, to the last bit, the sum of these fractions with each rounded to the nearest
// unit.
pub fn is_rounded_sum_of(sum: Fraction, fractions: [(Int, Int)]) -> Bool {
  bits = 32 * sum.words.size
  var total = Nat.zero()
  for (numerator, denominator) in fractions {
    halves = divide(Nat.from_u64(u64(numerator)).shl(bits + 1), u64(denominator))
    total = total.add(divide(halves.add(Nat.from_u64(1)), 2))
  }

  total.low_bits(bits) == as_number(sum)
}

// Whether two fractions are within `tolerance` units of each other.
pub fn is_near(a: Fraction, b: Fraction, tolerance: Int) -> Bool {
  wraps_near(as_number(a), as_number(b), Nat.from_u64(u64(tolerance)), 32 * a.words.size)
}

fn as_number(fraction: Fraction) -> Nat {
  Nat.from_bytes(fraction.words.flat_map(word => copy word.be_bytes()[..]))
}

// Whether `a` and `b` are within `margin` of each other, modulo 2^bits.
fn wraps_near(a: Nat, b: Nat, margin: Nat, bits: Size) -> Bool {
  raised =
    a.add(margin).add(Nat.from_u64(1).shl(bits)).checked_sub(b) else panic("b is below 2^bits")
  raised.low_bits(bits).compare(margin.shl(1)) <= 0
}
