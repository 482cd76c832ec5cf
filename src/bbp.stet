// The Bailey-Borwein-Plouffe formula:
//
//     pi = the sum over k of 16^-k * (4/(8k+1) - 2/(8k+4) - 1/(8k+5) - 1/(8k+6))
//
// The digits from pace p onward are the fractional part of 16^(p-1) * pi. So each *term* k gives
// four fractions of the form 2^e / m, whose whole parts a modular power removes.
import ./fraction { Column, Fraction, Tolerance, digit_count, fraction_bits, word_bits, word_count }
import ./pace { Pace }

// One of a term's four fractions is sign * 2^shift / (stride * k + offset), in lowest terms.
pub table Part | sign: Int | shift: Int | stride: Int | offset: Int {
  first        | 1         | 2          | 8           | 1
  second       | -1        | -1         | 2           | 1
  third        | -1        | 0          | 8           | 5
  fourth       | -1        | -1         | 4           | 3
}

// How many terms are added for a pace. The next is less than 4/(8k+1) of a unit, and each is at
// most a sixteenth of the one before, so all the rest come to less than one unit.
pub fn term_count(pace: Pace) -> Int { pace - 1 + digit_count }

// Each of a term's four fractions is rounded down, by less than a unit. One more unit covers the
// terms that are left out. Adding fractions is exact, so there's no other error.
pub fn tolerance(pace: Pace) -> Tolerance { 4 * term_count(pace) + 1 }

// Adds up the terms from `first` to before `end`, one at a time.
pub fn sum_terms(pace: Pace, first: Int, end: Int) -> Fraction {
  require 0 <= first <= end <= term_count(pace)

  var sum = Fraction {}
  for k in first..end {
    var columns: [Column; word_count] = [0; word_count]
    for part in Part.all {
      rounded = power_over(4 * (pace - 1 - k) + part.shift, part.stride * k + part.offset)
      for at, word in rounded.words { columns[at] += part.sign * Int(word) }
    }

    sum = sum.plus(fraction.from_columns(columns))
  }

  sum
}

// The fractional part of 2^exponent / denominator, rounded down to a unit, by long division.
fn power_over(exponent: Int, denominator: Int) -> Fraction {
  require exponent >= -fraction_bits, denominator > 0

  var remainder = i128(if exponent >= 0 { power_of_two(exponent, denominator) } else { 0 })
  var quotient = Fraction {}
  for at in 0..word_count {
    // With a negative exponent, the dividend's one bit is after the point, in one of these words.
    bit = exponent + word_bits * (at + 1)
    dividend = (remainder << word_bits) + (if 0 <= bit < word_bits { 1 << bit } else { 0 })
    quotient.words[at] = u32(dividend / denominator)
    remainder = dividend % denominator
  }

  quotient
}

// 2^exponent modulo `modulus`, by repeated squaring.
fn power_of_two(exponent: Int, modulus: Int) -> Int {
  require exponent >= 0, modulus > 0

  var power = i128(1 % modulus)
  for bit in reverse 0..exponent.bit_width() {
    power = power * power * (1 + ((exponent >> bit) & 1)) % modulus
  }

  Int(power)
}
