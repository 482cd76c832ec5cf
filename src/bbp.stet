// The Bailey-Borwein-Plouffe formula:
//
//     pi = the sum over k of 16^-k * (4/(8k+1) - 2/(8k+4) - 1/(8k+5) - 1/(8k+6))
//
// The digits from pace p onward are the fractional part of 16^(p-1) * pi. So each *term* k gives
// four fractions of the form 2^e / m, whose whole parts a modular power removes.
import ./fraction { Column, Estimate, Fraction, Width, word_bits, word_digits }
import ./modular
import ./pace { Pace }

// One of a term's four fractions is sign * 2^shift / (stride * k + offset), in lowest terms.
pub table Part | sign: Int | shift: Int | stride: Int | offset: Int {
  first        | 1         | 2          | 8           | 1
  second       | -1        | -1         | 2           | 1
  third        | -1        | 0          | 8           | 5
  fourth       | -1        | -1         | 4           | 3
}

// How many terms are added for a pace. The next is less than 4/(8k+1) of a unit, and each is at
// most a sixteenth of the one before, so all the rest come to less than one unit.
pub fn term_count(pace: Pace, width: Width) -> Int { pace - 1 + width * word_digits }

// Each of a term's four fractions is rounded down, by less than a unit. After the last term, one
// more unit covers those that are left out. Adding fractions is exact, so there's no other error.
pub fn estimate(pace: Pace, width: Width, first: Int, end: Int) -> Estimate {
  Estimate {
    value: sum_terms(pace, width, first, end),
    tolerance: 4 * (end - first) + Int(end == term_count(pace, width)),
  }
}

// Adds up the terms from `first` to before `end`, one at a time.
pub fn sum_terms(pace: Pace, width: Width, first: Int, end: Int) -> Fraction {
  require 0 <= first <= end <= term_count(pace, width)

  var sum = fraction.zero(width)
  for k in first..end {
    var columns = List<Column>.filled(width, 0)
    for part in Part.all {
      exponent = 4 * (pace - 1 - k) + part.shift
      add_power_over(edit columns, part.sign, exponent, part.stride * k + part.offset)
    }

    sum = sum.plus(fraction.from_columns(columns))
  }

  sum
}

// Adds or subtracts the fractional part of 2^exponent / denominator, rounded down to a unit, by
// long division.
fn add_power_over(edit columns: [Column], sign: Int, exponent: Int, denominator: Int) {
  require denominator > 0

  var remainder = i128(if exponent >= 0 { power_of_two(exponent, denominator) } else { 0 })
  for at in max(-exponent - 1, 0) / word_bits..columns.size {
    // With a negative exponent, the dividend's one bit is after the point, in one of these words.
    bit = exponent + word_bits * (at + 1)
    dividend = (remainder << word_bits) + (if 0 <= bit < word_bits { 1 << bit } else { 0 })
    word = u32(dividend / denominator)
    columns[at] += sign * Int(word)
    remainder = dividend - i128(word) * denominator
  }
}

// 2^exponent modulo `modulus`, by repeated squaring.
fn power_of_two(exponent: Int, modulus: Int) -> Int {
  require exponent >= 0, modulus > 0
  claim result == Int(2).power(exponent) % modulus

  var power = i128(1 % modulus)
  for bit in reverse 0..exponent.bit_width() {
    invariant power == Int(2).power(exponent >> bit) % modulus

    proof modular.next_bit(exponent, bit)
    proof modular.next_power(2, exponent >> (bit + 1), modulus)
    power = power * power * (1 + ((exponent >> bit) & 1)) % modulus
  }

  Int(power)
}
