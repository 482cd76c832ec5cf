// The Bailey-Borwein-Plouffe formula:
//
//     pi = the sum over k of 16^-k * (4/(8k+1) - 2/(8k+4) - 1/(8k+5) - 1/(8k+6))
//
// The digits from pace p onward are the fractional part of 16^(p-1) * pi. So each *term* k gives
// four fractions of the form 2^e / m, whose whole parts a modular power removes.
import ./fraction {
  Column, Estimate, Fraction, Width, total_of, whole, word_base, word_bits, word_digits,
}
import ./modular
import ./pace { Pace }

part proofs/bbp

// One of a term's four fractions is sign * 2^shift / (stride * k + offset), in lowest terms.
pub table Part | sign: Int | shift: Int | stride: Int | offset: Int {
  first        | 1         | 2          | 8           | 1
  second       | -1        | -1         | 2           | 1
  third        | -1        | 0          | 8           | 5
  fourth       | -1        | -1         | 4           | 3
}

// How many terms are added for a pace. The next is less than 4/(8k+1) of a unit, and each is at
// most a sixteenth of the one before, so all the rest come to less than one unit.
pub fn term_count(pace: Pace, width: Width) -> Int { pace - 1 + width * word_digits }

// Each of a term's four fractions is rounded down, by less than a unit. After the last term, one
// more unit covers those that are left out. Adding fractions is exact, so there's no other error.
pub fn estimate(pace: Pace, width: Width, first: Int, end: Int) -> Estimate {
  spec place = pace - 1 + 8 * width
  claim result.value.width() == width
  claim result.value.units() == series(4 * place, first, end).floor_mod(whole(width))

  // With any number of extra bits, and any number of terms after the last, the series stays within
  // the tolerance. So does its limit, which is pi.
  claim every extra_bits: Size {
    every extra_terms: Size {
      if extra_terms == 0 or end == term_count(pace, width) {
        drift(4 * place, first, end, extra_bits, extra_terms).abs()
          <= result.tolerance * two_to(extra_bits)
      }
    }
  } by {
    roundings_add_up(4 * place, first, end, extra_bits)
    if end == place { later_terms_are_small(first, end, extra_bits, extra_terms) }
  }

  Estimate {
    value: sum_terms(pace, width, first, end),
    tolerance: 4 * (end - first) + Int(end == term_count(pace, width)),
  }
}

// Adds up the terms from `first` to before `end`, one at a time.
pub fn sum_terms(pace: Pace, width: Width, first: Int, end: Int) -> Fraction {
  require 0 <= first <= end <= term_count(pace, width)
  spec bits = 4 * (pace - 1 + 8 * width)
  claim result.width() == width
  claim result.units() == series(bits, first, end).floor_mod(whole(width))

  var sum = fraction.zero(width)
  for k in first..end {
    proof modular.remainders_add(series(bits, first, k), term(bits, k), whole(width))
    sum = sum.plus(one_term(pace, width, k))
  }

  sum
}

fn one_term(pace: Pace, width: Width, k: Int) -> Fraction {
  require 0 <= k < term_count(pace, width)
  spec bits = 4 * (pace - 1 + 8 * width)
  claim result.width() == width and result.units() == term(bits, k).floor_mod(whole(width))

  var columns = List<Column>.filled(width, 0)
  spec var wholes = 0
  for at, part in Part.all {
    invariant total_of(columns, width) + wholes * whole(width) == first_parts(bits, k, at)

    exponent = 4 * (pace - 1 - k) + part.shift
    add_power_over(edit columns, part.sign, exponent, part.stride * k + part.offset)
    spec wholes += part.sign * power_over(exponent, part.stride * k + part.offset)
  }

  proof parts_make_a_term(bits, k)
  proof modular.multiples_wrap_away(total_of(columns, width), wholes, whole(width))
  fraction.from_columns(columns)
}

// Adds or subtracts the fractional part of 2^exponent / denominator, rounded down to a unit, by
// long division.
fn add_power_over(edit columns: [Column], sign: Int, exponent: Int, denominator: Int) {
  require denominator > 0
  spec units = power_over(exponent + 32 * columns.size, denominator)
    - power_over(exponent, denominator) * whole(columns.size)
  claim total_of(columns, columns.size) == total_of(old columns, columns.size) + sign * units by {
    words_make_the_quotient(old columns, columns, sign, exponent, denominator, columns.size)
  }

  var remainder = i128(if exponent >= 0 { power_of_two(exponent, denominator) } else { 0 })
  for at in min(max(-exponent - 1, 0) / word_bits, columns.size)..columns.size {
    invariant remainder == two_to(exponent + 32 * at) % denominator

    // Each column that's done has gained its word of the quotient.
    invariant every done in 0..at {
      columns[done] == (old columns)[done] + sign * quotient_word(exponent + 32 * done, denominator)
    }

    proof division_step(exponent + 32 * at, denominator)

    // With a negative exponent, the dividend's one bit is after the point, in one of these words.
    bit = exponent + word_bits * (at + 1)
    dividend = (remainder << word_bits) + (if 0 <= bit < word_bits { 1 << bit } else { 0 })
    word = u32(dividend / denominator)
    columns[at] += sign * Int(word)
    remainder = dividend - i128(word) * denominator
  }
}

// 2^exponent modulo `modulus`, by repeated squaring.
fn power_of_two(exponent: Int, modulus: Int) -> Int {
  require exponent >= 0, modulus > 0
  claim result == Int(2).power(exponent) % modulus

  var power = i128(1 % modulus)
  for bit in reverse 0..exponent.bit_width() {
    invariant power == Int(2).power(exponent >> bit) % modulus

    proof modular.next_bit(exponent, bit)
    proof modular.next_power(2, exponent >> (bit + 1), modulus)
    power = power * power * (1 + ((exponent >> bit) & 1)) % modulus
  }

  Int(power)
}

// What the claims mean

// A power of two, rounded down to a whole number.
spec fn two_to(exponent: Int) -> Int {
  claim result >= 0

  if exponent < 0 { 0 } else { Int(2).power(exponent) }
}

// 2^exponent / denominator, rounded down.
spec fn power_over(exponent: Int, denominator: Int) -> Int {
  if denominator > 0 { two_to(exponent) / denominator } else { 0 }
}

// 2^bits times term k, as the formula has it and not as `Part` does.
spec fn term(bits: Int, k: Int) -> Int {
  power_over(bits - 4 * k + 2, 8 * k + 1)
    - power_over(bits - 4 * k + 1, 8 * k + 4)
    - power_over(bits - 4 * k, 8 * k + 5)
    - power_over(bits - 4 * k, 8 * k + 6)
}

spec fn series(bits: Int, first: Int, end: Int) -> Int {
  decreases end - first

  if end <= first { 0 } else { series(bits, first, end - 1) + term(bits, end - 1) }
}

// How far a sum moves when it's given more bits and more terms, in the smaller units.
spec fn drift(bits: Int, first: Int, end: Int, extra_bits: Int, extra_terms: Int) -> Int {
  series(bits + extra_bits, first, end + extra_terms)
    - series(bits, first, end) * two_to(extra_bits)
}
