// Adds up fractions whose numerators are only known modulo their denominators, in vector lanes.
import cpu/simd512
import ./fraction { Column, Estimate, Fraction, Width, word_bits }
import ./lanes { Row, Rows, exactly, multiply, no_rows, rounder, row_count, row_size, rows_size }
import ./modular

// The sum of many fractions, as each lane's total for each word.
//
// A total is kept on top of a rounder that's scaled to its word. So the multiply-add that adds a
// quotient to it also rounds that quotient to the word's last bit.
pub type Totals { words: List<Row>, additions: Size = 0 }
  // Each adds less than 2^35 to a total, which then stays close enough to the rounder.
  where additions <= 1 << 15 and 2 <= words.size <= fraction.max_width

// A float's exponent has room for this many words. The remainders are then scaled up again.
const span_words = 16

fn last_bit_of(word: Int) -> F64 { lanes.two_to(-word_bits * (word % span_words + 1)) }

pub fn Totals.new(width: Width) -> Totals {
  claim result.roundings() == 0

  Totals { words: List.filled_by(width, word => [rounder * last_bit_of(word); row_size]) }
}

// Adds each remainder over its modulus, to within a unit, by long division in which a word may be
// negative. It uses up the remainders.
pub inline fn Totals.add(edit self, edit remainders: Rows, moduli: Rows, inverses: Rows) {
  claim @roundings() == (old self).roundings() + remainders.size * remainders[0].size

  @additions += 1
  for first in 0..@words.size by span_words {
    for edit word in @words[first..min(first + span_words, @words.size)] {
      var totals = word
      for row in 0..row_count {
        for k in 0..row_size {
          total = remainders[row][k].mul_add(inverses[row][k], totals[k])
          remainders[row][k] = (totals[k] - total).mul_add(moduli[row][k], remainders[row][k])
          totals[k] = total
        }
      }

      word = totals
    }

    if first + span_words >= @words.size { break }
    for row in 0..row_count {
      for k in 0..row_size { remainders[row][k] *= lanes.two_to(word_bits * span_words) }
    }
  }
}

pub fn Totals.estimate(self) -> Estimate {
  // The bound has a unit for each fraction that was rounded.
  claim result.tolerance == @roundings() and result.value == @sum()

  Estimate { value: @sum(), tolerance: @additions * rows_size }
}

pub fn Totals.sum(self) -> Fraction {
  var columns = List<Column>.filled(@words.size, 0)
  for word, totals in @words {
    for total in totals {
      columns[word] += (total / last_bit_of(word) - rounder).to_int() else panic("it's below 2^51")
    }
  }

  fraction.from_columns(columns)
}

pub const capacity = 6 * rows_size

pub type Lanes = [F64; capacity]

pub inline fn rows_at(values: Lanes, first: Int) -> Rows {
  require 0 <= first <= capacity - rows_size

  var rows = no_rows
  for row in 0..row_count {
    for k in 0..row_size { rows[row][k] = values[first + row * row_size + k] }
  }

  rows
}

// For each lane, a ratio `numerator / denominator` modulo the power of an odd prime. The lanes
// after `count` may hold anything.
pub data Ratios {
  count: Size = 0,
  moduli: Lanes = [0.0; capacity],
  inverses: Lanes = [0.0; capacity],  // 1 / modulus, as a float
  totients: Lanes = [0.0; capacity],  // how many residues have no factor in common with it
  numerators: Lanes = [0.0; capacity],
  denominators: Lanes = [0.0; capacity],
} where count <= capacity

// Adds the fraction `(2^twos * ratio % modulus) / modulus` for each lane.
pub simd fn Ratios.add_to(self, edit totals: Totals, twos: Size) {
  simd512.enable()

  for first in 0..@count by rows_size {
    var moduli = no_rows, inverses = no_rows, bases = no_rows, exponents = no_rows
    for row in 0..row_count {
      for k in 0..row_size {
        lane = first + row * row_size + k
        is_used = lane < @count
        moduli[row][k] = if is_used { @moduli[lane] } else { 1.0 }
        inverses[row][k] = if is_used { @inverses[lane] } else { 1.0 }
        bases[row][k] = if is_used { @denominators[lane] } else { 0.0 }

        // By Euler's theorem, this power of the denominator is its inverse.
        exponents[row][k] = if is_used { @totients[lane] - 1.0 } else { 0.0 }
      }
    }

    var values = powers(bases, exponents, twos, moduli, inverses)
    for row in 0..row_count {
      for k in 0..row_size {
        lane = first + row * row_size + k
        numerator = if lane < @count { @numerators[lane] } else { 0.0 }
        values[row][k] = multiply(values[row][k], numerator, moduli[row][k], inverses[row][k])
      }
    }

    totals.add(edit values, moduli, inverses)
  }
}

// Each lane's `base^exponent * 2^twos`. The two powers share their squarings, and take in two bits
// of their exponents at a time.
pub simd fn powers(bases: Rows, exponents: Rows, twos: Size, moduli: Rows, inverses: Rows) -> Rows {
  tested claim every row in 0..row_count {
    every k in 0..row_size {
      if can_raise(bases[row][k], exponents[row][k], moduli[row][k], inverses[row][k]) {
        is_power(result[row][k], bases[row][k], exponents[row][k], twos, moduli[row][k])
      }
    }
  }

  simd512.enable()

  var squares = no_rows, cubes = no_rows, bits = [[u64(0); row_size]; row_count]
  var all_bits = [u64(twos); row_size]
  for row in 0..row_count {
    for k in 0..row_size {
      squares[row][k] = multiply(bases[row][k], bases[row][k], moduli[row][k], inverses[row][k])
      cubes[row][k] = multiply(squares[row][k], bases[row][k], moduli[row][k], inverses[row][k])
      bits[row][k] = lanes.to_u64(exponents[row][k])
      all_bits[k] |= bits[row][k]
    }
  }

  var any_bits: u64 = 0
  for k in 0..row_size { any_bits |= all_bits[k] }

  var values = [[1.0; row_size]; row_count]
  for pair in reverse 0..(any_bits.bit_width() + 1) / 2 {
    doubling = F64(1 << ((twos >> (2 * pair)) & 3))
    (low_bit, high_bit) = (u64(1) << (2 * pair), u64(2) << (2 * pair))
    for row in 0..row_count {
      for k in 0..row_size {
        values[row][k] = multiply(values[row][k], values[row][k], moduli[row][k], inverses[row][k])
      }
    }

    for row in 0..row_count {
      for k in 0..row_size {
        values[row][k] = multiply(values[row][k], values[row][k], moduli[row][k], inverses[row][k])
      }
    }

    for row in 0..row_count {
      for k in 0..row_size {
        is_odd = bits[row][k] & low_bit != 0
        small = if is_odd { bases[row][k] } else { 1.0 }
        large = if is_odd { cubes[row][k] } else { squares[row][k] }
        factor = if bits[row][k] & high_bit != 0 { large } else { small }
        values[row][k] =
          multiply(values[row][k], factor * doubling, moduli[row][k], inverses[row][k])
      }
    }
  }

  values
}

// What the claims mean

spec fn Totals.roundings(self) -> Int { @additions * row_count * row_size }

spec fn can_raise(base: F64, exponent: F64, modulus: F64, inverse: F64) -> Bool {
  lanes.is_modulus(modulus, inverse)
    and modulus >= 3.0
    and (lanes.is_remainder(base, modulus) or base == 16.0)
    and lanes.is_whole(exponent)
    and 0 <= exactly(exponent) < 1 << 51
}

spec fn is_power(found: F64, base: F64, exponent: F64, twos: Size, modulus: F64) -> Bool {
  whole = exactly(modulus)
  if whole <= 0 or exactly(exponent) < 0 { return false }
  power = modular.power(exactly(base).floor_mod(whole), exactly(exponent), whole)
  lanes.is_remainder(found, modulus)
    and exactly(found).floor_mod(whole)
      == modular.multiply(power, modular.power(2, twos, whole), whole)
}
