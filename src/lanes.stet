// The hot loop: the same sums as `bbp.sum_terms`, to the last bit, 64 fractions at a time.
//
// It holds whole numbers in floats, because every vector unit can multiply those, and a fused
// multiply-add gives a product's low half. Nothing here is approximate except a guess at a
// quotient, whose remainder is then exact. That needs denominators below 2^47, which is what sets
// `last_pace`. A remainder may be negative, and is always within 0.57 of its denominator.
import cpu/simd512
import ./bbp { Part }
import ./fraction { Column, Fraction, Width, word_bits }
import ./pace { Pace }

// A block is this many consecutive terms, with a lane for each of their four parts.
pub const block_terms = 16
const lane_count = 4 * block_terms

// Each block adds less than 2^32 to a total, which has to stay below 2^53 to be exact.
pub const max_blocks = 1 << 16

// The exponent's first bits are taken in one step, as a power of at most 2^31.
const seed_bits = 5

// Floats near 1.5 * 2^52 are whole numbers, so adding it rounds anything below 2^51.
pub const rounder = F64(3 << 51)

// A row is one vector. Eight of them side by side keep the processor busy, and fit in its
// registers.
pub const row_size = 8
pub const row_count = 8
pub const rows_size = row_size * row_count
pub type Row = [F64; row_size]
pub type Rows = [Row; row_count]
pub const no_rows = [[0.0; row_size]; row_count]

pub const max_modulus = 3 << 45

type BlockRow = [F64; lane_count]

const strides = row_of((part, _) => part.stride)
const offsets = row_of((part, term) => part.stride * term + part.offset)

// A block's lanes share its smallest exponent, and each then makes up the rest of its own. That's
// up to 63 bits, so it's done in two halves.
const first_boosts = row_of((_, term) => 1 << (2 * (block_terms - 1 - term)))
const second_boosts = row_of((part, term) => 1 << (2 * (block_terms - 1 - term) + part.shift + 1))

fn row_of(value: fn(Part, Int) -> Int) -> BlockRow {
  var row = [0.0; lane_count]
  for lane in 0..lane_count { row[lane] = F64(value(part_in(lane), lane % block_terms)) }
  row
}

fn part_in(lane: Int) -> Part { Part.all[lane / block_terms] }

// The terms before this one have no negative exponents, so they can go in blocks.
pub fn term_limit(pace: Pace) -> Int { pace - 1 }

// Adds up `count` blocks of terms, from term `first` onward.
pub fn sum_blocks(pace: Pace, width: Width, first: Int, count: Int) -> Fraction {
  require first >= 0, 0 <= count <= max_blocks, first + count * block_terms <= term_limit(pace)

  var columns = List<Column>.filled(width, 0)
  for word, row in word_totals(pace, width, first, count) {
    for lane, total in row {
      columns[word] += part_in(lane).sign * (total.to_int() else panic("a total is below 2^48"))
    }
  }

  fraction.from_columns(columns)
}

// For each word of the fractions, each lane's total over all the blocks.
simd fn word_totals(pace: Pace, width: Width, first: Int, count: Int) -> List<BlockRow> {
  simd512.enable()

  var totals = List.filled(width, [0.0; lane_count])
  var moduli = [0.0; lane_count], inverses = [0.0; lane_count], powers = [0.0; lane_count]
  for block in 0..count {
    k = first + block * block_terms
    exponent = 4 * (pace - k - block_terms) - 1
    squarings = max(exponent.bit_width() - seed_bits, 0)
    seed = F64(1 << (exponent >> squarings))
    for lane in 0..lane_count {
      moduli[lane] = strides[lane].mul_add(F64(k), offsets[lane])
      inverses[lane] = 1.0 / moduli[lane]
      powers[lane] = reduce(seed, moduli[lane], inverses[lane])
    }

    for bit in reverse 0..squarings {
      factor = F64(1 + ((exponent >> bit) & 1))
      for lane in 0..lane_count {
        powers[lane] = multiply(powers[lane], powers[lane] * factor, moduli[lane], inverses[lane])
      }
    }

    for lane in 0..lane_count {
      halfway = reduce(powers[lane] * first_boosts[lane], moduli[lane], inverses[lane])
      powers[lane] = reduce(halfway * second_boosts[lane], moduli[lane], inverses[lane])
    }

    // Long division, in which a word may be negative.
    for word in 0..width {
      for lane in 0..lane_count {
        dividend = powers[lane] * F64(1 << word_bits)
        totals[word][lane] += nearest_quotient(dividend, inverses[lane])
        powers[lane] = reduce(dividend, moduli[lane], inverses[lane])
      }
    }

    // A negative remainder means that the last word was rounded up, and not down.
    for lane in 0..lane_count {
      totals[width - 1][lane] -= if powers[lane] < 0.0 { 1.0 } else { 0.0 }
    }
  }

  totals
}

inline fn nearest_quotient(dividend: F64, inverse: F64) -> F64 {
  dividend.mul_add(inverse, rounder) - rounder
}

// The remainder is a whole number below 2^53, so the one rounding in `mul_add` doesn't change it.
pub inline fn reduce(dividend: F64, modulus: F64, inverse: F64) -> F64 {
  (-nearest_quotient(dividend, inverse)).mul_add(modulus, dividend)
}

// The product is exactly `high + low`. Its quotient is below 2^47, so the roundings of `high` and
// of `inverse` move that by less than 1/16, on top of the 1/2 from choosing a whole number.
pub inline fn multiply(a: F64, b: F64, modulus: F64, inverse: F64) -> F64 {
  high = a * b
  low = a.mul_add(b, -high)
  reduce(high, modulus, inverse) + low
}

// Adding the rounder leaves a whole number in a float's last bits.
pub inline fn to_u64(whole: F64) -> u64 { (whole + rounder).bits() & ((1 << 51) - 1) }

pub inline fn two_to(exponent: Int) -> F64 {
  require -1022 <= exponent <= 1023

  F64.from_bits(u64(exponent + 1023) << 52)
}
