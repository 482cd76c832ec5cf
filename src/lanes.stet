// Modular arithmetic for vector lanes.
//
// It holds whole numbers in floats, because every vector unit can multiply those, and a fused
// multiply-add gives a product's low half. Nothing here is approximate except a guess at a
// quotient, whose remainder is then exact. A remainder may be negative, and is within 0.57 of its
// modulus if the quotient is below 2^48.
//
// The prover can't follow a rounding that's exact, so the claims about these floats are only
// tested. proofs/lanes.stet proves the argument for them, on whole numbers.

part proofs/lanes

// A product of two remainders, even times 8, has such a quotient. This is what sets `last_pace`.
pub const max_modulus = 3 << 45

// A row is one vector. Twelve side by side keep the processor busy while each waits for its last
// result, and just fit in its registers.
pub const row_size = 8
pub const row_count = 12
pub const rows_size = row_size * row_count
pub type Row = [F64; row_size]
pub type Rows = [Row; row_count]
pub const no_rows = [[0.0; row_size]; row_count]

// Floats near 1.5 * 2^52 are whole numbers, so adding it rounds anything below 2^51.
pub const rounder = F64(3 << 51)

// The remainder is a whole number below 2^53, so the one rounding in `mul_add` doesn't change it.
pub inline fn reduce(dividend: F64, modulus: F64, inverse: F64) -> F64 {
  tested claim if can_multiply(dividend, 1.0, modulus, inverse) {
    is_product(result, dividend, 1.0, modulus)
  }

  quotient = dividend.mul_add(inverse, rounder) - rounder
  (-quotient).mul_add(modulus, dividend)
}

// The product is exactly `high + low`. The roundings of `high` and of `inverse` move a quotient
// that's below 2^48 by less than 1/16, on top of the 1/2 from choosing a whole number.
pub inline fn multiply(a: F64, b: F64, modulus: F64, inverse: F64) -> F64 {
  tested claim if can_multiply(a, b, modulus, inverse) { is_product(result, a, b, modulus) }

  high = a * b
  low = a.mul_add(b, -high)
  reduce(high, modulus, inverse) + low
}

// Dividing takes as long as thirty multiplies. So this divides once for every four rows, by their
// product, and multiplies the others back out. A step of Newton's method then removes the
// roundings.
pub inline fn inverses_of(moduli: Rows) -> Rows {
  tested claim if moduli.all(row => row.all(modulus => is_modulus(modulus, 1.0 / modulus))) {
    every row in 0..row_count {
      every k in 0..row_size { result[row][k] == 1.0 / moduli[row][k] }
    }
  }

  var inverses = no_rows
  for four in 0..row_count / 4 {
    for k in 0..row_size {
      (a, b, c, d) = (
        moduli[4 * four][k],
        moduli[4 * four + 1][k],
        moduli[4 * four + 2][k],
        moduli[4 * four + 3][k],
      )
      whole = 1.0 / ((a * b) * (c * d))
      (front, back) = (whole * (c * d), whole * (a * b))
      inverses[4 * four][k] = refined(front * b, a)
      inverses[4 * four + 1][k] = refined(front * a, b)
      inverses[4 * four + 2][k] = refined(back * d, c)
      inverses[4 * four + 3][k] = refined(back * c, d)
    }
  }

  inverses
}

inline fn refined(inverse: F64, modulus: F64) -> F64 {
  inverse.mul_add((-inverse).mul_add(modulus, 1.0), inverse)
}

// Adding the rounder leaves a whole number from 0 to before 2^51 in a float's last bits.
pub inline fn to_u64(whole: F64) -> u64 { (whole + rounder).bits() & ((1 << 51) - 1) }

// The same, for one below 2^32.
pub inline fn to_u32(whole: F64) -> u32 { u32.wrap((whole + rounder).bits()) }

pub inline fn two_to(exponent: Int) -> F64 {
  require -1022 <= exponent <= 1023

  F64.from_bits(u64(exponent + 1023) << 52)
}

// What the claims mean

pub spec fn is_whole(number: F64) -> Bool {
  number.to_int() is some(whole) and F64(whole) == number
}

pub spec fn exactly(whole: F64) -> Int { whole.to_int() else 0 }

pub spec fn is_modulus(modulus: F64, inverse: F64) -> Bool {
  is_whole(modulus) and 1 <= exactly(modulus) <= max_modulus and inverse == 1.0 / modulus
}

pub spec fn is_remainder(number: F64, modulus: F64) -> Bool {
  is_whole(number) and 100 * exactly(number).abs() <= 57 * exactly(modulus)
}

spec fn can_multiply(a: F64, b: F64, modulus: F64, inverse: F64) -> Bool {
  is_whole(a)
    and is_whole(b)
    and is_modulus(modulus, inverse)
    and (exactly(a) * exactly(b)).abs() <= exactly(modulus) << 48
}

spec fn is_product(number: F64, a: F64, b: F64, modulus: F64) -> Bool {
  is_remainder(number, modulus)
    and exactly(modulus) > 0
    and (exactly(a) * exactly(b) - exactly(number)) % exactly(modulus) == 0
}
