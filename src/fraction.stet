// Fixed-point fractions of 256 bits, whose whole parts wrap away, and the digits that can be read
// from one that's only approximate. A *unit* is the value of the last bit, 2^-256.

pub const word_bits = 32
pub const word_count = 8
pub const fraction_bits = word_bits * word_count
pub const digit_count = fraction_bits / 4

const word_base = 1 << word_bits

pub type Digit = Int where 0 <= it < 16

// The total of one column of words, before anything has been carried out of it.
pub type Column = Int where -(1 << 60) <= it <= 1 << 60

// A bound on how far a fraction is from the truth, in units.
pub type Tolerance = Int where 0 <= it <= 1 << 56

// The most significant word comes first.
pub data Fraction { words: [u32; word_count] = [0; word_count] }

// Carries from each column to the one before it. What's carried out of the first is a whole number.
pub fn from_columns(columns: [Column; word_count]) -> Fraction {
  claim result.is_fractional_part_of(total_of(columns, word_count))

  spec units = total_of(columns, word_count)
  var fraction = Fraction {}, carry = 0
  for at in reverse 0..word_count {
    // What is still to be carried, with the columns to its left, makes up the leading digits.
    invariant total_of(columns, at) + carry == leading(units, 8 * at)

    total = columns[at] + carry
    fraction.words[at] = u32(total.floor_mod(word_base))
    carry = total.floor_div(word_base)
  }

  fraction
}

pub fn Fraction.plus(self, other: Fraction) -> Fraction {
  claim result.is_fractional_part_of(@units() + other.units())

  var columns: [Column; word_count] = [0; word_count]
  for at in 0..word_count { columns[at] = Int(@words[at]) + Int(other.words[at]) }

  from_columns(columns)
}

fn Fraction.moved_by(self, units: Int) -> Fraction {
  require -(1 << 56) <= units <= 1 << 56
  claim result.is_fractional_part_of(@units() + units)

  w = @words
  columns: [Column; word_count] = [w[0], w[1], w[2], w[3], w[4], w[5], w[6], Int(w[7]) + units]

  from_columns(columns)
}

fn Fraction.digit(self, at: Size) -> Digit {
  require at < digit_count
  claim result == digit_in_word(@words[at / 8], at % 8)

  Int(@words[at / 8] >> (28 - 4 * (at % 8))) % 16
}

// Returns the leading digits that every number within `tolerance` of this one shares. There may be
// none, as for 0.7FFF…F, which a single unit would turn into 0.8000…0.
pub fn Fraction.certain_digits(self, tolerance: Tolerance) -> List<Digit> {
  // Wherever the truth lies within the tolerance, these are its digits.
  claim every truth: Int {
    if @units() - tolerance <= truth <= @units() + tolerance {
      every at, digit in result { digit == digit_of(truth, at) }
    }
  } by {
    if @units() - tolerance <= truth <= @units() + tolerance {
      shared_digits_hold_between(@units() - tolerance, truth, @units() + tolerance, result.size)
    }
  }

  // It stops only at a digit that really is in doubt.
  claim result.size <= digit_count
  claim result.size == digit_count
    or digit_of(@units() - tolerance, result.size) != digit_of(@units() + tolerance, result.size)

  spec low = @units() - tolerance
  spec high = @units() + tolerance
  lowest = @moved_by(-tolerance)
  highest = @moved_by(tolerance)
  var digits = List<Digit>()
  for at in 0..digit_count {
    invariant digits.size == at
    invariant every done in 0..at {
      digits[done] == digit_of(low, done) and digits[done] == digit_of(high, done)
    }

    proof digit_is_in_its_word(low, at / 8, at % 8)
    proof digit_is_in_its_word(high, at / 8, at % 8)
    if lowest.digit(at) != highest.digit(at) { break }
    digits.push(lowest.digit(at))
  }

  digits
}

// Writes digits in hexadecimal, with capital letters.
pub fn spell(digits: [Digit]) -> Text { digits.map(digit => digit.hex(1)).join("").upper_ascii() }

// What the claims mean

// The first `count` digits of a number of units, read as one number, with its whole part in front.
spec fn leading(units: Int, count: Int) -> Int {
  decreases digit_count - count

  if count >= digit_count { units } else { leading(units, count + 1).floor_div(16) }
}

// The hexadecimal digit at this index after the point.
spec fn digit_of(units: Int, at: Int) -> Int { leading(units, at + 1).floor_mod(16) }

spec fn word_of(units: Int, at: Int) -> Int { leading(units, 8 * at + 8).floor_mod(word_base) }

spec fn digit_in_word(word: Int, at: Int) -> Int {
  decreases 7 - at

  if at >= 7 { word.floor_mod(16) } else { digit_in_word(word.floor_div(16), at + 1) }
}

spec fn total_of(columns: [Column; word_count], count: Int) -> Int {
  if 0 < count <= word_count {
    total_of(columns, count - 1) * word_base + columns[count - 1]
  } else {
    0
  }
}

spec fn Fraction.units(self) -> Int {
  w = @words
  b = word_base
  ((((((Int(w[0]) * b + w[1]) * b + w[2]) * b + w[3]) * b + w[4]) * b + w[5]) * b + w[6]) * b + w[7]
}

spec fn Fraction.is_fractional_part_of(self, units: Int) -> Bool {
  every at in 0..word_count { @words[at] == word_of(units, at) }
}

proof fn a_word_is_eight_digits(units: Int, at: Int) {
  require 0 <= at < word_count
  claim leading(units, 8 * at) == leading(units, 8 * at + 8).floor_div(word_base)
}

proof fn digit_is_in_its_word(units: Int, word: Int, at: Int) {
  require 0 <= word < word_count, 0 <= at < 8
  claim digit_of(units, 8 * word + at) == digit_in_word(word_of(units, word), at) by {
    unfold leading(units, 8 * word + at + 1) 8
    unfold digit_in_word(word_of(units, word), at) 8
  }
}

proof fn leading_keeps_order(low: Int, high: Int, count: Int) {
  require low <= high
  decreases digit_count - count
  claim leading(low, count) <= leading(high, count)

  if count < digit_count { leading_keeps_order(low, high, count + 1) }
}

proof fn near_numbers_lead_alike(low: Int, high: Int, count: Int) {
  require low <= high <= low + (1 << 57), count <= 48
  decreases 48 - count
  claim leading(high, count) <= leading(low, count) + 1

  if count < 48 {
    near_numbers_lead_alike(low, high, count + 1)
  } else {
    a_word_is_eight_digits(low, 7)
    a_word_is_eight_digits(high, 7)
    a_word_is_eight_digits(low, 6)
    a_word_is_eight_digits(high, 6)
  }
}

proof fn shared_digits_hold_between(low: Int, truth: Int, high: Int, count: Int) {
  require low <= truth <= high <= low + (1 << 57), 0 <= count <= digit_count
  require every at in 0..count { digit_of(low, at) == digit_of(high, at) }
  decreases count
  claim count == 0 or leading(low, count) == leading(high, count)
  claim every at in 0..count { digit_of(truth, at) == digit_of(low, at) }

  if count > 0 {
    shared_digits_hold_between(low, truth, high, count - 1)
    near_numbers_lead_alike(low, high, 1)
    leading_keeps_order(low, truth, count)
    leading_keeps_order(truth, high, count)
  }
}
