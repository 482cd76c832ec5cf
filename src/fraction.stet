// Fixed-point fractions, whose whole parts wrap away, and the digits that can be read from one
// that's only approximate. A *unit* is the value of a fraction's last bit.
import ./modular

pub const word_bits = 32
pub const word_digits = word_bits / 4

pub const word_base = 1 << word_bits

pub type Digit = Int where 0 <= it < 16

// How many words a fraction has. The narrowest still has more bits than any tolerance.
pub type Width = Int where 2 <= it <= max_width

// This keeps a survey's running totals in the processor's cache. A longer walk takes more surveys.
pub const max_width = 512

// The total of one column of words, before anything has been carried out of it.
pub type Column = Int where -(1 << 60) <= it <= 1 << 60

// A bound on how far a fraction is from the truth, in units.
pub type Tolerance = Int where 0 <= it <= 1 << 56

// The most significant word comes first.
pub data Fraction { words: List<u32> } where 2 <= words.size <= max_width

pub fn zero(width: Width) -> Fraction {
  claim result.width() == width and result.units() == 0

  Fraction { words: List.filled(width, 0) }
}

pub fn Fraction.width(self) -> Width { @words.size }

fn Fraction.digit_count(self) -> Int { word_digits * @words.size }

// Carries from each column to the one before it. What's carried out of the first is a whole number.
pub fn from_columns(columns: [Column]) -> Fraction {
  require 2 <= columns.size <= max_width
  claim result.width() == columns.size
  claim result.is_fractional_part_of(total_of(columns, columns.size))
  claim result.units() == total_of(columns, columns.size).floor_mod(whole(columns.size)) by {
    fractional_part_is_remainder(result, total_of(columns, columns.size))
  }

  spec units = total_of(columns, columns.size)
  var words = List<u32>.filled(columns.size, 0), carry = 0
  for at in reverse 0..columns.size {
    // What is still to be carried, with the columns to its left, makes up the leading digits.
    invariant total_of(columns, at) + carry == cut(units, 8 * (columns.size - at))

    // The words that are done are the total's own.
    invariant every done in at..columns.size { words[done] == word_of(units, columns.size, done) }

    total = columns[at] + carry
    words[at] = u32(total.floor_mod(word_base))
    carry = total.floor_div(word_base)
  }

  Fraction { words }
}

pub fn Fraction.plus(self, other: Fraction) -> Fraction {
  require other.width() == @width()
  claim result.width() == @width()
  claim result.is_fractional_part_of(@units() + other.units())
  claim result.units() == (@units() + other.units()).floor_mod(whole(@width()))

  var columns = List<Column>.filled(@width(), 0)
  for at in 0..@width() { columns[at] = Int(@words[at]) + Int(other.words[at]) }

  proof columns_add_up(columns, self, other, @width())
  from_columns(columns)
}

fn Fraction.moved_by(self, units: Int) -> Fraction {
  require -(1 << 56) <= units <= 1 << 56
  claim result.width() == @width()
  claim result.is_fractional_part_of(@units() + units)

  var columns = List<Column>.filled(@width(), 0)
  for at in 0..@width() {
    columns[at] = Int(@words[at]) + if at == @width() - 1 { units } else { 0 }
  }

  proof columns_are_words(columns, self, @width() - 1)
  from_columns(columns)
}

fn Fraction.digit(self, at: Size) -> Digit {
  require at < @digit_count()
  claim result == digit_in_word(@words[at / 8], at % 8)

  Int(@words[at / 8] >> (28 - 4 * (at % 8))) % 16
}

// Returns the leading digits that every number within `tolerance` of this one shares. There may be
// none, as for 0.7FFF…F, which a single unit would turn into 0.8000…0.
pub fn Fraction.certain_digits(self, tolerance: Tolerance) -> List<Digit> {
  // Wherever the truth lies within the tolerance, these are its digits.
  claim every truth: Int {
    if @units() - tolerance <= truth <= @units() + tolerance {
      every at, digit in result { digit == digit_of(truth, @width(), at) }
    }
  } by {
    if @units() - tolerance <= truth <= @units() + tolerance {
      shared_digits_hold_between(
        @units() - tolerance,
        truth,
        @units() + tolerance,
        @width(),
        result.size,
      )
    }
  }

  // It stops only at a digit that really is in doubt.
  claim result.size <= @digit_count()
  claim result.size == @digit_count()
    or digit_of(@units() - tolerance, @width(), result.size)
      != digit_of(@units() + tolerance, @width(), result.size)

  spec low = @units() - tolerance
  spec high = @units() + tolerance
  lowest = @moved_by(-tolerance)
  highest = @moved_by(tolerance)
  var digits = List<Digit>()
  for at in 0..@digit_count() {
    invariant digits.size == at
    invariant every done in 0..at {
      digits[done] == digit_of(low, @width(), done)
        and digits[done] == digit_of(high, @width(), done)
    }

    proof digit_is_in_its_word(low, @width(), at / 8, at % 8)
    proof digit_is_in_its_word(high, @width(), at / 8, at % 8)
    if lowest.digit(at) != highest.digit(at) { break }
    digits.push(lowest.digit(at))
  }

  digits
}

// A sum of rounded fractions, and a bound on how far their rounding has moved it.
pub data Estimate { value: Fraction, tolerance: Tolerance }

pub fn nothing(width: Width) -> Estimate { Estimate { value: zero(width), tolerance: 0 } }

pub fn Estimate.plus(self, other: Estimate) -> Estimate {
  require other.value.width() == @value.width()
  claim result.value.width() == @value.width()
  claim result.value.is_fractional_part_of(@value.units() + other.value.units())
  claim result.tolerance == @tolerance + other.tolerance

  Estimate { value: @value.plus(other.value), tolerance: @tolerance + other.tolerance }
}

// Writes digits in hexadecimal, with capital letters.
pub fn spell(digits: [Digit]) -> Text {
  claim result.size == digits.size and every at, digit in digits { result[at] == letter_for(digit) }

  var text = ""
  for digit in digits { text.push("0123456789ABCDEF"[digit]) }
  text
}

// What the claims mean

pub spec fn letter_for(digit: Digit) -> u8 {
  u8(if digit < 10 { Int('0') + digit } else { Int('A') + digit - 10 })
}

// A number of units without its last `count` digits.
spec fn cut(units: Int, count: Int) -> Int {
  if count <= 0 { units } else { cut(units, count - 1).floor_div(16) }
}

// The hexadecimal digit at this index after the point.
spec fn digit_of(units: Int, width: Int, at: Int) -> Int {
  cut(units, 8 * width - 1 - at).floor_mod(16)
}

spec fn word_of(units: Int, width: Int, at: Int) -> Int {
  cut(units, 8 * (width - 1 - at)).floor_mod(word_base)
}

spec fn digit_in_word(word: Int, at: Int) -> Int {
  decreases 7 - at

  if at >= 7 { word.floor_mod(16) } else { digit_in_word(word.floor_div(16), at + 1) }
}

pub spec fn total_of(columns: [Column], count: Int) -> Int {
  if 0 < count <= columns.size {
    total_of(columns, count - 1) * word_base + columns[count - 1]
  } else {
    0
  }
}

// The first `count` words, read as one number.
spec fn Fraction.leading(self, count: Int) -> Int {
  if 0 < count <= @words.size { @leading(count - 1) * word_base + @words[count - 1] } else { 0 }
}

pub spec fn Fraction.units(self) -> Int { @leading(@words.size) }

pub spec fn Fraction.is_fractional_part_of(self, units: Int) -> Bool {
  every at in 0..@words.size { @words[at] == word_of(units, @words.size, at) }
}

// How many units make a whole number.
pub spec fn whole(width: Int) -> Int {
  claim result > 0

  Int(word_base).power(width)
}

pub proof fn fractional_part_is_remainder(fraction: Fraction, units: Int) {
  require fraction.is_fractional_part_of(units)
  claim fraction.units() == units.floor_mod(whole(fraction.words.size))

  width = fraction.words.size
  leading_words_are_remainder(fraction, units, width)
}

pub proof fn wrapping_early(units: Int, more: Int, width: Int) {
  spec one = whole(width)
  claim (units.floor_mod(one) + more).floor_mod(one) == (units + more).floor_mod(one)
}

proof fn leading_words_are_remainder(fraction: Fraction, units: Int, count: Int) {
  require fraction.is_fractional_part_of(units), 0 <= count <= fraction.words.size
  decreases count

  spec width = fraction.words.size
  claim 0 <= fraction.leading(count) < whole(count)
  claim cut(units, 8 * (width - count))
    == fraction.leading(count) + cut(units, 8 * width) * whole(count)

  if count > 0 {
    leading_words_are_remainder(fraction, units, count - 1)
    cutting_a_word(units, 8 * (width - count))
  }
}

proof fn cutting_a_word(units: Int, count: Int) {
  require count >= 0
  claim cut(units, count + 8) == cut(units, count).floor_div(word_base)
}

proof fn columns_add_up(columns: [Column], a: Fraction, b: Fraction, count: Int) {
  require 0 <= count <= columns.size, a.words.size == columns.size, b.words.size == columns.size
  require every at in 0..count { columns[at] == Int(a.words[at]) + Int(b.words[at]) }
  decreases count
  claim total_of(columns, count) == a.leading(count) + b.leading(count)

  if count > 0 { columns_add_up(columns, a, b, count - 1) }
}

proof fn columns_are_words(columns: [Column], fraction: Fraction, count: Int) {
  require 0 <= count <= columns.size, fraction.words.size == columns.size
  require every at in 0..count { columns[at] == Int(fraction.words[at]) }
  decreases count
  claim total_of(columns, count) == fraction.leading(count)

  if count > 0 { columns_are_words(columns, fraction, count - 1) }
}

proof fn digit_is_in_its_word(units: Int, width: Int, word: Int, at: Int) {
  require 0 <= word < width, 0 <= at < 8
  claim digit_of(units, width, 8 * word + at) == digit_in_word(word_of(units, width, word), at) by {
    unfold digit_in_word(word_of(units, width, word), at) 8
  }
}

proof fn cutting_keeps_order(low: Int, high: Int, count: Int) {
  require low <= high
  decreases count
  claim cut(low, count) <= cut(high, count)

  if count > 0 { cutting_keeps_order(low, high, count - 1) }
}

proof fn near_numbers_lead_alike(low: Int, high: Int, count: Int) {
  require low <= high <= low + (1 << 57), count >= 15
  decreases count
  claim cut(high, count) <= cut(low, count) + 1

  if count > 15 {
    near_numbers_lead_alike(low, high, count - 1)
  } else {
    prove cut(high, 15) <= cut(low, 15) + 1 by { unfold cut(low, 15) 16 }
  }
}

proof fn shared_digits_hold_between(low: Int, truth: Int, high: Int, width: Int, count: Int) {
  require low <= truth <= high <= low + (1 << 57), width >= 2, 0 <= count <= 8 * width
  require every at in 0..count { digit_of(low, width, at) == digit_of(high, width, at) }
  decreases count
  claim count == 0 or cut(low, 8 * width - count) == cut(high, 8 * width - count)
  claim every at in 0..count { digit_of(truth, width, at) == digit_of(low, width, at) }

  if count > 0 {
    shared_digits_hold_between(low, truth, high, width, count - 1)
    near_numbers_lead_alike(low, high, 8 * width - 1)
    cutting_keeps_order(low, truth, 8 * width - count)
    cutting_keeps_order(truth, high, 8 * width - count)
  }
}
