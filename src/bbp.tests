import big { Nat }
import ./reference

fn whole_sum(pace: Pace, width: Width) -> Fraction {
  sum_terms(pace, width, 0, term_count(pace, width))
}

fn tolerance(pace: Pace, width: Width) -> Int {
  estimate(pace, width, 0, term_count(pace, width)).tolerance
}

fn Fraction.as_number(self) -> Nat {
  Nat.from_bytes(@words.flat_map(word => copy word.be_bytes()[..]))
}

test "the trailhead has pi's known digits" {
  digits = whole_sum(0, 8).certain_digits(tolerance(0, 8))
  expect digits.size >= 60 and reference.opening.starts_with(fraction.spell(digits))
}

test "the sum is within its tolerance of pi, as Machin's formula gives it" {
  pi = reference.machin_digits(700)
  width = each(2, 8, 11)
  digit_count = width * word_digits
  for pace in List.filled_by(70, n => n) + [255, 256, 600] {
    truth = Nat.parse_radix(pi[pace..pace + digit_count], 16, digit_count) else panic("it's hex")
    sum = whole_sum(pace, width).as_number()
    error = sum.checked_sub(truth) else truth.checked_sub(sum)

    // Machin's digits are cut short too, which takes up to a unit of the tolerance.
    expect error?.to_u64() is some(units) and units + 1 <= tolerance(pace, width)
  }
}

type Denominator = Int where 1 <= it < 1 << 47

test "a power's fraction is what big numbers give" (bits: u16, denominator: Denominator) {
  fraction_bits = 256
  units = Int(bits) % 1024
  exact = reference.divide(Nat.from_u64(1).shl(units), u64(denominator)).low_bits(fraction_bits)
  var columns = List<Column>.filled(fraction_bits / word_bits, 0)
  add_power_over(edit columns, 1, units - fraction_bits, denominator)
  expect fraction.from_columns(columns).as_number() == exact
}

test "a modular power is what big numbers give" (exponent: Size, modulus: Denominator) {
  exact = big.pow_mod(Nat.from_u64(2), Nat.from_u64(u64(exponent)), Nat.from_u64(u64(modulus)))
  expect exact?.to_u64() == u64(power_of_two(exponent, modulus))
}
