// Why the plain sum's long division is exact, and why its tolerance covers the rounding.
part of bbp

// The word that long division writes next, once it has 2^exponent / denominator.
spec fn quotient_word(exponent: Int, denominator: Int) -> Int {
  power_over(exponent + 32, denominator) - power_over(exponent, denominator) * word_base
}

proof fn division_step(exponent: Int, denominator: Int) {
  require denominator > 0

  spec brought_down = if -32 <= exponent < 0 { 1 << (exponent + 32) } else { 0 }
  spec dividend = two_to(exponent) % denominator * word_base + brought_down
  claim dividend / denominator == quotient_word(exponent, denominator)
  claim dividend % denominator == two_to(exponent + 32) % denominator

  shift_is_power(32)
}

proof fn words_make_the_quotient(
  before: [Column],
  after: [Column],
  sign: Int,
  exponent: Int,
  denominator: Int,
  count: Int,
) {
  require 0 <= count <= before.size, after.size == before.size
  require every at in 0..count {
    after[at] == before[at] + sign * quotient_word(exponent + 32 * at, denominator)
  }

  decreases count
  claim total_of(after, count)
    == total_of(before, count) + sign * (
      power_over(exponent + 32 * count, denominator)
        - power_over(exponent, denominator) * whole(count)
    )

  if count > 0 {
    words_make_the_quotient(before, after, sign, exponent, denominator, count - 1)
  }
}

spec fn first_parts(bits: Int, k: Int, count: Int) -> Int {
  if not 0 < count <= Part.all.size { return 0 }
  part = Part.all[count - 1]
  first_parts(bits, k, count - 1)
    + part.sign * power_over(bits - 4 * k + part.shift, part.stride * k + part.offset)
}

proof fn parts_make_a_term(bits: Int, k: Int) {
  require 0 <= 4 * k < bits
  claim first_parts(bits, k, Part.all.size) == term(bits, k)

  twos_cancel(bits - 4 * k, 4 * k + 2)
}

proof fn twos_cancel(exponent: Int, denominator: Int) {
  require exponent >= 0, denominator > 0
  claim power_over(exponent + 1, 2 * denominator) == power_over(exponent, denominator)
}

// Extra bits only add to a fraction that was rounded down, and they add at most a unit.
proof fn rounding_loses_a_unit(exponent: Int, denominator: Int, extra_bits: Int) {
  require exponent >= 0, denominator > 0, extra_bits >= 0

  spec unit = two_to(extra_bits)
  claim 0
    <= power_over(exponent + extra_bits, denominator) - power_over(exponent, denominator) * unit
    <= unit

  power_of_sum(2, exponent, extra_bits)
  quotient_bound(two_to(exponent) * unit, denominator, power_over(exponent, denominator) * unit)
  quotient_bound(
    two_to(exponent) * unit,
    denominator,
    (power_over(exponent, denominator) + 1) * unit,
  )
}

proof fn roundings_add_up(bits: Int, first: Int, end: Int, extra_bits: Int) {
  require 0 <= first <= end, 4 * end <= bits, extra_bits >= 0
  decreases end
  claim drift(bits, first, end, extra_bits, 0).abs() <= 4 * (end - first) * two_to(extra_bits)

  if first < end {
    k = end - 1
    roundings_add_up(bits, first, k, extra_bits)
    rounding_loses_a_unit(bits - 4 * k + 2, 8 * k + 1, extra_bits)
    rounding_loses_a_unit(bits - 4 * k + 1, 8 * k + 4, extra_bits)
    rounding_loses_a_unit(bits - 4 * k, 8 * k + 5, extra_bits)
    rounding_loses_a_unit(bits - 4 * k, 8 * k + 6, extra_bits)
  }
}

proof fn term_is_small(bits: Int, k: Int) {
  require k >= 1
  claim 2 * term(bits, k).abs() <= two_to(bits - 4 * k)
}

// In a sum of `4 * end` bits, the terms from `end` onward come to at most a unit.
proof fn later_terms_are_small(first: Int, end: Int, extra_bits: Int, extra_terms: Int) {
  require first <= end, end >= 1, extra_bits >= 0, extra_terms >= 0
  decreases extra_terms

  spec bits = 4 * end + extra_bits
  claim (series(bits, first, end + extra_terms) - series(bits, first, end)).abs()
    <= two_to(extra_bits) - two_to(extra_bits - 4 * extra_terms)

  if extra_terms > 0 {
    later_terms_are_small(first, end, extra_bits, extra_terms - 1)
    term_is_small(bits, end + extra_terms - 1)
    exponent = extra_bits - 4 * extra_terms
    if exponent >= 0 { power_grows_with_exponent(2, exponent, exponent + 4) }
  }
}
