const ones = 0xffff_ffff

fn certain_text(words: [u32], tolerance: Tolerance) -> Text {
  Fraction { words: copy words }.certain_digits(tolerance).map(digit => digit.hex(1)).join("")
}

test "a carry runs through every word, and the whole part wraps away" {
  unit = from_columns([0, 0, 0, 0, 0, 0, 0, 1])
  minus_unit = from_columns([0, 0, 0, 0, 0, 0, 0, -1])
  expect minus_unit.words == List.filled(8, u32(ones))
  expect minus_unit.plus(unit) == zero(8)
}

test "an exact fraction shows all of its digits" {
  expect certain_text([0x0123_4567, 0x89ab_cdef, 0, 0, 0, 0, 0, 0xf], 0)
    == "0123456789abcdef" + "0".repeat(47) + "f"
}

test "digits that the tolerance could change are held back" {
  words: [u32; 8] = [0, 0, 0, 0, 0, 0, 0, 0x1234_5678]
  expect certain_text(words, 7).trim_prefix("0".repeat(56)) == "1234567"
  expect certain_text(words, 8).trim_prefix("0".repeat(56)) == "123456"
}

test "a run of Fs or of zeros puts the digit before it in doubt" {
  expect certain_text([0x127f_ffff, ones, ones, ones, ones, ones, ones, ones], 1) == "12"
  expect certain_text([0x1280_0000, 0, 0, 0, 0, 0, 0, 0], 1) == "12"
}

test "nothing is certain next to a whole number" {
  expect certain_text([0; 8], 1) == ""
  expect certain_text([ones; 8], 1) == ""
}

test "the narrowest and the widest fractions carry and round in the same way" {
  width = each(2, max_width)
  var columns = List<Column>.filled(width, 0)
  (columns[0], columns[width - 1]) = (0x1280_0000, -0x80)
  expect spell(from_columns(columns).certain_digits(1)) == "127" + "F".repeat(8 * width - 5)
  expect spell(from_columns(columns).certain_digits(0x80)) == "12"
}
