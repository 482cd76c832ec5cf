import random
import ./pace { last_pace }

fn agrees(pace: Pace, first: Int, count: Int) -> Bool {
  width = 2 + pace % 12
  sum_blocks(pace, width, first, count)
    == bbp.sum_terms(pace, width, first, first + count * block_terms)
}

test "the last pace's denominators are small enough to be exact" {
  expect Part.all.all(
    part => part.stride * bbp.term_count(last_pace, fraction.max_width) + part.offset < 1 << 47
  )
}

test "blocks agree with the plain sum at each end of the series, at every scale" {
  for bits in 0..=44 {
    pace = min(48 + (1 << bits), last_pace)
    expect agrees(pace, 0, 2) and agrees(pace, pace / 2 - 8, 2)
    expect agrees(pace, term_limit(pace) - 3 * block_terms, 3)
  }
}

// Generated numbers lean toward small ones, so they only seed the choice.
test "blocks agree with the plain sum anywhere" (seed: u64, scale: u8) {
  var rng = random.new(seed)
  pace = 33 + rng.below((last_pace - 32) >> (scale % 40))
  expect agrees(pace, rng.below(pace - 32), 2)
}

test "no blocks add up to nothing" { expect sum_blocks(100, 8, 5, 0) == fraction.zero(8) }
