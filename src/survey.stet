// A survey is one extraction of digits. It's done a slice at a time, so that a long one can show
// its progress and be abandoned.
import parallel
import ./bbp
import ./fraction { Digit, Fraction, Width, max_width, word_bits }
import ./lanes
import ./pace { Pace }

// A core takes about half a millisecond over a chunk.
const chunk_terms = 1 << 13
const slice_terms = 128 * chunk_terms

// 256 bits, which give about a screenful of heights.
pub const usual_width = 8

// The heights of consecutive paces, none of which is in doubt.
pub data Stretch { start: Pace, heights: List<Digit> }

pub type Survey { pub readonly start: Pace, terms_done: Size = 0, sum: Fraction }
  where terms_done <= bbp.term_count(start, sum.width())

pub fn Survey.new(start: Pace, width: Width = usual_width) -> Survey {
  Survey { start, sum: fraction.zero(width) }
}

// The width for the next survey of a walk that has `count` paces to go. A wider one shares its
// modular powers among more heights, but its last terms take time by the square of its width.
pub fn width_for(start: Pace, count: Size) -> Width {
  spare_bits = bbp.tolerance(start, max_width).bit_width() + 16
  enough = (4 * count + spare_bits).ceil_div(word_bits)
  min(enough, start.isqrt() / 8).clamp(usual_width, max_width)
}

fn Survey.term_count(self) -> Int { bbp.term_count(@start, @sum.width()) }

pub fn Survey.percent_done(self) -> Int { 100 * @terms_done / @term_count() }

// Adds the next terms, and returns the stretch once there are none left.
pub fn Survey.advance(edit self, max_terms: Size = slice_terms) -> Stretch? {
  // A partial sum says nothing about any digit.
  tested claim (result is not none) == (@terms_done == @term_count())
  claim @start == old @start
  tested claim @terms_done == min(old @terms_done + max_terms, @term_count())

  end = min(@terms_done + max_terms, @term_count())
  @sum = @sum.plus(sum_on_all_cores(@start, @sum.width(), @terms_done, end))
  @terms_done = end
  if end < @term_count() { return none }

  Stretch { start: @start, heights: @sum.certain_digits(bbp.tolerance(@start, @sum.width())) }
}

// Runs a survey to its end.
pub fn stretch_from(start: Pace, width: Width = usual_width) -> Stretch {
  var survey = Survey(start, width)
  loop {
    if survey.advance() is some(stretch) { return stretch }
  }
}

// Adding fractions is exact, so the answer doesn't depend on how the terms are shared out.
fn sum_on_all_cores(pace: Pace, width: Width, first: Int, end: Int) -> Fraction {
  chunk_sums = parallel.filled_by((end - first).ceil_div(chunk_terms), chunk => {
    from = first + chunk * chunk_terms
    sum_chunk(pace, width, from, min(from + chunk_terms, end))
  })

  var sum = fraction.zero(width)
  for chunk_sum in chunk_sums { sum = sum.plus(chunk_sum) }
  sum
}

// Uses vectors for as many of the terms as it can.
fn sum_chunk(pace: Pace, width: Width, first: Int, end: Int) -> Fraction {
  blocks = (min(end, lanes.term_limit(pace)) - first) / lanes.block_terms
  if blocks <= 0 { return bbp.sum_terms(pace, width, first, end) }

  rest = first + blocks * lanes.block_terms
  lanes.sum_blocks(pace, width, first, blocks).plus(bbp.sum_terms(pace, width, rest, end))
}
