// A survey is one extraction of digits. It's done a slice at a time, so that a long one can show
// its progress and be abandoned.
import parallel
import ./bbp
import ./fraction { Digit, Fraction }
import ./lanes
import ./pace { Pace }

// A core takes about half a millisecond over a chunk.
const chunk_terms = 1 << 13
const slice_terms = 128 * chunk_terms

// The heights of consecutive paces, none of which is in doubt.
pub data Stretch { start: Pace, heights: List<Digit> }

pub type Survey { pub readonly start: Pace, terms_done: Size = 0, sum: Fraction = Fraction {} }
  where terms_done <= bbp.term_count(start)

pub fn Survey.new(start: Pace) -> Survey { Survey { start } }

pub fn Survey.percent_done(self) -> Int { 100 * @terms_done / bbp.term_count(@start) }

// Adds the next terms, and returns the stretch once there are none left.
pub fn Survey.advance(edit self, max_terms: Size = slice_terms) -> Stretch? {
  // A partial sum says nothing about any digit.
  claim (result is not none) == (@terms_done == bbp.term_count(@start))
  claim @start == old @start
  claim @terms_done == min(old @terms_done + max_terms, bbp.term_count(@start))

  end = min(@terms_done + max_terms, bbp.term_count(@start))
  @sum = @sum.plus(sum_on_all_cores(@start, @terms_done, end))
  @terms_done = end
  if end < bbp.term_count(@start) { return none }

  Stretch { start: @start, heights: @sum.certain_digits(bbp.tolerance(@start)) }
}

// Runs a survey to its end.
pub fn stretch_from(start: Pace) -> Stretch {
  var survey = Survey(start)
  loop {
    if survey.advance() is some(stretch) { return stretch }
  }
}

// Adding fractions is exact, so the answer doesn't depend on how the terms are shared out.
fn sum_on_all_cores(pace: Pace, first: Int, end: Int) -> Fraction {
  chunk_sums = parallel.filled_by((end - first).ceil_div(chunk_terms), chunk => {
    from = first + chunk * chunk_terms
    sum_chunk(pace, from, min(from + chunk_terms, end))
  })

  var sum = Fraction {}
  for chunk_sum in chunk_sums { sum = sum.plus(chunk_sum) }
  sum
}

// Uses vectors for as many of the terms as it can.
fn sum_chunk(pace: Pace, first: Int, end: Int) -> Fraction {
  blocks = (min(end, lanes.term_limit(pace)) - first) / lanes.block_terms
  if blocks <= 0 { return bbp.sum_terms(pace, first, end) }

  rest = first + blocks * lanes.block_terms
  lanes.sum_blocks(pace, first, blocks).plus(bbp.sum_terms(pace, rest, end))
}
