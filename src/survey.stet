// A survey is one extraction of digits. It's done a slice at a time, so that a long one can show
// its progress and be abandoned.
import ./bbp
import ./fraction { Digit, Fraction }
import ./pace { Pace }

const slice_terms = 1 << 20

// The heights of consecutive paces, none of which is in doubt.
pub data Stretch { start: Pace, heights: List<Digit> }

pub type Survey { pub readonly start: Pace, terms_done: Size = 0, sum: Fraction = Fraction {} }
  where terms_done <= bbp.term_count(start)

pub fn Survey.new(start: Pace) -> Survey { Survey { start } }

pub fn Survey.percent_done(self) -> Int { 100 * @terms_done / bbp.term_count(@start) }

// Adds the next terms, and returns the stretch once there are none left.
pub fn Survey.advance(edit self, max_terms: Size = slice_terms) -> Stretch? {
  // A partial sum says nothing about any digit.
  claim (result is not none) == (@terms_done == bbp.term_count(@start))
  claim @start == old @start
  claim @terms_done == min(old @terms_done + max_terms, bbp.term_count(@start))

  end = min(@terms_done + max_terms, bbp.term_count(@start))
  @sum = @sum.plus(bbp.sum_terms(@start, @terms_done, end))
  @terms_done = end
  if end < bbp.term_count(@start) { return none }

  Stretch { start: @start, heights: @sum.certain_digits(bbp.tolerance(@start)) }
}

// Runs a survey to its end.
pub fn stretch_from(start: Pace) -> Stretch {
  var survey = Survey(start)
  loop {
    if survey.advance() is some(stretch) { return stretch }
  }
}
