// A survey is one extraction of digits. It's done a slice at a time, so that a long one can show
// its progress and be abandoned.
import parallel
import ./fraction { Digit, Estimate, Width, max_width, word_bits }
import ./pace { Pace }
import ./plan { Plan }

// A core takes about half a millisecond over a job.
const slice_jobs = 128

// The cores share out a slice in at most this many parts.
const slice_parts = 256

// 256 bits, which give about a screenful of heights.
const usual_width = 8

// The heights of consecutive paces, none of which is in doubt.
pub data Stretch { start: Pace, heights: List<Digit> }

pub type Survey {
  pub readonly start: Pace,
  plan: Frozen<Plan>,
  job_count: Size,
  jobs_done: Size = 0,
  sum: Estimate,
} where jobs_done <= job_count and job_count > 0

pub fn Survey.new(start: Pace, width: Width = usual_width) -> Survey {
  plan = Plan(start, width)
  Survey { start, job_count: plan.job_count(), plan: Frozen.of(plan), sum: fraction.nothing(width) }
}

pub fn Survey.percent_done(self) -> Int { 100 * @jobs_done / @job_count }

// Does the next jobs, and returns the stretch once there are none left.
pub fn Survey.advance(edit self, max_jobs: Size = slice_jobs) -> Stretch? {
  // A partial sum says nothing about any digit.
  claim (result is not none) == (@jobs_done == @job_count)
  claim @start == old @start and @job_count == old @job_count
  claim @jobs_done == min(old @jobs_done + max_jobs, @job_count)

  end = min(@jobs_done + max_jobs, @job_count)

  // Adding fractions is exact, so the answer doesn't depend on how the jobs are shared out.
  found = parallel.fold(
    end - @jobs_done,
    slice_parts,
    fraction.nothing(@sum.value.width()),
    (edit sum, job) => { sum = sum.plus(@plan.run(@jobs_done + job)) },
    (edit sum, take later) => { sum = sum.plus(later) },
  )

  @sum = @sum.plus(found)
  @jobs_done = end
  if end < @job_count { return none }

  Stretch { start: @start, heights: @sum.value.certain_digits(@sum.tolerance) }
}

// Runs a survey to its end, in one slice.
pub fn stretch_from(start: Pace, width: Width = usual_width) -> Stretch {
  var survey = Survey(start, width)
  survey.advance(survey.job_count) else panic("that was every job")
}

// Runs the next survey of a walk that has `count` paces to go. If a narrow one leaves even its
// first height in doubt, one of the usual width has the last word.
pub fn stretch_for(start: Pace, count: Size) -> Stretch {
  width = width_for(start, count)
  stretch = stretch_from(start, width)
  if stretch.heights.is_empty() and width < usual_width { stretch_from(start) } else { stretch }
}

// A wider survey shares its modular powers among more heights, but its last terms take time by the
// square of its width.
fn width_for(start: Pace, count: Size) -> Width {
  // Rounding takes about as many bits as the pace has, and 20 more make a shortfall rare.
  enough = (4 * count + start.bit_width() + 20).ceil_div(word_bits)
  min(enough, max(start.isqrt() / 8, usual_width)).clamp(2, max_width)
}
