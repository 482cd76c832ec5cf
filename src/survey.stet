// A survey is one extraction of digits. It's done a slice at a time, so that a long one can show
// its progress and be abandoned.
import parallel
import ./fraction { Digit, Estimate, Width, max_width, word_bits }
import ./modular
import ./pace { Pace }
import ./plan { Plan }

// A core takes about half a millisecond over a job.
const slice_jobs = 128

// The cores share out a slice in at most this many parts.
const slice_parts = 256

// 256 bits, which give about a screenful of heights.
const usual_width = 8

// No survey gives more heights than this.
pub const longest_stretch = max_width * word_bits / 4

// The heights of consecutive paces, none of which is in doubt.
pub data Stretch { start: Pace, heights: List<Digit> }

pub type Survey {
  pub readonly start: Pace,
  plan: Frozen<Plan>,
  job_count: Size,
  jobs_done: Size = 0,
  sum: Estimate,
} where jobs_done <= job_count and job_count > 0
  claim @plan.pace == @start and @job_count == @plan.job_count()
  claim is_sum_of_jobs(@sum, @plan, 0, @jobs_done)

pub fn Survey.new(start: Pace, width: Width = usual_width) -> Survey {
  claim result.start == start and result.jobs_done == 0 and result.plan.width == width

  plan = Plan(start, width)
  Survey { start, job_count: plan.job_count(), plan: Frozen.of(plan), sum: fraction.nothing(width) }
}

pub fn Survey.percent_done(self) -> Int { 100 * @jobs_done / @job_count }

// Does the next jobs, and returns the stretch once there are none left.
pub fn Survey.advance(edit self, max_jobs: Size = slice_jobs) -> Stretch? {
  // A partial sum says nothing about any digit.
  claim (result is not none) == (@jobs_done == @job_count)
  claim @start == old @start and @job_count == old @job_count
  claim @jobs_done == min(old @jobs_done + max_jobs, @job_count)
  claim identical(@plan, old @plan)

  // The heights are read from the sum of every job, by the sum of their bounds.
  claim if result is some(stretch) {
    stretch.start == @start and stretch.heights == @sum.value.certain_digits(@sum.tolerance)
  }

  end = min(@jobs_done + max_jobs, @job_count)
  found = sum_on_all_cores(@plan, @jobs_done, end)
  proof sums_join(@plan, 0, @jobs_done, end)
  (@sum, @jobs_done) = (@sum.plus(found), end)
  if end < @job_count { return none }

  Stretch { start: @start, heights: @sum.value.certain_digits(@sum.tolerance) }
}

// Adding fractions is exact, so the answer doesn't depend on how the jobs are shared out.
fn sum_on_all_cores(plan: Plan, first: Size, end: Size) -> Estimate {
  require first <= end
  claim is_sum_of_jobs(result, plan, first, end)

  part_jobs = max((end - first).ceil_div(slice_parts), 1)
  parts = parallel.filled_by((end - first).ceil_div(part_jobs), part => {
    sum_jobs(plan, first + part * part_jobs, min(first + (part + 1) * part_jobs, end))
  })

  var sum = fraction.nothing(plan.width)
  for at, part in parts {
    invariant is_sum_of_jobs(sum, plan, first, min(first + at * part_jobs, end))

    proof sums_join(plan, first, first + at * part_jobs, min(first + (at + 1) * part_jobs, end))
    sum = sum.plus(part)
  }

  sum
}

fn sum_jobs(plan: Plan, first: Size, end: Size) -> Estimate {
  claim is_sum_of_jobs(result, plan, first, end)

  var sum = fraction.nothing(plan.width)
  for job in first..end {
    invariant is_sum_of_jobs(sum, plan, first, job)

    found = plan.run(job)
    prove answer(plan, job) == found
    proof fraction.wrapping_early(units_of(plan, first, job), found.value.units(), plan.width)
    sum = sum.plus(found)
  }

  sum
}

// Runs a survey of this width to its end, in one slice.
pub fn run(start: Pace, width: Width = usual_width) -> Stretch {
  claim result.start == start
  claim before Survey.advance(running, _) { running.plan.width == width }
  claim last Survey.advance returned found and found == result

  var survey = Survey(start, width)
  survey.advance(survey.job_count) else panic("that was every job")
}

// Runs a survey that's just wide enough for `count` paces, or for `most_paces` if that's fewer.
pub fn run_to_cover(start: Pace, count: Size) -> Stretch {
  claim result.start == start
  claim last run(from, _) returned stretch and from == start and result == stretch

  // A height isn't left in doubt just because few were asked for.
  claim if result.heights.is_empty() { last run(_, width) returned _ and 32 * width >= 256 }

  with_second_opinion(width_for(start, count), width => run(start, width))
}

// If a narrow survey leaves even its first height in doubt, one of the usual width has the last
// word. No pace is known where that happens, so tests pass in surveys of their own.
fn with_second_opinion(width: Width, survey: fn(Width) -> Stretch) -> Stretch {
  stretch = survey(width)
  if stretch.heights.is_empty() and width < usual_width { survey(usual_width) } else { stretch }
}

fn width_for(start: Pace, count: Size) -> Width {
  (4 * count + spare_bits(start)).ceil_div(word_bits).clamp(2, widest_for(start))
}

// The most paces that one survey of a walk sets out to cover.
pub fn most_paces(start: Pace) -> Size {
  claim 0 < result <= longest_stretch

  (word_bits * widest_for(start) - spare_bits(start)) / 4
}

// A wider survey shares its modular powers among more heights, but its last terms take time by the
// square of its width.
fn widest_for(start: Pace) -> Width { (start.isqrt() / 8).clamp(usual_width, max_width) }

// Rounding takes about as many bits as the pace has, and 20 more make a shortfall rare.
fn spare_bits(start: Pace) -> Size { start.bit_width() + 20 }

// What the claims mean

// Whether each job from `first` to before `end` is in the sum once, and so is its error bound.
spec fn is_sum_of_jobs(sum: Estimate, plan: Plan, first: Int, end: Int) -> Bool {
  sum.value.words.size == plan.width
    and sum.value.units() == units_of(plan, first, end).floor_mod(fraction.whole(plan.width))
    and sum.tolerance == tolerance_of(plan, first, end)
}

// To a proof, this is none if the job would panic.
fn answer(plan: Plan, job: Size) -> Estimate? { plan.run(job) }

spec fn units_of(plan: Plan, first: Int, end: Int) -> Int {
  if 0 <= first < end <= 1 << 56 {
    units_of(plan, first, end - 1)
      + (if answer(plan, end - 1) is some(found) { found.value.units() } else { 0 })
  } else {
    0
  }
}

spec fn tolerance_of(plan: Plan, first: Int, end: Int) -> Int {
  if 0 <= first < end <= 1 << 56 {
    tolerance_of(plan, first, end - 1) + (answer(plan, end - 1)?.tolerance else 0)
  } else {
    0
  }
}

proof fn sums_join(plan: Plan, first: Int, middle: Int, end: Int) {
  require 0 <= first <= middle <= end <= 1 << 56
  decreases end

  spec whole = fraction.whole(plan.width)
  claim tolerance_of(plan, first, end)
    == tolerance_of(plan, first, middle) + tolerance_of(plan, middle, end)
  claim units_of(plan, first, end) == units_of(plan, first, middle) + units_of(plan, middle, end)
  claim units_of(plan, first, end).floor_mod(whole)
    == (
      units_of(plan, first, middle).floor_mod(whole) + units_of(plan, middle, end).floor_mod(whole)
    ).floor_mod(whole)

  if middle < end { sums_join(plan, first, middle, end - 1) }
}
