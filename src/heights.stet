// A map from paces to heights that takes half a byte for each, and a little for each run of them.
// Most of a jump's memory is the program's own, so a long hike has only about 500 KB to spare.
import bytes { Bytes }
import ./fraction { Digit }

// The digits are in the order that they were added, and the runs are in the order of the trail.
pub type Heights { runs: List<Run> = [], digits: Digits = Digits {} }
  claim every run in @runs { run.first_digit + run.size <= @digits.size }
  claim every at in 1..@runs.size { @runs[at - 1].start + @runs[at - 1].size <= @runs[at].start }

// Consecutive paces whose digits are consecutive too.
data Run { start: Size, size: Size, first_digit: Size }

// Each byte holds two, with the earlier in its low half.
type Digits { pairs: List<u8> = [], size: Size = 0 }
  claim @pairs.size == (@size + 1) / 2

pub Heights is Bytes
pub Digits is Bytes

pub fn Heights.new() -> Heights { Heights {} }

pub fn Heights.get(self, pace: Int) -> Digit? {
  claim every run in @runs {
    if run.covers(pace) { result == @digits.get(run.first_digit + pace - run.start) }
  }

  claim if result is not none {
    any run in @runs { run.covers(pace) }
  }

  run = try @runs[..@runs_up_to(pace)].last()
  if pace - run.start >= run.size { return none }
  @digits.get(run.first_digit + (pace - run.start))
}

pub fn Heights.add(edit self, pace: Size, height: Digit) {
  proved require @get(pace) is none
  claim every other: Int {
    @get(other) == if other == pace { height } else { (old self).get(other) }
  }

  at = @runs_up_to(pace)
  if at > 0 and @runs[at - 1].leads_to(pace, @digits.size) {
    @runs[at - 1].size += 1
  } else {
    @runs.insert(at, Run { start: pace, size: 1, first_digit: @digits.size })
  }

  @digits.push(height)
}

// How many runs start at or before this pace.
fn Heights.runs_up_to(self, pace: Int) -> Size { @runs.partition_point(run => run.start <= pace) }

fn Run.leads_to(self, pace: Size, digit: Size) -> Bool {
  @start + @size == pace and @first_digit + @size == digit
}

fn Digits.get(self, at: Size) -> Digit {
  pair = @pairs[at / 2]
  if at % 2 == 0 { pair % 16 } else { pair / 16 }
}

fn Digits.push(edit self, digit: Digit) {
  claim @size == old @size + 1 and @get(old @size) == digit
  claim every at in 0..old @size { @get(at) == (old self).get(at) }

  if @size % 2 == 0 {
    @pairs.push(u8(digit))
  } else {
    @pairs[@size / 2] = @pairs[@size / 2] % 16 + 16 * u8(digit)
  }

  @size += 1
}

// What the claims mean

spec fn Run.covers(self, pace: Int) -> Bool { @start <= pace < @start + @size }
