// The `digits` command, which prints the heights along a walk.
import io
import ./fraction { Digit }
import ./ground { Ground, Scratch }
import ./keeper { Keeper, batch_size }
import ./outcome { Outcome }
import ./pace { Pace, last_pace }
import ./place
import ./survey { Stretch }
import ./trail { Trail }

pub type Count = Int where it >= 1

// The paces that `digits` prints, all of which are on the trail.
pub type Walk { pub readonly start: Pace, pub readonly count: Count }
  where count - 1 <= last_pace - start

pub fn Walk.new(start: Pace, count: Count) -> Walk {
  claim fails == (start + count - 1 > last_pace)
  claim if succeeds { result.start == start and result.count == count }

  if count - 1 > last_pace - start { fail place.Refusal.past_end }
  Walk { start, count }
}

pub fn print(
  walk: Walk,
  edit ground: any Ground,
  run_survey: fn(Pace, Size) -> Stretch,
) -> Outcome {
  spec start = walk.start
  spec count = walk.count

  // Whatever land the surveys describe, what's printed is that land from `start` onward.
  claim every land: List<Digit> {
    if succeeds and surveys_describe(land) {
      io.printed() is some(out) and spells(out, min(out.size, count), land, start)
    }
  }

  // It fails only for lost output, which always stops it, before another survey.
  claim if fails { io.write_stdout failed _ }
  claim every io.write_stdout failed lost { fails io.Error(e) and e.reason == lost.reason }
  claim before heights_from(_, _, _, _) { not io.write_stdout failed _ }

  // Otherwise it's cut short only where a survey found no height.
  claim if succeeds {
    io.printed() is some(out)
      and if result is :success {
        out.size == count + 1 and out[count] == '\n'
      } else {
        result is :in_doubt and out.size < count
      }
  }

  claim if succeeds and result is not :success {
    last heights_from returned heights and heights.is_empty()
  }

  end = walk.start + walk.count
  var at = walk.start
  while at < end {
    invariant start <= at <= end and io.printed() is some(out) and out.size == at - start
    invariant every land: List<Digit> {
      if surveys_describe(land) {
        io.printed() is some(out) and spells(out, at - start, land, start)
      }
    }

    heights = heights_from(at, end - at, edit ground, run_survey)
    if heights.is_empty() {
      return Outcome.in_doubt.report("rounding leaves the height at pace {at} in doubt")
    }

    io.write_stdout(fraction.spell(heights))
    at += heights.size
  }

  io.write_stdout("\n")
  :success
}

// A claim can't ask about the calls of a trait's member, so the claims above ask about this.
fn heights_from(
  start: Pace,
  count: Size,
  edit ground: any Ground,
  run_survey: fn(Pace, Size) -> Stretch,
) -> List<Digit> {
  claim result.size <= count
  claim last Keeper.heights_from(_, start, count, _) returned result
    or last Scratch.heights_from(_, start, count, _) returned result

  ground.heights_from(start, count, run_survey)
}

// A `?` isn't a height, so a line that has one can't exit with 0.
pub fn print_known(walk: Walk, trail: Trail) -> Outcome {
  spec start = walk.start
  spec count = walk.count

  // It prints one character for each pace: its height if the trail has it, and otherwise a `?`.
  claim if succeeds {
    io.printed() is some(out)
      and out.size == count + 1
      and trail.is_spelled_by(out, start, count)
      and out[count] == '\n'
  }

  claim if succeeds {
    result
      == if every pace in start..start + count { trail.height(pace) is not none } {
        :success
      } else {
        :in_fog
      }
  }

  // It fails only for lost output, which always stops it.
  claim if fails { io.write_stdout failed _ }
  claim every io.write_stdout failed lost { fails io.Error(e) and e.reason == lost.reason }

  end = walk.start + walk.count
  var at = walk.start, has_fog = false
  while at < end {
    invariant start <= at <= end
      and io.printed() is some(out)
      and out.size == at - start
      and trail.is_spelled_by(out, start, at - start)

    letters = trail.spell(at, min(end - at, batch_size))
    io.write_stdout(letters)
    has_fog = has_fog or letters.has('?')
    at += letters.size
  }

  io.write_stdout("\n")
  if has_fog { Outcome.in_fog.report("the paces marked ? are still in fog") } else { :success }
}

// What the claims mean

spec fn surveys_describe(land: [Digit]) -> Bool {
  every heights_from(start, _, _, _) returned heights {
    every at, height in heights { land.get(start + at) == height }
  }
}

spec fn spells(text: [u8], count: Int, land: [Digit], start: Int) -> Bool {
  every at in 0..count {
    land.get(start + at) is some(height) and text.get(at) == fraction.letter_for(height)
  }
}
