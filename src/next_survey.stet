// Chooses what to survey next, with one function for each of the game, `digits` and `look`. The
// game's surveys all have the usual width, and a command's are as wide as what it prints.
import ./pace { Pace }
import ./survey { Stretch }
import ./trail { Trail }

// A survey of the usual width gives at least this many heights, even at the last pace, unless it
// meets a run of 0s or Fs. A narrower one gives fewer.
pub const usual_stretch = 48

// A survey crosses at most this many known paces in a row. About 700 cost as much as a new survey.
const longest_crossing = 500

// Where to start a survey that clears the nearest fog within `reach` of `center`. Returns none once
// there's no fog there that a survey could clear.
pub fn for_game(trail: Trail, center: Pace, reach: u16) -> Pace? {
  // No survey is repeated, and none is needed where the ground is known.
  claim if result is some(start) { not trail.was_surveyed_from(start) }
  claim if every pace in center - reach..=center + reach { trail.height(pace) is not none } {
    result is none
  }

  claim if result is none { trail.is_explored(center, reach) }

  // It's aimed at some of that fog, and at the center's first.
  claim if result is some(start) {
    any pace in center - reach..=center + reach {
      trail.height(pace) is none and is_aimed_at(start, pace)
    }
  }

  claim trail.is_settled(center) or (result is some(start) and is_aimed_at(start, center))

  // A stretch is placed so that little of it is likely to be known already.
  if start_for(trail, center, lead: usual_stretch / 2) is some(start) { return start }
  for distance in 1..=Int(reach) {
    if start_for(trail, center + distance, lead: 0) is some(start) { return start }
    if start_for(trail, center - distance, lead: usual_stretch - 1) is some(start) { return start }
  }

  none
}

// Starts `lead` paces early. If that stretch fell short, starts at the pace itself, and if even
// that left it in doubt, it stays in fog.
fn start_for(trail: Trail, position: Int, lead: Size) -> Pace? {
  proved require lead < usual_stretch
  claim if result is none { trail.is_settled(position) }
  claim if result is some(start) {
    trail.height(position) is none and is_aimed_at(start, position)
  }

  pace = try Pace.of(position)
  if trail.height(pace) is not none { return none }

  early = Pace(max(pace - lead, 0))
  if not trail.was_surveyed_from(early) { return early }
  if not trail.was_surveyed_from(pace) { return pace }
  none
}

// How many of the `count` paces from `start` the next survey of a walk should cover.
pub fn for_digits(trail: Trail, start: Pace, count: Size) -> Size {
  // However long the walk, choosing a survey looks no farther than a survey can reach.
  claim before Trail.height(_, pace) { start <= pace < start + survey.longest_stretch }

  // It covers the first pace if that's in fog, ends in fog, and crosses no long known stretch.
  claim result <= count and (result > 0 or count == 0 or trail.height(start) is not none)
  claim result == 0 or trail.height(start + result - 1) is none
  claim every from in start..start + result - longest_crossing {
    not trail.is_known(from, from + longest_crossing + 1)
  }

  // It leaves fog for another survey only beyond a long known stretch, or beyond its own reach.
  spec end = start + min(count, survey.most_paces(start))
  claim trail.is_known(start + result, min(start + result + longest_crossing + 1, end))

  var paces = 0
  for at in 0..min(count, survey.most_paces(start)) {
    if at - paces > longest_crossing { break }
    if trail.height(start + at) is none { paces = at + 1 }
  }

  paces
}

pub type Choice = as_game(start: Pace) | as_digits(start: Pace, paces: Size)

pub fn Choice.run(self) -> Stretch {
  match self {
    :as_game(start) => survey.run(start)
    :as_digits(start, paces) => survey.run_to_cover(start, paces)
  }
}

// One survey for all the fog within `reach` of `center`. Returns none once there's no fog there
// that a survey could clear.
pub fn for_look(trail: Trail, center: Pace, reach: u16) -> Choice? {
  claim if result is none { trail.is_explored(center, reach) }

  start = try for_game(trail, center, reach)
  first = first_to_clear(trail, center, reach) else return :as_game(start)
  paces = for_digits(trail, first, center + reach + 1 - first)

  // From the edge of known ground the game's survey takes little longer, and clears the way ahead.
  is_enough = start <= first and first + paces <= start + usual_stretch
  if is_enough and trail.height(center) is not none {
    :as_game(start)
  } else {
    :as_digits(first, paces)
  }
}

// The westmost fog within `reach` of `center` that hasn't had a survey of its own.
fn first_to_clear(trail: Trail, center: Pace, reach: u16) -> Pace? {
  for position in center - reach..=center + reach {
    if start_for(trail, position, lead: 0) is some(pace) { return pace }
  }

  none
}

// What the claims mean

pub spec fn is_aimed_at(start: Int, pace: Int) -> Bool { start <= pace < start + usual_stretch }
