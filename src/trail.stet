// The ground that has been surveyed so far, and where to survey next.
import bytes { Bytes }
import ./fraction { Digit }
import ./heights { Heights }
import ./pace { Pace, last_pace }
import ./survey { Stretch }

// A stretch is at least this long, even at the last pace, unless it meets a run of 0s or Fs.
pub const usual_stretch = 48

// A survey crosses at most this many known paces in a row. About 700 cost as much as a new survey.
const longest_crossing = 500

pub type Trail { heights: Heights = Heights(), surveyed_from: Set<Pace> = Set() }

pub Trail is Bytes

pub fn Trail.new() -> Trail { Trail {} }

// Returns none for ground that's still in fog.
pub fn Trail.height(self, pace: Int) -> Digit? { @heights.get(pace) }

// The heights from `start` to the first fog, or the first `most` of them.
pub fn Trail.heights_from(self, start: Pace, most: Size) -> List<Digit> {
  claim every at, height in result { @height(start + at) == height }
  claim result.size == most or (result.size < most and @height(start + result.size) is none)

  var known = List<Digit>()
  while known.size < most and @height(start + known.size) is some(height) { known.push(height) }
  known
}

// A letter for the height at each of the `count` paces from `start`, or a ? where it's in fog.
pub fn Trail.spell(self, start: Pace, count: Size) -> Text {
  claim result.size == count and @is_spelled_by(result, start, count)

  var letters = ""
  for pace in start..start + count {
    if @height(pace) is some(height) {
      letters.add(fraction.spell([height]))
    } else {
      letters.push('?')
    }
  }

  letters
}

// How many of the `count` paces from `start` the next survey should cover.
pub fn Trail.paces_to_clear(self, start: Pace, count: Size) -> Size {
  // However long the walk, choosing a survey looks no farther than a survey can reach.
  claim before Trail.height(_, pace) { start <= pace < start + survey.longest_stretch }

  // It covers the first pace if that's in fog, ends in fog, and crosses no long known stretch.
  claim result <= count and (result > 0 or count == 0 or @height(start) is not none)
  claim result == 0 or @height(start + result - 1) is none
  claim every from in start..start + result - longest_crossing {
    not @is_known(from, from + longest_crossing + 1)
  }

  // It leaves fog for another survey only beyond a long known stretch, or beyond its own reach.
  spec end = start + min(count, survey.most_paces(start))
  claim @is_known(start + result, min(start + result + longest_crossing + 1, end))

  var paces = 0
  for at in 0..min(count, survey.most_paces(start)) {
    if at - paces > longest_crossing { break }
    if @height(start + at) is none { paces = at + 1 }
  }

  paces
}

pub fn Trail.learn(edit self, stretch: Stretch) {
  // A height that's known is never changed or forgotten.
  claim every pace: Int {
    if (old self).height(pace) is some(known) { @height(pace) == known }
  }

  // The stretch is remembered, and nothing else is.
  claim every at, height in stretch.heights { @height(stretch.start + at) == height }
  claim every pace: Int {
    stretch.start <= pace < stretch.start + stretch.heights.size
      or @height(pace) == (old self).height(pace)
  }

  claim every pace: Pace {
    @surveyed_from.has(pace) == (pace == stretch.start or (old @surveyed_from).has(pace))
  }

  @surveyed_from.add(stretch.start)
  for at, height in stretch.heights {
    pace = stretch.start + at
    match @height(pace) {
      none => @heights.add(pace, height)
      some(known) => if known != height { panic("surveys disagree at pace {pace}") }
    }
  }
}

// Where to start a survey that clears the nearest fog within `reach` of `center`. Returns none once
// there's no fog there that a survey could clear.
pub fn Trail.next_survey(self, center: Pace, reach: u16) -> Pace? {
  // No survey is repeated, and none is needed where the ground is known.
  claim if result is some(start) { not @surveyed_from.has(start) }
  claim if every pace in center - reach..=center + reach { @height(pace) is not none } {
    result is none
  }

  claim if result is none { @is_explored(center, reach) }

  // It's aimed at some of that fog, and at the center's first.
  claim if result is some(start) {
    any pace in center - reach..=center + reach {
      @height(pace) is none and is_aimed_at(start, pace)
    }
  }

  claim @is_settled(center) or (result is some(start) and is_aimed_at(start, center))

  // A stretch is placed so that little of it is likely to be known already.
  if @survey_for(center, lead: usual_stretch / 2) is some(start) { return start }
  for distance in 1..=Int(reach) {
    if @survey_for(center + distance, lead: 0) is some(start) { return start }
    if @survey_for(center - distance, lead: usual_stretch - 1) is some(start) { return start }
  }

  none
}

// Starts `lead` paces early. If that stretch fell short, starts at the pace itself, and if even
// that left it in doubt, it stays in fog.
fn Trail.survey_for(self, position: Int, lead: Size) -> Pace? {
  proved require lead < usual_stretch
  claim if result is none { @is_settled(position) }
  claim if result is some(start) { @height(position) is none and is_aimed_at(start, position) }

  pace = try Pace.of(position)
  if @height(pace) is not none { return none }

  early = Pace(max(pace - lead, 0))
  if not @surveyed_from.has(early) { return early }
  if not @surveyed_from.has(pace) { return pace }
  none
}

// Runs surveys until the fog within `reach` of `center` has cleared, and reports each as it ends.
pub fn Trail.explore(edit self, center: Pace, reach: u16, report: fn(Stretch)) {
  claim @remembers(old self) and @is_explored(center, reach)

  // If the surveys describe the same land as the trail did, the trail still does.
  claim every land: List<Digit> {
    if (old self).describes(land) and surveys_describe(land) { @describes(land) }
  }

  if @opening_survey(center, reach) is some((first, paces)) {
    stretch = survey.run_to_cover(first, paces)
    @learn(stretch)
    report(stretch)
  }

  while @next_survey(center, reach) is some(start) {
    stretch = survey.run(start)
    @learn(stretch)
    report(stretch)
  }
}

// The start and the length of one survey for all the fog within `reach` of `center`, as a walk
// would choose it. Returns none if there's no such fog, or it's better left to `next_survey`.
fn Trail.opening_survey(self, center: Pace, reach: u16) -> (Pace, Size)? {
  var at = max(center - reach, 0)
  while at <= center + reach and @survey_for(at, lead: 0) is none { at += 1 }
  if at > center + reach { return none }
  paces = @paces_to_clear(Pace(at), center + reach + 1 - at)

  // From the edge of known ground, a survey that also clears the way ahead takes little longer.
  if @height(center) is not none and @next_survey(center, reach) is some(start) {
    if start <= at and at + paces <= start + usual_stretch { return none }
  }

  (Pace(at), paces)
}

// What the claims mean

pub spec fn Trail.remembers(self, earlier: Trail) -> Bool {
  every pace: Int {
    if earlier.height(pace) is some(known) { @height(pace) == known }
  }
}

spec fn Trail.is_known(self, from: Int, end: Int) -> Bool {
  every pace in from..end { @height(pace) is not none }
}

// A pace on the trail is in fog only if its own survey left it in doubt.
pub spec fn Trail.is_settled(self, position: Int) -> Bool {
  if 0 <= position <= last_pace {
    @height(position) is not none or @surveyed_from.has(position)
  } else {
    true
  }
}

pub spec fn Trail.is_explored(self, center: Int, reach: Int) -> Bool {
  every position in center - reach..=center + reach { @is_settled(position) }
}

pub spec fn Trail.is_spelled_by(self, text: [u8], start: Int, count: Int) -> Bool {
  every pace in start..start + count {
    text.get(pace - start)
      == if @height(pace) is some(height) { fraction.letter_for(height) } else { u8('?') }
  }
}

pub spec fn is_aimed_at(start: Int, pace: Int) -> Bool { start <= pace < start + usual_stretch }

spec fn Trail.describes(self, land: [Digit]) -> Bool {
  every pace: Int {
    if @height(pace) is some(height) { land.get(pace) == height }
  }
}

spec fn surveys_describe(land: [Digit]) -> Bool {
  (every survey.run_to_cover returned stretch { is_part_of(stretch, land) })
    and every survey.run returned stretch { is_part_of(stretch, land) }
}

spec fn is_part_of(stretch: Stretch, land: [Digit]) -> Bool {
  every pace in stretch.start..stretch.start + stretch.heights.size {
    land.get(pace) == stretch.heights[pace - stretch.start]
  }
}
