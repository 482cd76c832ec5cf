// The game's state and rules. This module knows nothing about the screen or about tasks.
import bytes { Bytes }
import ./next_survey { is_aimed_at, usual_stretch }
import ./pace { Pace, last_pace }
import ./sights { Sight, Sighting }
import ./survey { Stretch }
import ./trail { Trail }

pub table Direction | paces: Int {
  west              | -1
  east              | 1
}

pub type Hike {
  pub readonly pace: Pace = 0,
  pub readonly trail: Trail = Trail(),
  // Where each teleport left from, with the latest last.
  pub readonly departures: List<Pace> = [],
  // Where each sight starts, at the place where the hiker first stood on one.
  pub readonly journal: Map<Sight, Int> = Map(),
  // This shows whether there's anything new to save, with no need for a copy to compare.
  pub readonly changes: Size = 0,
}
  // Each sight in the journal is where it says, and none that's underfoot is missing. Both are
  // tested of a hike that's read from a file, so they go over no more than its own paces.
  claim every sight, start in @journal { sights.is_spelled(sight.spelling, start, @trail) }
  claim every sight in Sight.all {
    every start in @pace - sight.spelling.size + 1..@pace + 1 {
      if sights.is_spelled(sight.spelling, start, @trail) { @journal.has(sight) }
    }
  }
  claim every method { @trail.remembers(old @trail) }
  claim every method { adds_only_underfoot(old @journal, @journal, @pace, @trail) }
  claim every method { @changes > old @changes or identical(self, old self) }

pub Hike is Bytes { is_saved = true }

pub fn Hike.new() -> Hike { Hike {} }

// Returns false, and stays put, if that way is in fog or off the trail.
pub fn Hike.step(edit self, direction: Direction) -> Bool {
  spec ahead = (old @pace) + if direction is :east { 1 } else { -1 }
  claim result == (0 <= ahead <= last_pace and @trail.height(ahead) is not none)
  claim @pace == if result { ahead } else { old @pace }
  claim @departures == old @departures
  claim identical(@trail, old @trail)

  next = Pace.of(@pace + direction.paces) else return false
  if @trail.height(next) is none { return false }
  @pace = next
  @changes += 1
  look_underfoot(edit @journal, @pace, @trail)
  true
}

pub fn Hike.teleport(edit self, destination: Pace) {
  claim @pace == destination
  claim @departures
    == if destination == old @pace { old @departures } else { old @departures + [old @pace] }
  claim identical(@trail, old @trail)

  if destination == @pace { return }
  @departures.push(@pace)
  @pace = destination
  @changes += 1
  look_underfoot(edit @journal, @pace, @trail)
}

// Undoes the latest teleport. Returns false if there's none left to undo.
pub fn Hike.go_back(edit self) -> Bool {
  claim result == not (old @departures).is_empty()
  claim @pace == ((old @departures).last() else old @pace)
  claim old @departures == if result { @departures + [@pace] } else { @departures }
  claim identical(@trail, old @trail)

  @pace = @departures.pop() else return false
  @changes += 1
  look_underfoot(edit @journal, @pace, @trail)
  true
}

pub fn Hike.learn(edit self, stretch: Stretch) {
  claim @pace == old @pace
  claim @departures == old @departures

  // The trail gets each height at its own pace, and nothing else.
  claim every at, height in stretch.heights { @trail.height(stretch.start + at) == height }
  claim every pace: Int {
    stretch.start <= pace < stretch.start + stretch.heights.size
      or @trail.height(pace) == (old @trail).height(pace)
  }

  @trail.learn(stretch)
  @changes += 1
  look_underfoot(edit @journal, @pace, @trail)
}

fn look_underfoot(edit journal: Map<Sight, Int>, pace: Pace, trail: Trail) {
  claim has_all_underfoot(journal, pace, trail)
  claim adds_only_underfoot(old journal, journal, pace, trail)

  sightings = sights.between(pace, pace, trail)
  for sighting in sightings {
    if not journal.has(sighting.sight) { journal[sighting.sight] = sighting.start }
  }
}

pub fn Hike.sights_left(self) -> List<Sight> { Sight.all.filter(sight => not @journal.has(sight)) }

// Where the survey that should be running starts, to clear the fog within `reach` of the hiker.
pub fn Hike.wanted_survey(self, running: Pace?, reach: u16) -> Pace? {
  claim if result is none { @trail.is_explored(@pace, reach) }

  // A new survey is never a repeat, and is aimed at fog that's in reach.
  claim result == running or result == next_survey.for_game(@trail, @pace, reach)

  // A hiker in fog waits for no ground but their own, and its survey isn't started over.
  claim @trail.is_settled(@pace) or (result is some(start) and is_aimed_at(start, @pace))
  claim if running is some(start) and is_aimed_at(start, @pace) { result == running }

  if running is some(start) and @is_worth_finishing(start, reach) { return start }
  next_survey.for_game(@trail, @pace, reach)
}

// A far survey takes a long time, so a few steps back and forth mustn't start it all over.
fn Hike.is_worth_finishing(self, start: Pace, reach: u16) -> Bool {
  margin = if @trail.height(@pace) is none { 0 } else { Int(reach) + usual_stretch }
  start - margin <= @pace < start + usual_stretch + margin
}

// What the claims mean

spec fn has_all_underfoot(journal: Map<Sight, Int>, pace: Int, trail: Trail) -> Bool {
  every sight: Sight, start: Int {
    if Sighting { sight, start }.is_seen(pace, pace, trail) { journal.has(sight) }
  }
}

// An entry is never changed or lost, and a new one is for a sight that the hiker stands on.
spec fn adds_only_underfoot(
  was: Map<Sight, Int>,
  now: Map<Sight, Int>,
  pace: Int,
  trail: Trail,
) -> Bool {
  (every sight, start in was { now.get(sight) == start }) and every sight, start in now {
    was.has(sight) or Sighting { sight, start }.is_seen(pace, pace, trail)
  }
}
