// The game's state and rules. This module knows nothing about the screen or about tasks.
import ./pace { Pace, last_pace }
import ./sights { Sight }
import ./survey { Stretch }
import ./trail { Trail, usual_stretch }

pub table Direction | paces: Int {
  west              | -1
  east              | 1
}

pub type Hike {
  pub readonly pace: Pace = 0,
  pub readonly trail: Trail = Trail(),
  // Where each teleport left from, with the latest last.
  pub readonly departures: List<Pace> = [],
  // Where each sight starts, at the place where the hiker first stood on one.
  pub readonly journal: Map<Sight, Int> = Map(),
}

pub fn Hike.new() -> Hike { Hike {} }

// Returns false, and stays put, if that way is in fog or off the trail.
pub fn Hike.step(edit self, direction: Direction) -> Bool {
  spec ahead = (old @pace) + direction.paces
  claim result == (0 <= ahead <= last_pace and @trail.height(ahead) is not none)
  claim @pace == if result { ahead } else { old @pace }
  claim identical(@trail, old @trail)

  next = Pace.of(@pace + direction.paces) else return false
  if @trail.height(next) is none { return false }
  @pace = next
  @look_underfoot()
  true
}

pub fn Hike.teleport(edit self, destination: Pace) {
  claim @pace == destination
  claim identical(@trail, old @trail)

  if destination != @pace { @departures.push(@pace) }
  @pace = destination
  @look_underfoot()
}

// Undoes the latest teleport. Returns false if there's none left to undo.
pub fn Hike.go_back(edit self) -> Bool {
  claim result == not (old @departures).is_empty()
  claim @pace == ((old @departures).last() else old @pace)
  claim identical(@trail, old @trail)

  @pace = @departures.pop() else return false
  @look_underfoot()
  true
}

pub fn Hike.learn(edit self, stretch: Stretch) {
  claim @pace == old @pace

  @trail.learn(stretch)
  @look_underfoot()
}

fn Hike.look_underfoot(edit self) {
  for sighting in sights.between(@pace, @pace, @trail) {
    if not @journal.has(sighting.sight) { @journal[sighting.sight] = sighting.start }
  }
}

pub fn Hike.sights_left(self) -> List<Sight> { Sight.all.filter(sight => not @journal.has(sight)) }

// Where the survey that should be running starts, to clear the fog within `reach` of the hiker.
pub fn Hike.wanted_survey(self, running: Pace?, reach: u16) -> Pace? {
  if running is some(start) and @is_worth_finishing(start, reach) { return start }
  @trail.next_survey(@pace, reach)
}

// A far survey takes a long time, so a few steps back and forth mustn't start it all over.
fn Hike.is_worth_finishing(self, start: Pace, reach: u16) -> Bool {
  margin = if @trail.height(@pace) is none { 0 } else { Int(reach) + usual_stretch }
  start - margin <= @pace < start + usual_stretch + margin
}
