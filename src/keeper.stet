// A hike, with the file that it's kept in, for the length of one run.
import io
import ./fraction { Digit }
import ./hike { Hike }
import ./hike_file { HikeFile, Location, Version }
import ./outcome { Outcome }
import ./pace { Pace }
import ./survey { Stretch }

// Known ground is read this many heights at a time, so that a long walk over it takes little
// memory.
pub const batch_size = 4096

pub type Keeper { pub readonly hike: Hike, file: HikeFile }
  // A command never moves the hiker.
  claim every method {
    @hike.pace == old @hike.pace and @hike.departures == old @hike.departures
  }

pub fn Keeper.new(take hike: Hike, take file: HikeFile) -> Keeper { Keeper { hike, file } }

pub fn Keeper.open(location: Location) -> Keeper {
  claim if succeeds { result.is_saved() }

  (file, hike) = hike_file.open(location)
  Keeper { hike, file }
}

pub fn Keeper.create_if_missing(edit self) { @file.create_if_missing() }

pub fn Keeper.is_saved(self) -> Bool { @hike.changes == @file.saved_changes }

fn Keeper.save(edit self) {
  claim identical(@hike, old @hike) and succeeds == @is_saved()
  claim (HikeFile.save called) == not (old self).is_saved()
  claim fails == (HikeFile.save failed _)

  if not @is_saved() { @file.save(Version(@hike)) }
}

// If the save fails, it's tried again with the next stretch, and by `finish`.
pub fn Keeper.learn(edit self, stretch: Stretch) {
  claim every at, height in stretch.heights { @hike.trail.height(stretch.start + at) == height }
  claim @is_saved() or HikeFile.save failed _

  @hike.learn(stretch)
  @save() catch _ {}
}

// The next heights of a walk that has `count` paces to go.
pub fn Keeper.heights_from(
  edit self,
  start: Pace,
  count: Size,
  next_stretch: fn(Pace, Size) -> Stretch,
) -> List<Digit> {
  claim result == @hike.trail.heights_from(start, min(count, batch_size))

  // It surveys just when `start` is in fog.
  claim (Keeper.learn called) == ((old @hike.trail).height(start) is none)

  if @hike.trail.height(start) is none {
    @learn(next_stretch(start, @hike.trail.paces_to_clear(start, count)))
  }

  @hike.trail.heights_from(start, min(count, batch_size))
}

// Saves what's left, and returns how a run ends that would otherwise end with `outcome`.
pub fn Keeper.finish(edit self, outcome: Outcome) -> Outcome {
  claim result
    == if outcome is :success and HikeFile.save failed _ { :file_trouble } else { outcome }
  claim (io.report called) == (HikeFile.save failed _)
  claim @is_saved() or HikeFile.save failed _
  claim (HikeFile.save called) == (not (old self).is_saved() or HikeFile.is_lost returned true)

  // A run that exits with 0 has just saved its hike, or has just found it still in the file.
  claim if result is :success {
    @is_saved() and (HikeFile.save returned _ or HikeFile.is_lost returned false)
  }

  // Only a refused command line, which mustn't create a file, skips that check.
  claim (HikeFile.is_lost called) == ((old self).is_saved() and outcome is not :refused)

  if @is_saved() and (outcome is :refused or not @file.is_lost()) { return outcome }
  @file.save(Version(@hike)) catch trouble {
    unsaved: Outcome = if outcome is :success { :file_trouble } else { outcome }
    return unsaved.report("the hike is not saved: {trouble}")
  }

  outcome
}
