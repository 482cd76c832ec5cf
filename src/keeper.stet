// A hike, with the file that it's kept in, for the length of one run.
import io
import ./fraction { Digit }
import ./hike { Hike }
import ./hike_file { HikeFile, Location, Version }
import ./pace { Pace }
import ./survey { Stretch }

pub type Keeper { pub hike: Hike, pub file: HikeFile }

pub fn Keeper.open(location: Location) -> Keeper {
  (file, hike) = hike_file.open(location)
  Keeper { hike, file }
}

pub fn Keeper.save(edit self) {
  if @hike.changes != @file.saved_changes { @file.save(Version(@hike)) }
}

// If the save fails, it's tried again with the next stretch, and by `finish`.
pub fn Keeper.learn(edit self, stretch: Stretch) {
  @hike.learn(stretch)
  @save() catch _ {}
}

// The next heights of a walk that has `count` paces to go. It surveys only if `start` is in fog.
pub fn Keeper.heights_from(
  edit self,
  start: Pace,
  count: Size,
  next_stretch: fn(Pace, Size) -> Stretch,
) -> List<Digit> {
  if @hike.trail.height(start) is none {
    @learn(next_stretch(start, @hike.trail.paces_to_clear(start, count)))
  }

  @hike.trail.heights_from(start, count)
}

// Saves what's left, and returns the exit code of a run that would otherwise end with `code`.
pub fn Keeper.finish(edit self, code: u8) -> u8 {
  @save() catch trouble {
    return io.report(if code == 0 { 3 } else { code }, "pi-hike: the hike is not saved: {trouble}")
  }

  code
}
