// A hike, with the file that it's kept in, for the length of one `look` or `digits`.
import ./fraction { Digit }
import ./ground { Ground }
import ./hike { Hike }
import ./hike_file { HikeFile, Location, Version }
import ./next_survey
import ./outcome { Outcome }
import ./pace { Pace }
import ./survey { Stretch }
import ./trail { Trail }

// Known ground is read this many heights at a time, so that a long walk over it takes little
// memory.
pub const batch_size = 4096

pub type Keeper { pub readonly hike: Hike, file: HikeFile }
  // A command never moves the hiker.
  claim every method {
    @hike.pace == old @hike.pace and @hike.departures == old @hike.departures
  }

pub fn Keeper.open(location: Location) -> Keeper {
  claim if succeeds { result.is_saved() }

  (file, hike) = hike_file.open(location)
  Keeper { hike, file }
}

pub fn Keeper.create_if_missing(edit self) { @file.create_if_missing() }

pub fn Keeper.is_saved(self) -> Bool { @hike.changes == @file.saved_changes }

pub Keeper is Ground {
  fn surveyed(self) -> read Trail { @hike.trail }

  // A survey always changes the hike. If its save fails, that's tried again with the next stretch,
  // and by `finish`.
  fn learn(edit self, stretch: Stretch) {
    claim every at, height in stretch.heights { @hike.trail.height(stretch.start + at) == height }
    claim @is_saved() or HikeFile.save failed _

    @hike.learn(stretch)
    @file.save(Version(@hike)) catch _ {}
  }

  fn heights_from(
    edit self,
    start: Pace,
    count: Size,
    run_survey: fn(Pace, Size) -> Stretch,
  ) -> List<Digit> {
    claim result == @hike.trail.heights_from(start, min(count, batch_size))

    // It surveys just when `start` is in fog.
    claim (Keeper.learn called) == ((old @hike.trail).height(start) is none)

    if @hike.trail.height(start) is none {
      @learn(run_survey(start, next_survey.for_digits(@hike.trail, start, count)))
    }

    @hike.trail.heights_from(start, min(count, batch_size))
  }
}

pub fn Keeper.finish(edit self, outcome: Outcome) -> Outcome {
  claim @is_saved() or HikeFile.save failed _

  @file.finish(@hike, outcome)
}
