// Where `look` and `digits` get their heights, and where their surveys go. That's a Keeper if they
// were given a hike, and otherwise a Scratch, which has no file to save to.
import ./fraction { Digit }
import ./next_survey
import ./pace { Pace }
import ./survey { Stretch }
import ./trail { Trail }

pub trait Ground {
  surveyed(self) -> read Trail
  learn(edit self, stretch: Stretch)

  // The next heights of a walk that has `count` paces to go. There are none if `start` is in doubt.
  // No such pace is known, so tests pass in surveys of their own.
  heights_from(
    edit self,
    start: Pace,
    count: Size,
    run_survey: fn(Pace, Size) -> Stretch,
  ) -> List<Digit>
}

pub type Scratch { trail: Trail = Trail() }

pub fn Scratch.new() -> Scratch { Scratch {} }

pub Scratch is Ground {
  fn surveyed(self) -> read Trail { @trail }
  fn learn(edit self, stretch: Stretch) { @trail.learn(stretch) }

  // A walk never comes back, so its heights aren't remembered, and a long one takes little memory.
  fn heights_from(
    edit self,
    start: Pace,
    count: Size,
    run_survey: fn(Pace, Size) -> Stretch,
  ) -> List<Digit> {
    claim result == run_survey(start, count).heights.first_items(count)

    run_survey(start, count).heights.first_items(count)
  }
}

// Runs surveys until the fog within `reach` of `center` has cleared.
pub fn explore(edit ground: any Ground, center: Pace, reach: u16) {
  claim ground.surveyed().remembers((old ground).surveyed())
  claim ground.surveyed().is_explored(center, reach)

  // If the surveys describe the same land as the ground did, the ground still does.
  claim every land: List<Digit> {
    if describes((old ground).surveyed(), land) and surveys_describe(land) {
      describes(ground.surveyed(), land)
    }
  }

  while next_survey.for_look(ground.surveyed(), center, reach) is some(choice) {
    invariant ground.surveyed().remembers((old ground).surveyed())

    ground.learn(choice.run())
  }
}

// What the claims mean

spec fn describes(trail: Trail, land: [Digit]) -> Bool {
  every pace: Int {
    if trail.height(pace) is some(height) { land.get(pace) == height }
  }
}

spec fn surveys_describe(land: [Digit]) -> Bool {
  (every survey.run_to_cover returned stretch { is_part_of(stretch, land) })
    and every survey.run returned stretch { is_part_of(stretch, land) }
}

spec fn is_part_of(stretch: Stretch, land: [Digit]) -> Bool {
  every pace in stretch.start..stretch.start + stretch.heights.size {
    land.get(pace) == stretch.heights[pace - stretch.start]
  }
}
