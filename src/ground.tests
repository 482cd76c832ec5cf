import ./made_up
import ./reference

type NearPace = Int where 0 <= it <= 300
type Visits = List<NearPace> where it.size <= 6

test "the ground is pi, in whatever order it's explored" (visits: Visits) {
  pi = reference.machin_digits(400)
  var scratch = Scratch()
  for center in visits {
    explore(edit scratch, center, 30)
    expect every pace in max(center - 30, 0)..=center + 30 {
      scratch.trail.height(pace) is not none
    }
  }

  for pace in -100..1000 {
    if scratch.trail.height(pace) is some(height) { expect pi[pace].to_digit(16) == height }
  }
}

// Ground that also lists its surveys.
type Logbook { trail: Trail, surveys: List<Stretch> = [] }

Logbook is Ground {
  fn surveyed(self) -> read Trail { @trail }

  fn learn(edit self, stretch: Stretch) {
    @trail.learn(stretch)
    @surveys.push(stretch)
  }

  fn heights_from(
    edit self,
    _start: Pace,
    _count: Size,
    _run_survey: fn(Pace, Size) -> Stretch,
  ) -> List<Digit> {
    panic("a look isn't a walk")
  }
}

// Explores 12 paces to each side, as `look` does.
fn Trail.surveys_to_look(edit self, center: Pace) -> List<Stretch> {
  var logbook = Logbook { trail: self }
  explore(edit logbook, center, 12)
  self = logbook.trail
  logbook.surveys
}

test "a little known ground underfoot doesn't cost a second survey" {
  var trail = Trail()
  trail.learn(survey.run_to_cover(1440, 1))
  expect trail.surveys_to_look(1440).size == 1
}

type PatchStart = Int where 40 <= it <= 115
type PatchSize = Int where 1 <= it <= 25
type Patches = List<(PatchStart, PatchSize)> where it.size <= 5

fn patched(patches: [(PatchStart, PatchSize)]) -> Trail {
  pi = reference.machin_digits(140)
  var trail = Trail()
  for (start, size) in patches { trail.learn(made_up.spelled(start, pi[start..start + size])) }
  trail
}

test "whatever ground is known, a look takes one survey, or none if there's no fog" (
  patches: Patches,
) {
  var trail = patched(patches)
  has_fog = trail.heights_from(88, 25).size < 25
  expect trail.surveys_to_look(100).size == if has_fog { 1 } else { 0 }
  expect trail.heights_from(88, 25).size == 25
}

test "a look takes one survey where an earlier, shorter one began just where the game's would" {
  var trail = patched([(52, 5), (100, 20)])
  expect trail.surveys_to_look(100).size == 1
}

test "a look from the edge of known ground clears the way ahead too" {
  (patch, ahead) = each(((80, 25), 125), ((95, 25), 75))
  var trail = patched([patch])
  expect trail.surveys_to_look(100).size == 1 and trail.surveys_to_look(ahead).is_empty()
}
