import system { FakeDisk }
import ./made_up { flat }
import ./survey

with Fs, Disk, FileInfo, FileControl = FakeDisk.new()

// This far out, each survey takes seconds.
const far = 10_000_000_000

// Walks `count` paces from `far`, and returns the start and the length of each survey.
fn surveys_on_walk(hike: Hike, count: Size) -> List<(Int, Int)> {
  var keeper = Keeper { hike, file: hike_file.open(hike_file.locate("my.hike")).0 }
  var surveys = List<(Int, Int)>(), at = far
  while at < far + count {
    at += keeper.heights_from(at, far + count - at, (start, paces) => {
      stretch = flat(start, min(paces, survey.most_paces(start)))
      surveys.push((start, stretch.heights.size))
      stretch
    }).size
  }

  surveys
}

test "a walk surveys just the fog on each side of a long known stretch" {
  var hike = Hike()
  hike.learn(flat(far + 20, 3900))
  expect surveys_on_walk(hike, 3960) == [(far, 20), (far + 3920, 40)]
}

test "a survey crosses 500 known paces on its way to more fog, but not 501" {
  (known, expected): (Size, List<(Int, Int)>) =
    each((500, [(far, 1000)]), (501, [(far, 20), (far + 521, 479)]))
  var hike = Hike()
  hike.learn(flat(far + 20, known))
  expect surveys_on_walk(hike, 1000) == expected
}

test "a survey doesn't go into known ground unless it can reach the fog beyond" {
  var hike = Hike()
  hike.learn(flat(far + 3900, 400))
  expect surveys_on_walk(hike, 4400) == [(far, 3900), (far + 4300, 100)]
}
