import ./made_up { flat }
import ./reference

const reach: u16 = 12

fn Hike.wait_for_surveys(edit self) {
  while @wanted_survey(none, reach) is some(start) { @learn(survey.run(start)) }
}

test "a hiker can't step into fog, or behind the trailhead" {
  var hike = Hike()
  expect not hike.step(:east)
  hike.wait_for_surveys()
  expect not hike.step(:west) and hike.step(:east) and hike.pace == 1
}

test "going back retraces the teleports, to ground that needs no survey" {
  var hike = Hike()
  hike.wait_for_surveys()
  for destination in [500, 500, 9000] { hike.teleport(destination) }
  expect hike.go_back() and hike.pace == 500
  expect hike.go_back() and hike.pace == 0 and hike.wanted_survey(none, reach) is none
  expect not hike.go_back()
}

test "a survey outlasts a few steps away from it, but not a teleport" {
  var hike = Hike()
  hike.teleport(1000)
  expect hike.wanted_survey(976, reach) == 976
  hike.learn(flat(976, 50))
  expect hike.wanted_survey(1026, reach) == 1026
  hike.teleport(1090)
  expect hike.wanted_survey(1026, reach) == 1066
}

type NearPace = Int where 0 <= it <= 300
type Move = walk(Direction, u8) | teleport(NearPace) | back
type Moves = List<Move> where it.size <= 6

test "the ground underfoot is pi, however the hiker got there" (moves: Moves) {
  pi = reference.machin_digits(700)
  var hike = Hike(), expected = 0, departures = List<Int>()
  for move in moves {
    match move {
      :walk(direction, paces) => for _ in 0..paces % 64 {
        hike.wait_for_surveys()
        _ = hike.step(direction)
        expected = if direction is :east { expected + 1 } else { max(expected - 1, 0) }
      }
      :teleport(destination) => {
        hike.teleport(destination)
        if destination != expected { departures.push(expected) }
        expected = destination
      }
      :back => {
        _ = hike.go_back()
        expected = departures.pop() else expected
      }
    }

    hike.wait_for_surveys()
    expect hike.pace == expected and hike.trail.height(expected) == pi[expected].to_digit(16)
  }
}

test "a sight goes in the journal when the hiker stands on it, and stays as first found" {
  var hike = Hike()
  hike.teleport(1440)
  hike.wait_for_surveys()
  expect hike.journal.is_empty()
  expect hike.step(:east) and hike.journal.get(:elf) == 1441

  // There is another elf here.
  hike.teleport(747)
  hike.wait_for_surveys()
  expect hike.journal.get(:elf) == 1441 and not hike.sights_left().has(:elf)
}

test "a sight counts wherever it is, with or without a rumor" {
  var hike = Hike()
  hike.teleport(912)
  expect hike.journal.is_empty()
  hike.wait_for_surveys()
  expect hike.journal == Map.of_pairs([(Sight.bee, 911)])
}
