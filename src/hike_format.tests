import ./survey

// It has some of everything that a hike keeps.
fn sample() -> Hike {
  var hike = Hike()
  for pace in [1441, 911, 10_000_000_000_000] { hike.teleport(pace) }
  expect hike.go_back()
  hike.learn(survey.stretch_from(900))
  hike
}

test "a hike reads back with its pace, journal, teleports and ground" {
  var hike = decode(encode(sample())) else panic("it's sound")
  expect hike.pace == 911 and hike.journal.get(:bee) == 911 and hike.departures == [0, 1441]
  expect hike.trail.height(911) == 0xB and hike.wanted_survey(none, 10) is none
}

test "any altered bit is caught" {
  saved = encode(sample())
  for at in 0..saved.size {
    for bit in 0..8 {
      var altered = copy saved
      altered[at] ^= 1 << bit
      expect decode(altered) is none
    }
  }
}

test "a file that's cut short or added to is caught" {
  saved = encode(sample())
  for size in 0..saved.size { expect decode(saved[..size]) is none }
  expect decode(concat([saved, each("\n", "\0")])) is none and decode(saved + saved) is none
}

test "a forged hike can't have a sight where there is none" {
  var hike = Hike()
  hike.learn(survey.Stretch { start: 0, heights: [0xB, 0xE, 0xE, 0xE] })
  var body = bytes.encode(hike)
  at = body.find_bytes([0xEB, 0xEE]) else panic("each byte holds two heights")
  body[at] = 0xEA
  expect decode(header_for(body) + body) is none
}
