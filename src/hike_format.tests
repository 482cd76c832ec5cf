import codec
import ./survey

// It has some of everything that a hike keeps.
fn sample() -> Hike {
  var hike = Hike()
  for pace in [1441, 911, 10_000_000_000_000] { hike.teleport(pace) }
  expect hike.go_back()
  hike.learn(survey.run(900))
  hike
}

test "a hike reads back with its pace, journal, teleports and ground" {
  var hike = decode(encode(sample())) else panic("it's sound")
  expect hike.pace == 911 and hike.journal.get(:bee) == 911 and hike.departures == [0, 1441]
  expect hike.trail.height(911) == 0xB and hike.wanted_survey(none, 10) is none
}

// A real game wrote this, after teleporting to pace 1,441 and then to 64.
const earlier_file =
  "70692d68696b650a9f0000000000000017b7fb3dcc5cef7685bd07161fb922ff9e63ece9020000a105828e04"
    + "4c208292b609f782fcbefcfa585123346f8a88a503d81313892a0e737043a404392822993fd10028fe9ae84c"
    + "8e4c5f7563592bb7b0cb5ac8e8f1af53bdf810a110f03a9df82d81b348fa6c8c492528e136d81073b75e64c6"
    + "3fe4096ccca00c18a1a3030e18f461fcfa0000183d1879183d1828183d198905183c63001989051828184062"
    + "c0ae1119a10505"

test "a hike that an earlier version saved still opens" {
  hike = decode(codec.from_hex(earlier_file) else panic("it's hex")) else panic("it's sound")
  expect hike.pace == 64 and hike.journal.get(:elf) == 1441 and hike.departures == [0, 1441]
  expect hike.trail.heights_from(0, 4) == [3, 2, 4, 3] and hike.trail.height(64) == 9
}

test "any altered bit is caught" {
  saved = encode(sample())
  for at in 0..saved.size {
    for bit in 0..8 {
      var altered = copy saved
      altered[at] ^= 1 << bit
      expect decode(altered) is none
    }
  }
}

test "a file that's cut short or added to is caught" {
  saved = encode(sample())
  for size in 0..saved.size { expect decode(saved[..size]) is none }
  expect decode(concat([saved, each("\n", "\0")])) is none and decode(saved + saved) is none
}

test "a forged hike can't have a sight where there is none" {
  var hike = Hike()
  hike.learn(survey.Stretch { start: 0, heights: [0xB, 0xE, 0xE, 0xE] })
  var body = bytes.encode(hike)
  at = body.find_bytes([0xEB, 0xEE]) else panic("each byte holds two heights")
  body[at] = 0xEA
  expect decode(header_for(body) + body) is none
}
