// What a hiker searches for. A sight is wherever the heights spell it, with 0 for O, 1 for I or L
// and 5 for S.
import ./trail { Trail }

pub table Sight | spelling: Str | emblem: Str {
  elf           | "E1F"         | "*<:)"
  ball          | "BA11"        | "(_)"
  sea           | "5EA"         | "~^~^~"
  leaf          | "1EAF"        | "<))-"
  mesa          | "FFF"         | "/‾‾\\"
  doe           | "D0E"         | "^(..)^"
  ice           | "1CE"         | "*.*"
  lake          | "000"         | "\\~~/"
  cafe          | "CAFE"        | "c[_]"
  bee           | "BEE"         | "-=8>"
  dodo          | "D0D0"        | "<(o )"
}

pub data Sighting { sight: Sight, start: Int }

pub fn Sighting.end(self) -> Int { @start + @sight.spelling.size }

// A sight that's partly in fog isn't there yet.
pub fn is_at(sight: Sight, start: Int, trail: Trail) -> Bool {
  every at, letter in sight.spelling.bytes {
    trail.height(start + at) is some(height) and letter.to_digit(16) == height
  }
}

// The sights that cover any of the paces from `first` to `last`.
pub fn between(first: Int, last: Int, trail: Trail) -> List<Sighting> {
  var found = List<Sighting>()
  for sight in Sight.all {
    for start in first - sight.spelling.size + 1..=last {
      if is_at(sight, start, trail) { found.push(Sighting { sight, start }) }
    }
  }

  found
}
