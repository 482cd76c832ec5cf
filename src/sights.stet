// What a hiker searches for. A sight is wherever the heights spell it, with 0 for O, 1 for I or L
// and 5 for S. Its rumor leads to within 50 paces of one such place.
import ./trail { Trail }

pub table Sight | spelling: Str | emblem: Str | rumor: Str {
  elf           | "E1F"         | "*<:)"      | "An elf waits just east of the number of minutes in a day."
  ball          | "BA11"        | "(_)"       | "Euler lost a ball a little west of a thousand times e."
  sea           | "5EA"         | "~^~^~"     | "A sea lies a fair walk west of Ramanujan's taxicab number."
  leaf          | "1EAF"        | "<))-"      | "A leaf blew a little east of Pascal's row with a 6 in the middle."
  mesa          | "FFF"         | "/‾‾\\"     | "Three Fs make a mesa, just east of five to the sixth."
  doe           | "D0E"         | "^(..)^"    | "A doe grazes a little west of the first power of two past 100,000."
  ice           | "1CE"         | "*.*"       | "There's ice a little west of the last Fibonacci number below a million."
  lake          | "000"         | "\\~~/"     | "Three zeros make a lake, a little west of a million times pi."
  cafe          | "CAFE"        | "c[_]"      | "A cafe is open a little west of the cube of eleven seventeens."
  bee           | "BEE"         | "-=8>"      | "A bee hums just west of the number of ways to choose 6 from 49."
  dodo          | "D0D0"        | "<(o )"     | "The last dodo hides a little east of the cube of 309."
}

// How far a sight can reach beyond a pace that it covers.
pub const overhang = u16((Sight.all.map(sight => sight.spelling.size).max() else 1) - 1)

pub data Sighting { sight: Sight, start: Int }

pub fn Sighting.end(self) -> Int { @start + @sight.spelling.size }

// A sight that's partly in fog isn't there yet.
pub fn is_at(sight: Sight, start: Int, trail: Trail) -> Bool {
  claim result == is_spelled(sight.spelling, start, trail)

  every at, letter in sight.spelling.bytes {
    trail.height(start + at) is some(height) and letter.to_digit(16) == height
  }
}

// The sights that cover any of the paces from `first` to `last`.
pub fn between(first: Int, last: Int, trail: Trail) -> List<Sighting> {
  claim every sighting in result { sighting.is_seen(first, last, trail) }
  claim every sighting: Sighting {
    if sighting.is_seen(first, last, trail) { result.has(sighting) }
  }

  var found = List<Sighting>()
  for at, sight in Sight.all {
    for start in first - sight.spelling.size + 1..last + 1 {
      invariant every sighting: Sighting {
        if (Int(sighting.sight) < at or (sighting.sight == sight and sighting.start < start))
            and sighting.is_seen(first, last, trail) {
          found.has(sighting)
        }
      }

      if is_at(sight, start, trail) { found.push(Sighting { sight, start }) }
    }
  }

  found
}

// What the claims mean

pub spec fn is_spelled(spelling: [u8], start: Int, trail: Trail) -> Bool {
  every at, letter in spelling {
    Int.min_value() <= start + at <= Int.max_value()
      and trail.height(start + at) is some(height)
      and letter.to_digit(16) == height
  }
}

pub spec fn Sighting.covers_any(self, first: Int, last: Int) -> Bool {
  first - @sight.spelling.size < @start <= last
}

pub spec fn Sighting.is_seen(self, first: Int, last: Int, trail: Trail) -> Bool {
  @covers_any(first, last) and is_spelled(@sight.spelling, @start, trail)
}
