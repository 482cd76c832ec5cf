// The ground that has been surveyed so far.
import bytes { Bytes }
import ./fraction { Digit }
import ./heights { Heights }
import ./pace { Pace, last_pace }
import ./survey { Stretch }

pub type Trail { heights: Heights = Heights(), surveyed_from: Set<Pace> = Set() }

pub Trail is Bytes

pub fn Trail.new() -> Trail { Trail {} }

// Returns none for ground that's still in fog.
pub fn Trail.height(self, pace: Int) -> Digit? { @heights.get(pace) }

// If that pace is still in fog, it's in doubt, and another survey from there would be no use.
pub fn Trail.was_surveyed_from(self, start: Pace) -> Bool { @surveyed_from.has(start) }

// The heights from `start` to the first fog, or the first `most` of them.
pub fn Trail.heights_from(self, start: Pace, most: Size) -> List<Digit> {
  claim every at, height in result { @height(start + at) == height }
  claim result.size == most or (result.size < most and @height(start + result.size) is none)

  var known = List<Digit>()
  while known.size < most and @height(start + known.size) is some(height) { known.push(height) }
  known
}

// A letter for the height at each of the `count` paces from `start`, or a ? where it's in fog.
pub fn Trail.spell(self, start: Pace, count: Size) -> Text {
  claim result.size == count and @is_spelled_by(result, start, count)

  var letters = ""
  for pace in start..start + count {
    if @height(pace) is some(height) {
      letters.add(fraction.spell([height]))
    } else {
      letters.push('?')
    }
  }

  letters
}

pub fn Trail.learn(edit self, stretch: Stretch) {
  // A height that's known is never changed or forgotten.
  claim every pace: Int {
    if (old self).height(pace) is some(known) { @height(pace) == known }
  }

  // The stretch is remembered, and nothing else is.
  claim every at, height in stretch.heights { @height(stretch.start + at) == height }
  claim every pace: Int {
    stretch.start <= pace < stretch.start + stretch.heights.size
      or @height(pace) == (old self).height(pace)
  }

  claim every pace: Pace {
    @surveyed_from.has(pace) == (pace == stretch.start or (old @surveyed_from).has(pace))
  }

  @surveyed_from.add(stretch.start)
  for at, height in stretch.heights {
    pace = stretch.start + at
    match @height(pace) {
      none => @heights.add(pace, height)
      some(known) => if known != height { panic("surveys disagree at pace {pace}") }
    }
  }
}

// What the claims mean

pub spec fn Trail.remembers(self, earlier: Trail) -> Bool {
  every pace: Int {
    if earlier.height(pace) is some(known) { @height(pace) == known }
  }
}

pub spec fn Trail.is_known(self, from: Int, end: Int) -> Bool {
  every pace in from..end { @height(pace) is not none }
}

// A pace on the trail is in fog only if its own survey left it in doubt.
pub spec fn Trail.is_settled(self, position: Int) -> Bool {
  if 0 <= position <= last_pace {
    @height(position) is not none or @surveyed_from.has(position)
  } else {
    true
  }
}

pub spec fn Trail.is_explored(self, center: Int, reach: Int) -> Bool {
  every position in center - reach..=center + reach { @is_settled(position) }
}

pub spec fn Trail.is_spelled_by(self, text: [u8], start: Int, count: Int) -> Bool {
  every pace in start..start + count {
    text.get(pace - start)
      == if @height(pace) is some(height) { fraction.letter_for(height) } else { u8('?') }
  }
}
