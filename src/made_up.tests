// Ground that tests make up, in place of a survey.
import ./fraction { Digit }
import ./pace { Pace }
import ./survey { Stretch }

// The heights that these hexadecimal digits stand for.
pub fn heights_of(letters: Str) -> List<Digit> {
  letters.bytes.map(letter => Digit(letter.to_digit(16) else panic("it's hex")))
}

pub fn spelled(start: Pace, letters: Str) -> Stretch {
  Stretch { start, heights: heights_of(letters) }
}

pub fn flat(start: Pace, size: Size) -> Stretch { Stretch { start, heights: List.filled(size, 7) } }
