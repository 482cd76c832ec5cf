// Compares a survey's heights with the plain sum's, at paces that are too far for unoptimized
// tests. Its arguments are the paces, if there are any.
import parallel
import /src/bbp
import /src/fraction
import /src/pace { Pace }
import /src/survey

// The last two words hold the rounding, and every bit of the other eight has to agree.
const width = 10
const count = 64
const parts = 64

// The sieve's stride changes at the second of these for class one, and at the fourth for class
// three.
const usual_paces: List<Pace> = [
  1 << 19,
  (1 << 19) + 1,
  1 << 20,
  (1 << 20) + 1,
  3_141_592,
  10_000_000,
]

fn plain_heights(pace: Pace) -> Text {
  terms = bbp.term_count(pace, width)
  var sum = fraction.nothing(width)
  for part in parallel.filled_by(
    parts,
    at => bbp.estimate(pace, width, terms * at / parts, terms * (at + 1) / parts),
  ) {
    sum = sum.plus(part)
  }

  fraction.spell(sum.value.certain_digits(sum.tolerance)[..count])
}

fn main() {
  asked = Env.args().map(argument => Pace(argument.to_int() else panic("that isn't a pace")))
  for pace in if asked.is_empty() { usual_paces } else { asked } {
    found = fraction.spell(survey.run(pace, width).heights[..count])
    if found != plain_heights(pace) { panic("the survey found {found} at pace {pace}") }
  }
}
