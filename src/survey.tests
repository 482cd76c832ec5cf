import ./bbp
import ./known

type NearPace = Int where 0 <= it <= 1000
type SliceSize = Int where 1 <= it <= 200

test "every stretch near the trailhead is a long piece of pi" {
  pi = known.machin_digits(300)
  for start in 0..200 {
    heights = stretch_from(start).heights
    expect heights.size >= 56 and pi[start..].starts_with(fraction.spell(heights))
  }
}

test "how a survey is sliced makes no difference" (start: NearPace, max_jobs: SliceSize) {
  var survey = Survey(start), found: Stretch? = none
  while found is none {
    expect survey.percent_done() < 100
    found = survey.advance(max_jobs)
  }

  expect found == stretch_from(start) and survey.percent_done() == 100
}

test "no term is lost or repeated where jobs meet" {
  pace = 40_021
  plain = bbp.estimate(pace, usual_width, 0, bbp.term_count(pace, usual_width))
  expect stretch_from(pace).heights[..56] == plain.value.certain_digits(plain.tolerance)[..56]
}

test "a wide survey gives a long stretch" {
  heights = stretch_from(300, 40).heights
  expect heights.size >= 312
    and known.machin_digits(620)[300..].starts_with(fraction.spell(heights))
}

test "a walk's surveys are as wide as it needs, where that pays" {
  expect width_for(10_000_000, 2000) == 252 and width_for(10_000_000, 25) == 5
  expect width_for(0, 2000) == usual_width and width_for(1_000_000_000, 1 << 40) == max_width
}

test "a survey for a few heights has them all" {
  pi = known.machin_digits(800)
  for start in 490..700 by 7 {
    heights = stretch_for(start, 1 + start % 30).heights
    expect heights.size > start % 30 and pi[start..].starts_with(fraction.spell(heights))
  }
}
