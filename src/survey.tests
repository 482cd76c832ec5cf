import ./known

type NearPace = Int where 0 <= it <= 400
type SliceSize = Int where 1 <= it <= 200

test "every stretch near the trailhead is a long piece of pi" {
  pi = known.machin_digits(300)
  for start in 0..200 {
    heights = stretch_from(start).heights
    expect heights.size >= 56 and pi[start..].starts_with(fraction.spell(heights))
  }
}

test "how a survey is sliced makes no difference" (start: NearPace, max_terms: SliceSize) {
  var survey = Survey(start), found: Stretch? = none
  while found is none {
    expect survey.percent_done() < 100
    found = survey.advance(max_terms)
  }

  expect found == stretch_from(start) and survey.percent_done() == 100
}

test "no term is lost or repeated where chunks meet" {
  pace = 2 * chunk_terms + 21
  end = bbp.term_count(pace)
  expect sum_on_all_cores(pace, 3, end) == bbp.sum_terms(pace, 3, end)
}
