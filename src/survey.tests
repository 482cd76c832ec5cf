import ./bbp
import ./reference

type NearPace = Int where 0 <= it <= 1000
type SliceSize = Int where 1 <= it <= 200

test "every stretch near the trailhead is a long piece of pi" {
  pi = reference.machin_digits(300)
  for start in 0..200 {
    heights = run(start).heights
    expect heights.size >= 56 and pi[start..].starts_with(fraction.spell(heights))
  }
}

test "how a survey is sliced makes no difference" (start: NearPace, max_jobs: SliceSize) {
  var survey = Survey(start), found: Stretch? = none
  while found is none {
    expect survey.percent_done() < 100
    found = survey.advance(max_jobs)
  }

  expect found == run(start) and survey.percent_done() == 100
}

test "no term is lost or repeated where jobs meet" {
  pace = 40_021
  plain = bbp.estimate(pace, usual_width, 0, bbp.term_count(pace, usual_width))
  expect run(pace).heights[..56] == plain.value.certain_digits(plain.tolerance)[..56]
}

test "a wide survey gives a long stretch" {
  heights = run(300, 40).heights
  expect heights.size >= 312
    and reference.machin_digits(620)[300..].starts_with(fraction.spell(heights))
}

test "a walk's surveys are as wide as it needs, where that pays" {
  expect width_for(10_000_000, 2000) == 252 and width_for(10_000_000, 25) == 5
  expect width_for(0, 2000) == usual_width and width_for(1_000_000_000, 1 << 40) == max_width
}

test "asking for the most paces that a survey covers makes it no narrower" (start: Pace) {
  expect width_for(start, most_paces(start)) == width_for(start, 1 << 40)
}

test "a survey for a few heights has them all" {
  pi = reference.machin_digits(800)
  for start in 490..700 by 7 {
    heights = run_to_cover(start, 1 + start % 30).heights
    expect heights.size > start % 30 and pi[start..].starts_with(fraction.spell(heights))
  }
}

// Stands in for a survey at a pace whose first height takes this width to settle.
fn settled_by(needed: Int, width: Width) -> Stretch {
  Stretch { start: 5, heights: List.filled(if width >= needed { width } else { 0 }, 7) }
}

test "a narrow survey that's in doubt is tried again at the usual width, and no other is" {
  (first, needed, expected) =
    each((2, 2, "2"), (2, 3, "2 8"), (7, 8, "7 8"), (2, 9, "2 8"), (8, 9, "8"), (20, 21, "20"))
  var widths = List<Width>()
  stretch = with_second_opinion(first, width => {
    widths.push(width)
    settled_by(needed, width)
  })

  expect widths.map(width => "{width}").join(" ") == expected
  expect stretch == settled_by(needed, widths[widths.size - 1])
}

// With only 16 digits, the last few are wrong unless the bound holds them back.
test "the narrowest survey's last heights are pi's too, where the shares do most of the rounding" {
  pi = reference.machin_digits(3100)
  for start in 3000..3060 {
    heights = run(start, 2).heights
    expect heights.size >= 8 and pi[start..].starts_with(fraction.spell(heights))
  }
}

test "a survey's bound is all of its jobs' bounds, and holds back the digits that it reaches" {
  var survey = Survey(each(100_000..100_008), 2)
  stretch = survey.advance(survey.job_count)
  bounds = List.filled_by(survey.job_count, job => survey.plan.run(job).tolerance)
  expect survey.sum.tolerance == bounds.sum(bound => Int(bound)) and survey.sum.tolerance > 0x8000
  expect stretch is some(found) and found.heights.size <= 12
  expect stretch?.heights == survey.sum.value.certain_digits(survey.sum.tolerance)
}
