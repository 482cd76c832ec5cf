import ./made_up

// A trail whose heights start at pace 100.
fn trail_of(spelling: Str) -> Trail {
  var trail = Trail()
  trail.learn(made_up.spelled(100, spelling))
  trail
}

test "a sight covers each of its paces, and no others" {
  trail = trail_of("7CAFE7")
  expect between(100, 100, trail).is_empty() and between(105, 105, trail).is_empty()
  pace = each(101..105)
  expect between(pace, pace, trail) == [Sighting { sight: :cafe, start: 101 }]
}

test "sights can overlap" {
  expect between(102, 102, trail_of("BEE1F")).map(sighting => sighting.sight) == [:elf, :bee]
}

test "a sight that's partly in fog isn't seen" {
  expect between(90, 110, trail_of(each("CAF", "00"))).is_empty()
}
