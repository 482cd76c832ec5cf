type NearPace = Int where 0 <= it <= 40
type Walks = List<(NearPace, List<Digit>)> where it.size <= 10

test "it holds what a Map would, in whatever order it's filled" (walks: Walks) {
  var heights = Heights(), model = Map<Int, Digit>()
  for (start, digits) in walks {
    for at, digit in digits.first_items(20) {
      if model.has(start + at) { continue }
      heights.add(start + at, digit)
      model[start + at] = digit
    }
  }

  for pace in -1..70 { expect heights.get(pace) == model.get(pace) }
  expect heights.get(Int.min_value()) is none and heights.get(Int.max_value()) is none
}

test "a walk east is one run, and takes half a byte for each pace" {
  var heights = Heights()
  for pace in 0..101 { heights.add(pace, pace % 16) }
  expect heights.runs.size == 1 and heights.digits.pairs.size == 51
}
