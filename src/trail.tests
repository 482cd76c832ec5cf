import sim
import tasks
import ./made_up { flat }
import ./pace { last_pace }

test "a stretch is remembered wherever it falls, and nothing around it is" {
  (start, size) = (each(0, 1, 63, 64, last_pace - 1, last_pace), each(0, 1, 63, 64, 65, 200))
  var trail = Trail()
  trail.learn(Stretch { start, heights: List.filled_by(size, at => Digit(at % 16)) })
  for at in -130..size + 130 {
    expect trail.height(start + at) == if 0 <= at < size { Digit(at % 16) } else { none }
  }
}

test "surveys that disagree are a fault, and neither is taken on trust" {
  sim.allow_panics(1)
  expect tasks.isolated(() => {
    var trail = Trail()
    trail.learn(flat(10, 5))
    trail.learn(Stretch { start: 14, heights: [8] })
  }) fails tasks.StopReport { .. }
}
