// The `look` command, which prints a postcard of the mountains around a place.
import io
import extra/tui { Frame }
import ./ground { Ground, explore }
import ./landscape
import ./outcome { Outcome }
import ./pace { Pace }
import ./sights
import ./trail { Trail }

const postcard_columns = 80
const postcard_rows = 16

pub fn print(center: Pace, edit ground: any Ground) -> Outcome {
  // It shows 8 paces to each side, and a sight at the edge can go on for 3 more.
  claim before print_known(hiker, trail) { hiker == center and trail.is_explored(center, 11) }

  explore(edit ground, center, landscape.reach(postcard_columns) + sights.overhang)
  print_known(center, ground.surveyed())
}

// Any ground that the trail lacks is drawn as fog.
pub fn print_known(center: Pace, trail: Trail) -> Outcome {
  claim before landscape.draw(_, drawn, hiker) { hiker == center and identical(drawn, trail) }

  var frame = Frame((postcard_columns, postcard_rows))
  landscape.draw(edit frame, trail, center)
  io.write_stdout("{frame.text()}\n")
  :success
}
