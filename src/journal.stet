// The `journal` command.
import io
import ./hike { Hike }
import ./outcome { Outcome }
import ./sights { Sight }

pub fn print(hike: Hike) -> Outcome {
  io.write_stdout(lines_for(hike))
  :success
}

fn lines_for(hike: Hike) -> Text {
  var lines = "pace {hike.pace.with_commas()}\nsights {hike.journal.size}/{Sight.all.size}\n"
  for sight in Sight.all {
    if hike.journal.get(sight) is some(start) {
      lines.add("{sight.name} at pace {start.with_commas()}\n")
    }
  }

  lines
}
