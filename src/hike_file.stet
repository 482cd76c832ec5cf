// The file that a hike is kept in.
import file_details
import io
import settings
import system { FsError }
import ./hike { Hike }
import ./hike_format

pub data Trouble { file: Text, cause: Cause }

pub type Cause = damaged | missing | no_home | unreadable(FsError)

pub Trouble is Shown {
  fn text(self) -> LogLine {
    match @cause {
      :damaged => "{@file} is damaged, or isn't a hike. To start afresh, move it away"
      :missing => "{@file} is missing"
      :no_home => "can't find {@file}, since neither XDG_STATE_HOME nor HOME names a folder"
      :unreadable(reason) => "can't read {io.Error { path: @file, reason }}"
    }
  }
}

pub type Location { path: Path }

// With no name, it's the game's usual file.
pub fn locate(named: Path?) -> Location {
  if named is some(path) { return Location { path } }

  no_home = Trouble { file: "pi-hike/hike", cause: :no_home }
  folder = usual_folder() catch _ { fail no_home }
  Location { path: "{folder else fail no_home}/hike" }
}

fn usual_folder() -> Path? {
  settings.path("XDG_STATE_HOME/pi-hike") else settings.path("HOME/.local/state/pi-hike")
}

fn Location.trouble(self, cause: Cause) -> Trouble { Trouble { file: @path.display(), cause } }

pub fn read(location: Location) -> Hike {
  claim never uses files except [files.read]

  hike = read_from(file_details.open_regular_file(location.path)) catch e {
    fail location.trouble(if e.reason is :missing { :missing } else { :unreadable(e.reason) })
  }

  hike else fail location.trouble(:damaged)
}

// Returns none if it's damaged.
fn read_from(file: io.File) -> Hike? {
  header = try file.read_exact(0, hike_format.header_size)
  if not hike_format.suits_size(header, file.size()) { return none }
  hike_format.decode(file.read_all())
}
