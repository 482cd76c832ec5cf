// Plays the built game, PROGRAM, on a terminal of its own, while its scout works beside the screen.
import exec
import net
import settings
import tasks
import extra/tui

const patience = 30s

// What each rumor's riddle comes to, and how far from there its sight is.
table Rumor | answer: Int                       | walk: Int {
  elf       | 24 * 60                           | 1
  ball      | 2718                              | -21
  sea       | 1729                              | -42
  leaf      | 14_641                            | 25
  mesa      | 5 * 5 * 5 * 5 * 5 * 5             | 6
  doe       | 1 << 17                           | -11
  ice       | 832_040                           | -17
  lake      | 3_141_592                         | -20
  cafe      | 187 * 187 * 187                   | -18
  bee       | 49 * 48 * 47 * 46 * 45 * 44 / 720 | -1
  dodo      | 309 * 309 * 309                   | 14
}

// Types the keys, and feeds the game's output to a terminal emulator until that shows some text.
fn press(terminal: net.Conn, edit screen: tui.Pane, keys: Str, until: Str) {
  terminal.add(keys.bytes)
  deadline = Clock.monotonic() + patience
  while not screen.frame(0).text().contains(until) {
    output = tasks.limit_waits(patience, () => terminal.next())
    if output is none or Clock.monotonic() > deadline {
      panic("it didn't show {until}, but {screen.frame(0).text()}")
    }

    if output is some(bytes) { _ = screen.push(bytes) }
  }
}

fn main() {
  program = settings.program("PROGRAM") else panic("PROGRAM isn't set")
  options = exec.Start {
    input: :terminal,
    output: :terminal,
    rows: 24,
    columns: 80,
    input_permit: exec.any_input(),
    // These keep it away from the user's own hike.
    settings: [
      exec.EnvVar { name: "XDG_STATE_HOME", value: "" },
      exec.EnvVar { name: "HOME", value: "home" },
    ],
  }

  :started(game) = exec.start(program, options) else panic("it didn't start")
  terminal = Exec.stream(game, :input) else panic("it has no terminal")
  var screen = tui.Pane.new(80, 24, 0)
  press(terminal, edit screen, "", until: "[3]   2    4    3    F    6    A    8")
  for rumor in Rumor.all {
    press(terminal, edit screen, "t{rumor.answer + rumor.walk}\r", until: "found the {rumor.name}!")
  }

  press(terminal, edit screen, "", until: "seen all 11 sights")
  press(terminal, edit screen, "t10m\r", until: "[1]   7    A    F    5    8    6    3")

  // The last pace would take hours to survey, and the keys have to work all the while.
  press(terminal, edit screen, "t10t\r", until: "Surveying")
  press(terminal, edit screen, "b\x1b[C", until: "1   [7]   A    F")
  press(terminal, edit screen, "t10t\r", until: "[?]")
  press(terminal, edit screen, "", until: "Surveying")
  terminal.add("q".bytes)

  // It can't end while the terminal's buffer is full.
  while tasks.limit_waits(patience, () => terminal.next()) is not none {}
  if not exec.wait_for_end(game) is :exited(0) { panic("it didn't end cleanly") }
}
