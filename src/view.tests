// A Session runs the view with no terminal, and these tests do the scout's work by hand.
import ./fraction { Digit }
import ./made_up
import ./scout { Errand }

with Scout = Errand()

type Player {
  app: App = App(Hike()),
  session: ui.Session = ui.Session.new((80, 24)),
  is_save_failing: Bool = false,
}

// Returns the screen after these keys are typed.
fn Player.press(edit self, keys: Str) -> Text {
  @session.send_keys(keys)
  @session
    .render((edit provider) => with ui.View = edit provider { show(edit @app, @is_save_failing) })
    .text()
}

// Returns the screen after the view has next checked on the scout.
fn Player.tick(edit self) -> Text {
  @session.advance(scout_period)
  @press("")
}

// Returns the screen once the fog has had time to clear.
fn Player.press_and_wait(edit self, keys: Str) -> Text {
  _ = @press(keys)
  for _ in 0..6 {
    if Scout.has_work() { Scout.work() }
    _ = @tick()
  }

  @press("")
}

test "the game opens at the trailhead, and the arrows walk" {
  var player = Player {}
  expect player.press_and_wait("").contains("[3]   2    4    3    F    6    A    8")
  expect player.press("\x1b[D").contains("no farther west")
  expect player.press("\x1b[C\x1b[Cll").contains("pace 4   height 15")
  expect player.press("h").contains("pace 3   height 3")
}

test "a teleport lands in fog, which then lifts" {
  var player = Player {}
  landing = player.press("t2^6\r")
  expect landing.contains("pace 64   height unknown") and landing.contains("[?]")
  expect player.press("l").contains("too thick")
  expect player.press_and_wait("").contains("pace 64   height 9")
  expect player.press("t-3\r").contains("pace 61   height 6")
}

test "a place that's refused leaves the hiker where they were, and can be corrected" {
  var player = Player {}
  refused = player.press("t2.5\r")
  expect refused.contains("between two paces") and refused.contains("pace 0 ")
  expect player.press("k\r").contains("pace 2,500 ")
}

test "a decimal comma takes the hiker nowhere" {
  refused = Player {}.press("t0,500k\r")
  expect refused.contains("that isn't a place") and refused.contains("pace 0 ")
}

test "going back abandons a long survey, and the old ground is there at once" {
  var player = Player {}
  _ = player.press_and_wait("")
  _ = player.press("t1t\r")
  expect player.tick().contains("Surveying 0%")
  expect player.press("b").contains("pace 0   height 3")
  expect not player.tick().contains("Surveying") and Scout.running() is none
  expect player.session.next_timeout() is none
  expect player.press("b").contains("no teleport to go back from")
}

test "the game runs on a terminal of any size" (columns: u8, rows: u8) {
  var player = Player { session: ui.Session.new((columns, rows % 64)) }
  _ = player.press_and_wait("t40\r")
  _ = player.press("ltx\r")
}

test "following the first rumor finds the elf, and brings the next rumor" {
  var player = Player {}
  expect player.press("").contains("minutes in a day")
  nearby = player.press_and_wait("t1440\r")
  expect nearby.contains("*<:) elf") and nearby.contains("sights 0/11")
  found = player.press("l")
  expect found.contains("found the elf!")
    and found.contains("sights 1/11")
    and found.contains("Euler")
  expect player.press("r").contains("Ramanujan")
  expect player.press("j").contains("at pace 1,441")
  expect not player.press("j").contains("Journal")
}

test "four Fs are announced as one mesa" {
  var player = Player {}
  expect player.press_and_wait("t20176\r").count("found the mesa!") == 1
}

test "however two sights overlap, each that's underfoot is announced once, and no other is" {
  (first, second) = (each(Sight.all).spelling, each(Sight.all).spelling)
  for overlap in 0..second.size {
    if not first.ends_with(second[..overlap]) { continue }
    ground = "{first}{second[overlap..]}"
    var player = Player {}
    player.learn(0, ground)
    for pace in 0..ground.size {
      screen = player.press("t{pace}\r")
      for sight in Sight.all {
        size = sight.spelling.size
        around = ground[max(pace + 1 - size, 0)..min(pace + size, ground.size)]
        expect screen.count("found the {sight.name}!") == Int(around.contains(sight.spelling))
      }
    }
  }
}

fn Player.new(size: (Int, Int)) -> Player { Player { session: ui.Session.new(size) } }

// The parts of the screen's top row, which have at least three spaces between them.
fn heading_on(screen: Str) -> List<Text> {
  parts = screen.cut('\n').0.split_text("   ").map(part => "{part.trim()}")
  parts.filter(part => not part.is_empty())
}

test "in a narrow terminal the title gives way, and then the count of sights" {
  expect heading_on(Player((60, 24)).press("t123456789\r"))
    == ["pace 123,456,789", "height unknown", "sights 0/11"]

  var player = Player((40, 12))
  expect heading_on(player.press_and_wait("t20176\r"))
    == ["pace 20,176", "height 15", "sights 1/11"]
  expect heading_on(player.press("t10t\r")) == ["pace 10,000,000,000,000", "height unknown"]
}

test "in 80 columns the whole heading shows, with the count of sights at the right" {
  expect Player((80, 24)).press("t10t\r").lines()[0]
    == "Hiking Across π   pace 10,000,000,000,000   height unknown           sights 0/11"
}

test "in a short terminal the journal leaves the heading in view, and scrolls to its end" {
  var player = Player((80, 12))
  expect heading_on(player.press("j"))
    == ["Hiking Across π", "pace 0", "height unknown", "sights 0/11"]
  expect player.press("\x1b[6~").contains("dodo  D0D0")
}

type Columns = Int where 40 <= it <= 100
type Rows = Int where 12 <= it <= 30

table Move | keys: Str {
  west     | "h"
  east     | "l"
  back     | "b"
  rumor    | "r"
  journal  | "j"
  prompt   | "t"
  refused  | "tx\r"
  teleport | "t10t\r"
  cancel   | "\x1b"
}

// Makes up ground that spells these hexadecimal digits.
fn Player.learn(edit self, start: Pace, ground: Str) {
  @app.hike.learn(made_up.spelled(start, ground))
}

// Puts the first sights in the journal, from made-up ground that's out of the way of round paces.
fn Player.find_sights(edit self, count: Size) {
  for at, sight in Sight.all[..count] {
    @learn(500 + 10 * at, sight.spelling)
    @app.hike.teleport(500 + 10 * at)
  }
}

// Expects what a terminal of at least 40 columns by 12 rows has to show.
fn Player.expect_readable(edit self, keys: Str, columns: Columns) {
  screen = @press(keys)
  hike = @app.hike
  height = if hike.trail.height(hike.pace) is some(digit) { "{digit}" } else { "unknown" }
  needed: List<Text> = ["pace {hike.pace.with_commas()}", "height {height}"]
  with_count = needed + ["sights {hike.journal.size}/11"]
  choices = [["Hiking Across π"] + with_count, with_count, needed]
  expect heading_on(screen)
    == choices.first_where(parts => parts.join("   ").char_count() <= columns)
  expect screen.contains("@") or @app.is_journal_open or @app.teleport is not none
}

test "at any width the heading has all that fits, for each length of its parts" {
  (zeros, (ground, found)) = (each(0..=13), each(("", 0), ("7", 0), ("F", 0), ("", 11), ("F", 11)))
  var player = Player {}
  player.find_sights(found)
  player.learn(10.pow(zeros), ground)
  player.app.hike.teleport(10.pow(zeros))
  for columns in 40..=80 {
    player.session.resize((columns, 12))
    player.expect_readable("", columns)
  }
}

test "no rumor crowds the hiker out of the shortest terminal" {
  (columns, ground) = (each(40..=80), each("", "0", "F"))
  var player = Player((columns, 12))
  player.learn(0, ground)
  for _ in Sight.all { player.expect_readable("r", columns) }
}

type Turns = List<(Move, Columns, Rows)> where it.size <= 8

test "no key or resize hides the pace, the height or the hiker" (
  start: Pace,
  height: Digit,
  turns: Turns,
) {
  var player = Player {}
  player.learn(start, fraction.spell([height]))
  player.app.hike.teleport(start)
  for (move, columns, rows) in turns {
    player.session.resize((columns, rows))
    player.expect_readable("", columns)
    player.expect_readable(move.keys, columns)
  }
}

test "the keys work in a terminal that's too small" {
  var player = Player((each(0, 1, 2, 10, 39, 80), each(0..12)))
  player.learn(40, "123")
  for (keys, pace) in [("t40\r", 40), ("ll", 42), ("h", 41), ("tx\r\x7f7\r", 7), ("jjb", 41)] {
    _ = player.press(keys)
    expect player.app.hike.pace == pace
  }

  _ = player.press("q")
  expect player.session.has_quit()
}

test "while saves fail, the status line begins with that, however crowded it is" {
  var player = Player((each(40, 41, 60, 80), 12))
  player.learn(0, "BEE1F")
  expect not player.press("t2\r").contains("Not saved")
  player.is_save_failing = true
  player.app.notice = "There's no teleport to go back from."
  _ = player.tick()
  expect player.tick().lines().any(line => line.starts_with("Not saved  "))
}
