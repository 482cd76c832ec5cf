// These tests run the real main on a simulated machine.
import server/scenarios {
  CommandResult, HostProcess, becomes_true, main_host, read_file_bytes, remove_file, run_command,
  set_disk_fault, start_command, write_file,
}
import tasks
import extra/tui
import ./digits { Count }
import ./fraction { Digit }
import ./hike_format
import ./keeper { batch_size }
import ./made_up
import ./next_survey
import ./pace { Pace, last_pace }
import ./reference
import ./survey { Stretch }
import ./trail { Trail }

fn with_tool(scene: fn()) { scenarios.run(main, autostart: false, scene) }

test "digits prints pi, across several stretches" with scenarios {
  with_tool(() => {
    expect run_command("digits 0") == CommandResult { stdout: "{reference.opening[..32]}\n" }
    expect run_command("digits 1 -n 1") == CommandResult { stdout: "2\n" }
    expect run_command("digits 7 -n 293").stdout == "{reference.machin_digits(300)[7..]}\n"
  })
}

test "digits refuses what isn't on the trail" with scenarios {
  with_tool(() => {
    arguments =
      each("-1", "10000000000001", "10000000000000 -n 2", "0 -n 0", "1 -n {Int.max_value()}")
    refusal = run_command("digits {arguments}")
    expect refusal.exit_code == 2 and refusal.stdout == "" and refusal.stderr != ""
  })
}

test "a place on the command line can be written in any of the game's ways" with scenarios {
  with_tool(() => {
    expect run_command("digits 2^6 -n 4").stdout == "{reference.opening[64..68]}\n"
    expect run_command("digits 3.14")
      == CommandResult { exit_code: 2, stderr: "pi-hike: that falls between two paces\n" }
  })
}

test "digits takes a factorial, a hexadecimal number and a power, and --count for -n"
    with scenarios {
  (arguments, line) =
    each(("10! -n 8", "1C9F7EAB"), ("0xCAFE --count 8", "F331D4F9"), ("2^17 -n 8", "1587F627"))
  with_tool(() => {
    expect run_command("digits {arguments}") == CommandResult { stdout: "{line}\n" }
  })
}

test "a command refuses a comma that can't mark thousands" with scenarios {
  with_tool(() => {
    refusal = run_command(
      each(
        "digits 0,500k",
        "look 1234,567k",
        "digits 2^0,010",
        "digits 1234,567t",
        "digits +012,345.5",
      )
    )
    expect refusal.exit_code == 2 and refusal.stdout == ""
    expect refusal.stderr.contains("that isn't a place")
  })
}

test "look draws the mountains around a place" with scenarios {
  with_tool(() => {
    postcard = run_command("look 3")
    expect postcard.exit_code == 0 and postcard.stdout.contains("@█")
    expect postcard.stdout.contains("3    2    4   [3]   F    6    A    8    8    8    5\n")
  })
}

const trailhead_postcard = """


                                                              █
                                                             ▂█▆
                                                             ███▃
                                                            ▄████       ▂
                                                            █████▇    ▁▆██▆▂
                                                           ▄██████▄  ▃███████▆▆▆▆▆
                                                           ████████▂▆█████████████
                                                          ▆███████████████████████
                                          @       ▂▄▆▅▄▂▁ ████████████████████████
                                        ███▇▆▄▃▂▄▆████████████████████████████████
                                        ██████████████████████████████████████████
                                        ██████████████████████████████████████████
                                         [3]   2    4    3    F    6    A    8
                                          └0                       └5
  """

test "look draws nothing behind the trailhead" with scenarios {
  with_tool(() => {
    expect run_command("look 0") == CommandResult { stdout: "{trailhead_postcard}\n" }
  })
}

test "a command ends quietly with 141 when its reader has gone" with scenarios {
  with_tool(() => {
    command = start_command(each("look 0", "digits 0", "digits 0 -n 1000000000"))
    command.close_output()
    expect command.wait_for_exit(1s) == 141 and command.stderr() == ""
  })
}

test "the game says so if there's no terminal" with scenarios {
  with_tool(() => {
    refusal = run_command("HOME=/me")
    expect refusal.exit_code == 1 and refusal.stderr.contains("can't use the terminal")
    expect file_names() == []
  })
}

// Stands in for the surveys of a land whose height at pace 20 is in doubt.
fn short_of_doubt(start: Pace, _count: Size) -> Stretch {
  size = if start <= 20 { min(3, 20 - start) } else { 3 }
  Stretch { start, heights: List.filled_by(size, at => Digit((start + at) % 16)) }
}

// Stands in for main.
fn walk_with_doubt(start: Pace, count: Count, has_file: Bool) -> u8 {
  {
    walk = Walk(start, count)
    if has_file {
      var keeper = Keeper.open(hike_file.locate("my.hike"))
      keeper.create_if_missing()
      digits.print(walk, edit keeper, short_of_doubt).exit_code
    } else {
      var scratch = Scratch()
      digits.print(walk, edit scratch, short_of_doubt).exit_code
    }
  } catch _ {
    2
  }
}

test "digits stops at a height that's in doubt, says where, and exits with 1" with scenarios {
  complaint = "pi-hike: rounding leaves the height at pace 20 in doubt\n"
  (start, count, expected) = each(
    (12, 30, CommandResult { exit_code: 1, stdout: "CDEF0123", stderr: complaint }),
    (20, 1, CommandResult { exit_code: 1, stderr: complaint }),
    (12, 8, CommandResult { stdout: "CDEF0123\n" }),
    (21, 4, CommandResult { stdout: "5678\n" }),
  )
  has_file = each(false, true)
  scenarios.run(() => walk_with_doubt(start, count, has_file), autostart: false, () => {
    expect run_command("") == expected
  })
}

test "digits can end on the last pace" with scenarios {
  has_file = each(false, true)
  scenarios.run(() => walk_with_doubt(last_pace - 3, 4, has_file), autostart: false, () => {
    expect run_command("") == CommandResult { stdout: "DEF0\n" }
  })
}

// The hiker found a mesa and then an elf, and stands in fog at pace 10,000,000.
fn seasoned_hike() -> List<u8> {
  var hike = Hike()
  hike.teleport(15_631)
  hike.learn(Stretch { start: 15_631, heights: [0xF, 0xF, 0xF] })
  hike.teleport(1441)
  hike.learn(Stretch { start: 1441, heights: [0xE, 1, 0xF] })
  hike.teleport(10_000_000)
  hike_format.encode(hike)
}

const seasoned_journal = "pace 10,000,000\nsights 2/11\nelf at pace 1,441\nmesa at pace 15,631\n"

fn expect_trouble(ended: CommandResult, file: Str, words: Str) {
  expect ended.exit_code == 3 and ended.stdout == ""
  expect ended.stderr.contains(file) and ended.stderr.contains(words)
}

test "journal prints the pace, and the sights in the game's order" with scenarios {
  (file, command) = each(
    ("my.hike", "journal --hike my.hike"),
    ("my.hike", "--hike my.hike journal"),
    ("/state/pi-hike/hike", "XDG_STATE_HOME=/state HOME=/me journal"),
    ("/me/.local/state/pi-hike/hike", "HOME=/me journal"),
    ("/me/.local/state/pi-hike/hike", "XDG_STATE_HOME= HOME=/me journal"),
    ("/me/.local/state/pi-hike/hike", "XDG_STATE_HOME=state HOME=/me journal"),
  )
  with_tool(() => {
    write_file(file, seasoned_hike())
    expect run_command(command) == CommandResult { stdout: seasoned_journal }
    expect read_file_bytes(file) == seasoned_hike()
  })
}

test "journal says so if there's no file, and makes none" with scenarios {
  with_tool(() => {
    expect_trouble(run_command("journal --hike new.hike"), "new.hike", "missing")
    expect_trouble(run_command("HOME=/me journal"), "/me/.local/state/pi-hike/hike", "missing")
    expect_trouble(run_command("HOME= journal"), "pi-hike/hike", "HOME")
    expect_trouble(run_command("XDG_STATE_HOME=state HOME= journal"), "pi-hike/hike", "absolute")
    expect main_host().edit_disk(disk => disk.files.is_empty() and not disk.is_folder("/me"))
  })
}

test "a damaged file is refused, and left as it was" with scenarios {
  sound = seasoned_hike()
  var altered = copy sound
  altered[sound.size / 2] ^= 1
  damaged: List<u8> = each(
    [],
    copy "pace 0\nsights 0/11\n".bytes,
    copy seasoned_journal.bytes,
    copy sound[..sound.size - 1],
    sound + [0],
    altered,
  )
  with_tool(() => {
    write_file("notes.txt", damaged)
    for command in ["", "journal", "look 0", "digits 0", "look 0 --known", "digits 0 --known"] {
      expect_trouble(run_command("{command} --hike notes.txt"), "notes.txt", "damaged")
    }

    expect read_file_bytes("notes.txt") == damaged
  })
}

test "a damaged file is refused before a bad place is" with scenarios {
  with_tool(() => {
    write_file("notes.txt", "my notes\n")
    expect_trouble(run_command("digits -1 --hike notes.txt"), "notes.txt", "damaged")
  })
}

test "a file that can't be read is refused" with scenarios {
  with_tool(() => {
    write_file("folder/my.hike", seasoned_hike())
    main_host().edit_disk(disk => { disk.denied = ["folder/my.hike"] })
    (command, file) = (each("journal", "look 0", "digits 0"), each("folder", "folder/my.hike"))
    expect_trouble(run_command("{command} --hike {file}"), file, "can't read")
  })
}

// The fake disk also lists files that have been removed, under keys that begin with a NUL.
fn file_names() -> List<Text> {
  main_host().edit_disk(disk => disk.files.keys().filter(name => not name.starts_with("\0")))
}

fn saved_hike() -> Hike {
  hike_format.decode(read_file_bytes("my.hike") else panic("it's missing"))
    else panic("it's damaged")
}

test "without --hike, look and digits touch no file" with scenarios {
  with_tool(() => {
    expect run_command("HOME=/me {each("look 0", "digits 0")}").exit_code == 0
    expect file_names() == [] and changes_tried() == 0
  })
}

test "digits creates a hike, and adds to its ground" with scenarios {
  with_tool(() => {
    expect run_command("digits 1441 -n 3 --hike my.hike") == CommandResult { stdout: "E1F\n" }
    expect saved_hike().trail.heights_from(1441, 3) == [0xE, 1, 0xF]
    walk = run_command("digits +1,400 -n 120 --hike my.hike")
    expect walk == CommandResult { stdout: "{reference.machin_digits(1520)[1400..]}\n" }
    expect saved_hike().trail.heights_from(1400, 120).size == 120
    expect run_command("journal --hike my.hike").stdout == "pace 0\nsights 0/11\n"
  })
}

test "digits prints the same heights across a short known stretch" with scenarios {
  line = "C58DE0EEB7B1A0C52DEC1EA4E0CD6A3141B944A31960CC626771AD9355EE4E46630A63"
    + "6701DDD4F399CCEF291CB5B0527C197FCDFED63669B5908D1FD91439783EEF9FF2985F"
  with_tool(() => {
    expect run_command("digits 150,020 -n 60 --hike a.hike")
      == CommandResult { stdout: "{line[20..80]}\n" }
    for flag in ["", "--known"] {
      expect run_command("digits 150k -n 140 {flag} --hike a.hike")
        == CommandResult { stdout: "{line}\n" }
    }

    expect run_command("digits 9t -n 8 --known --hike a.hike")
      == CommandResult { exit_code: 4, stdout: "????????\n", stderr: fog_warning }
  })
}

test "digits prints the same heights up to a long known stretch, and on it" with scenarios {
  pi = reference.machin_digits(1700)
  with_tool(() => {
    expect run_command("digits 200 -n 1500 --hike b.hike")
      == CommandResult { stdout: "{pi[200..]}\n" }
    expect run_command("digits 0 -n 1700 --hike b.hike") == CommandResult { stdout: "{pi}\n" }
  })
}

test "look draws the same picture around a little known ground" with scenarios {
  with_tool(() => {
    expect run_command("digits 1,440 -n 1 --hike c.hike") == CommandResult { stdout: "8\n" }
    expect run_command("look 1440 --hike c.hike") == CommandResult { stdout: "{elf_postcard}\n" }
  })
}

type NearPace = Int where 0 <= it <= 200
type ShortWalk = Int where 1 <= it <= 100
type Visits = List<(NearPace, ShortWalk?)> where it.size <= 4

test "a hike changes nothing that's printed, and no visit is surveyed twice" (visits: Visits)
    with scenarios {
  commands = visits.map(((pace, count)) => {
    if count is some(n) { "digits {pace} -n {n}" } else { "look {pace}" }
  })

  with_tool(() => {
    printed = commands.map(command => run_command(command))
    expect commands.map(command => run_command("{command} --hike my.hike")) == printed
    saved = read_file_bytes("my.hike")
    expect commands.map(command => run_command("{command} --hike my.hike")) == printed
    expect read_file_bytes("my.hike") == saved
  })
}

test "a place with a sign counts from the saved pace, and known ground needs no survey"
    with scenarios {
  // A survey this far out would take an hour.
  var hike = Hike()
  hike.teleport(1_000_000_000_000)
  hike.learn(Stretch { start: hike.pace - 12, heights: List.filled_by(25, at => Digit(at % 16)) })
  with_tool(() => {
    write_file("my.hike", hike_format.encode(hike))
    expect run_command("look +0 --hike my.hike").stdout.contains("A    B   [C]   D    E")
    expect run_command("digits -2 -n 4 --hike my.hike") == CommandResult { stdout: "ABCD\n" }
    expect saved_hike() == hike
  })
}

test "a command finds a sight only by lifting the fog underfoot, and never moves the hiker"
    with scenarios {
  var hike = Hike()
  hike.teleport(748)
  (command, found) = each(
    ("look 750", "sights 1/11\nelf at pace 746"),
    ("digits 746 -n 3", "sights 1/11\nelf at pace 746"),
    ("digits 748", "sights 0/11"),
    ("look 911", "sights 0/11"),
  )
  with_tool(() => {
    write_file("my.hike", hike_format.encode(hike))
    expect run_command("{command} --hike my.hike").exit_code == 0
    expect run_command("journal --hike my.hike").stdout == "pace 748\n{found}\n"
    expect saved_hike().departures == [0]
  })
}

test "a refused command line creates nothing" with scenarios {
  (arguments, words) = each(
    ("digits -1", "trailhead"),
    ("look nowhere", "isn't a place"),
    ("digits 10t -n 2", "past the end"),
    ("digits 0 -n 0", "--count"),
  )
  with_tool(() => {
    refusal = run_command("{arguments} --hike new.hike")
    expect refusal.exit_code == 2 and refusal.stdout == "" and refusal.stderr.contains(words)
    expect file_names() == []
  })
}

test "a command that can't create its file prints nothing" with scenarios {
  with_tool(() => {
    command = each("look 0", "digits 0")
    expect_trouble(
      run_command("{command} --hike nowhere/my.hike"),
      "nowhere/my.hike",
      "can't write",
    )
    set_disk_fault(:full)
    expect_trouble(run_command("{command} --hike my.hike"), "my.hike", "full")
    expect file_names() == []
  })
}

test "a survey is saved even if its output is lost" with scenarios {
  with_tool(() => {
    command = start_command("{each("look 30", "digits 30")} --hike my.hike")
    command.close_output()
    expect command.wait_for_exit(1s) == 141 and command.stderr() == ""
    expect saved_hike().trail.height(30) is not none
  })
}

test "a command that can't save finishes its output, and exits with 3 in place of 0"
    with scenarios {
  arguments = each("look 30", "digits 30 -n 150")
  with_tool(() => {
    write_file("my.hike", seasoned_hike())
    set_disk_fault(:full)
    ended = run_command("{arguments} --hike my.hike")
    expect ended.exit_code == 3 and ended.stdout == run_command(arguments).stdout
    expect ended.stderr.contains("not saved") and ended.stderr.contains("my.hike")

    unread = start_command("{arguments} --hike my.hike")
    unread.close_output()
    expect unread.wait_for_exit(1s) == 141 and unread.stderr().contains("not saved")
    expect read_file_bytes("my.hike") == seasoned_hike()
  })
}

test "a kill, a power cut or a failing disk leaves a hike as it was before or after"
    with scenarios {
  var hike = Hike()
  hike.teleport(1)
  hike.learn(Stretch { start: 0, heights: [3] })
  with_tool(() => {
    write_file("my.hike", hike_format.encode(hike))
    scenarios.check_all_or_nothing("digits 0 -n 3 --hike my.hike")
  })
}

test "two commands at once lose none of each other's ground" with scenarios {
  with_tool(() => {
    if each(false, true) { write_file("my.hike", seasoned_hike()) }
    scenarios.check_concurrent(
      "digits 0 -n 3 --hike my.hike",
      "digits 100 -n 3 --hike my.hike",
      busy: ["in use"],
    )
  })
}

fn screen_of(game: HostProcess) -> Text {
  var pane = tui.Pane.new(80, 24, 0)
  _ = pane.push(game.terminal_output().bytes)
  pane.frame(0).text()
}

fn press(game: HostProcess, keys: Str, until: Str) {
  game.type_text(keys)
  expect becomes_true(5s, () => screen_of(game).contains(until))
}

fn start_game(arguments: Str = "--hike my.hike") -> HostProcess {
  game = start_command(arguments, has_terminal: true)
  press(game, "", until: "pace")
  game
}

type Stop = quit | interrupt | terminate | hang_up

// Types some last keys, stops the game straight after them, and returns how it should exit.
fn stop(game: HostProcess, keys: Str, how: Stop) -> Int {
  game.type_text(keys)
  _ = tasks.sleep(20ms)
  match how {
    :quit => game.type_text("q")
    :interrupt => game.type_text("\x03")
    :terminate => game.signal(:term)
    :hang_up => game.signal(:hup)
  }

  match how {
    :quit => 0
    :interrupt => 130
    :terminate => 143
    :hang_up => 129
  }
}

test "however it's stopped, the game resumes its pace, journal, teleports and ground"
    with scenarios {
  with_tool(() => {
    game = start_game()
    press(game, "t64\r", until: "pace 64   height 9")
    press(game, "t746\r", until: "found the elf!")
    code = stop(game, "ll", each(Stop.all))
    expect game.wait_for_exit(1s) == code
    expect saved_hike().pace == 748 and saved_hike().trail.is_known_around([0, 64, 748])

    again = start_game()
    press(again, "j", until: "elf   E1F   at pace 746")
    press(again, "jb", until: "pace 64   height 9")
    press(again, "b", until: "pace 0   height 3")
    press(again, "b", until: "no teleport to go back from")
  })
}

fn Trail.is_known_around(self, paces: [Pace]) -> Bool {
  paces.all(pace => next_survey.for_game(self, pace, 12) is none)
}

test "the game makes the folders of its usual file, where journal finds it" with scenarios {
  (variables, file) = each(
    ("XDG_STATE_HOME=/new/state HOME=/me", "/new/state/pi-hike/hike"),
    ("HOME=/me", "/me/.local/state/pi-hike/hike"),
  )
  with_tool(() => {
    game = start_game(variables)
    expect read_file_bytes(file) is not none
    code = stop(game, "t64\r", :quit)
    expect game.wait_for_exit(1s) == code
    expect run_command("{variables} journal").stdout == "pace 64\nsights 0/11\n"
  })
}

test "whatever XDG_STATE_HOME is, the usual hike doesn't depend on the working folder"
    with scenarios {
  value = each("/state", "/state/", "", "state", "a/b", ".", "./state", "../state", "~", "~/state")
  folder = if value is "/state" | "/state/" { "/state" } else { "/me/.local/state" }
  variables = "XDG_STATE_HOME={value} HOME=/me"
  with_tool(() => {
    game = start_game(variables)
    press(game, "t64\r", until: "pace 64   height 9")
    game.type_text("q")
    expect game.wait_for_exit(1s) == 0 and file_names() == ["{folder}/pi-hike/hike"]
    expect run_command("{variables} journal").stdout == "pace 64\nsights 0/11\n"
    expect run_command("{variables} digits +0 -n 1 --known") == CommandResult { stdout: "9\n" }
    expect run_command("{variables} look +0 --known") == run_command("look 64")
  })
}

test "a game that can't have its file shows only why" with scenarios {
  with_tool(() => {
    write_file("notes.txt", "pace 0\n")
    _ = start_game()
    (file, words) =
      each(("notes.txt", "damaged"), ("my.hike", "in use"), ("no/hike", "can't write"))
    refused = start_command("--hike {file}", has_terminal: true)
    expect refused.wait_for_exit(1s) == 3
    shown = refused.terminal_output()
    expect shown.starts_with("pi-hike: ") and shown.lines().size == 1 and not shown.has('\x1b')
    expect shown.contains(file) and shown.contains(words)
  })
}

test "a game keeps out look and digits but not journal, until it's killed" with scenarios {
  with_tool(() => {
    game = start_game()
    command = "{each("look 0", "digits 0")} --hike my.hike"
    expect_trouble(run_command(command), "my.hike", "in use")
    expect run_command("journal --hike my.hike").stdout == "pace 0\nsights 0/11\n"
    game.signal(:kill)
    expect game.wait_for_exit(1s) == 137 and run_command(command).exit_code == 0
  })
}

test "a game that ends with something unsaved says so, and exits with 3 in place of 0"
    with scenarios {
  with_tool(() => {
    game = start_game()
    set_disk_fault(:full)
    last_good = read_file_bytes("my.hike")
    code = stop(game, "t64\r", each(Stop.all))
    expect game.wait_for_exit(1s) == if code == 0 { 3 } else { code }
    expect game.terminal_output().contains(`the hike is not saved: can't write "my.hike"`)
    expect read_file_bytes("my.hike") == last_good
  })
}

test "a game that's killed or loses power lacks at most two seconds" with scenarios {
  with_tool(() => {
    if each(false, true) { set_disk_fault(:slow(300ms)) }
    game = start_game()
    press(game, "t64\r", until: "pace 64   height 9")

    // Changes that keep coming mustn't put a save off.
    for steps in 1..=30 {
      game.type_text("l")
      _ = tasks.sleep(100ms)
      expect steps < 20 or saved_hike().pace >= 64 + steps - 19
    }

    _ = tasks.sleep(1900ms)
    if each(false, true) { scenarios.power_loss() } else { game.signal(:kill) }
    expect saved_hike().pace == 94 and saved_hike().departures == [0]
    expect saved_hike().trail.is_known_around([0, 64, 94])
  })
}

test "a game that can't save says so, goes on, and saves once it can" with scenarios {
  with_tool(() => {
    game = start_game()
    set_disk_fault(each(:full, :error))
    press(game, "t64\r", until: "\nNot saved")
    press(game, "l", until: "pace 65")
    expect saved_hike().pace == 0 and screen_of(game).contains("\nNot saved")

    set_disk_fault(:ok)
    _ = tasks.sleep(2s)
    expect saved_hike().pace == 65 and not screen_of(game).contains("Not saved")
    game.type_text("q")
    expect game.wait_for_exit(1s) == 0 and not game.terminal_output().contains("pi-hike:")
  })
}

test "a game doesn't write over a file that's damaged while it runs" with scenarios {
  with_tool(() => {
    game = start_game()
    write_file("my.hike", "my notes")
    press(game, "t64\r", until: "\nNot saved")
    game.type_text("q")
    expect game.wait_for_exit(1s) == 3 and game.terminal_output().contains("damaged")
    expect read_file_bytes("my.hike") == "my notes".bytes
  })
}

// What another program may do to a file that's in use.
type Mishap = nothing | copied_back | removed | cut_short | altered | other_hike

// Returns what it leaves in my.hike, unless the game may write there.
fn befall(mishap: Mishap) -> List<u8>? {
  sound = read_file_bytes("my.hike") else panic("it's missing")
  left: List<u8>? = match mishap {
    :nothing | :copied_back | :removed => none
    :cut_short => copy sound[..sound.size - 1]
    :altered => concat([sound[..30], [sound[30] ^ 1], sound[31..]])
    :other_hike => seasoned_hike()
  }

  if mishap is :copied_back | :removed { remove_file("my.hike") }
  if mishap is :copied_back { write_file("my.hike", sound) }
  if left is some(contents) { write_file("my.hike", contents) }
  left
}

// Leaves the hiker at pace 64, with everything saved.
fn start_resting_game() -> HostProcess {
  game = start_game()
  press(game, "t64\r", until: "pace 64   height 9")
  _ = tasks.sleep(2s)
  game
}

fn expect_whole_hike(pace: Pace) {
  hike = saved_hike()
  expect hike.pace == pace and hike.departures == [0] and hike.trail.is_known_around([0, 64])
}

test "whatever befell its file, a game ends with its hike there, or says that it isn't"
    with scenarios {
  (keys, pace) = each(("", 64), ("l", 65))
  with_tool(() => {
    game = start_resting_game()
    last_save = read_file_bytes("my.hike")
    foreign = befall(each(Mishap.all))
    code = stop(game, keys, each(Stop.all))
    expect game.wait_for_exit(1s) == if code == 0 and foreign is not none { 3 } else { code }
    expect game.terminal_output().contains(`not saved: "my.hike"`) == (foreign is not none)
    if foreign is none {
      expect_whole_hike(pace)
      if keys == "" { expect read_file_bytes("my.hike") == last_save }
    } else {
      expect game.terminal_output().contains(`not saved: "my.hike" has been damaged`)
      expect read_file_bytes("my.hike") == foreign
    }
  })
}

test "whatever befell its file, Ctrl-Z leaves the hike there, or the game goes on trying"
    with scenarios {
  (keys, pace) = each(("", 64), ("l", 65))
  with_tool(() => {
    game = start_resting_game()
    foreign = befall(each(Mishap.all))
    game.type_text("{keys}\x1a")
    _ = tasks.sleep(20ms)
    if foreign is not none {
      game.signal(:cont)
      press(game, "", until: "\nNot saved")
      expect read_file_bytes("my.hike") == foreign
      remove_file("my.hike")
      _ = tasks.sleep(2s)
      expect not screen_of(game).contains("Not saved")
    }

    expect_whole_hike(pace)
  })
}

test "a game that can't put back a removed file says so" with scenarios {
  with_tool(() => {
    game = start_resting_game()
    remove_file("my.hike")
    set_disk_fault(:full)
    game.type_text("q")
    expect game.wait_for_exit(1s) == 3
    expect game.terminal_output().contains(`the hike is not saved: can't write "my.hike"`)
  })
}

test "checking a sound file writes nothing, however the game is suspended and stopped"
    with scenarios {
  with_tool(() => {
    game = start_resting_game()
    changes = changes_tried()
    game.type_text("\x1a")
    _ = tasks.sleep(20ms)
    game.signal(:cont)
    code = stop(game, "", each(Stop.all))
    expect game.wait_for_exit(1s) == code and changes_tried() == changes
  })
}

test "a resting hiker's file isn't written again" with scenarios {
  with_tool(() => {
    game = start_game()
    _ = tasks.sleep(2s)
    changes = changes_tried()
    press(game, "hrt0\rj", until: "Journal")
    _ = tasks.sleep(5s)
    game.type_text("jq")
    expect game.wait_for_exit(1s) == 0
    expect changes_tried() == changes
  })
}

test "whatever fails during a game, its file is the hike as it was at some moment" with scenarios {
  // Each is a pace, and the teleports that led there.
  moments: List<(Int, List<Int>)> = [(0, []), (9, [0]), (70, [0, 9]), (5, [0, 9])]
  with_tool(() => {
    expect run_command("digits 0 -n 120 --hike my.hike").exit_code == 0
    simulate(() => {
      game = start_command("--hike my.hike", has_terminal: true)
      for keys in ["t9\r", "t70\r", "bt5\r", "q"] {
        _ = tasks.sleep(300ms)
        game.type_text(keys)
      }

      if game.wait_for_exit(10s) == 0 { expect saved_hike().pace == 5 }
      game.signal(:kill)
    })

    hike = saved_hike()
    expect moments.has((hike.pace, hike.departures.map(pace => Int(pace))))
    expect fraction.spell(hike.trail.heights_from(0, 80)) == reference.opening[..80]
  })
}

const elf_postcard = """
                                                *<:) elf

                                               ▂         ██████▂
                                              ▃█         ███████▄
             ▁▂▄▅▆▄▂                ▂▆▂      ▄██▃       █████████▆               ▃
       █████████████▆▄▂            ▅███▅    ▄████       ███████████▂            ▁█
      ▃████████████████▄         ▂▇█████▇▂@▅█████▃     ▇████████████▂           ██
      ██████████████████▆      ▃▆█████████▆███████     ██████████████▂         ▇██
     ▆████████████████████▂  ▃▇███████████████████▃   ▅███████████████        ▅███
     ██████████████████████▄▇██████████████████████   █████████████████     ▂▄████
    ███████████████████████████████████████████████▃ ▄██████████████████ ▂▄███████
   ▃████████████████████████████████████████████████ █████████████████████████████
   █████████████████████████████████████████████████▄█████████████████████████████
  ▆███████████████████████████████████████████████████████████████████████████████
  0    B    B    C    A    5    8    C   [8]   E    1    F    F    A    3    5
                 └1,435                   └1,440                   └1,445
  """

const fog_postcard = """



  ~~   ~~~~   ~~~~   ~~~~   ~~~~   ~~~~   ~~~~   ~~~~   ~~~~   ~~~~   ~~~~   ~~~~

  ~   ~~~~   ~~~~   ~~~~   ~~~~   ~~~~   ~~~~   ~~~~   ~~~~   ~~~~   ~~~~   ~~~~

     ~~~~   ~~~~   ~~~~   ~~~~   ~~~~   ~~@~   ~~~~   ~~~~   ~~~~   ~~~~   ~~~~

    ~~~~   ~~~~   ~~~~   ~~~~   ~~~~   ~~~~   ~~~~   ~~~~   ~~~~   ~~~~   ~~~~   ~

   ~~~~   ~~~~   ~~~~   ~~~~   ~~~~   ~~~~   ~~~~   ~~~~   ~~~~   ~~~~   ~~~~   ~~

  ~~~~   ~~~~   ~~~~   ~~~~   ~~~~   ~~~~   ~~~~   ~~~~   ~~~~   ~~~~   ~~~~   ~~~
  ?    ?    ?    ?    ?    ?    ?    ?   [?]   ?    ?    ?    ?    ?    ?    ?
                 └8,999,999,999,995       └9,000,000,000,000
  """

test "look --known draws the ground that a hike has, and fog however far away it is"
    with scenarios {
  with_tool(() => {
    expect run_command("digits 1,410 -n 64 --hike my.hike").exit_code == 0
    expect run_command("look 1440 --known --hike my.hike")
      == CommandResult { stdout: "{elf_postcard}\n" }
    expect run_command("look 9t --hike my.hike --known")
      == CommandResult { stdout: "{fog_postcard}\n" }
  })
}

test "look --known counts from the saved pace, and draws fog beside known ground" with scenarios {
  with_tool(() => {
    write_file("/me/.local/state/pi-hike/hike", seasoned_hike())
    postcard = run_command("HOME=/me look -9,998,558 --known")
    expect postcard.exit_code == 0 and postcard.stdout.contains("?    E   [1]   F    ?")
    expect postcard.stdout.contains("*<:) elf") and postcard.stdout.contains("~~~~")
  })
}

const fog_warning = "pi-hike: the paces marked ? are still in fog\n"

test "digits --known prints the heights that a hike has" with scenarios {
  with_tool(() => {
    expect run_command("digits 1,410 -n 64 --hike my.hike").stdout
      == "C6732C68C4F5573695B27B0BBCA58C8E1FFA35DB8F011A010FA3D98FD2183B84\n"
    expect run_command("digits +1,430 -n 40 --known --hike my.hike")
      == CommandResult { stdout: "7B0BBCA58C8E1FFA35DB8F011A010FA3D98FD218\n" }
  })
}

test "digits --known marks each pace in fog, goes on past it, and exits with 4" with scenarios {
  (arguments, line) = each(
    ("1440 -n 4", "?E1F"),
    ("1441 -n 4", "E1F?"),
    ("-9,998,560 -n 5", "?E1F?"),
    ("+0", "?".repeat(32)),
    ("10t -n 1", "?"),
    // These take several batches. In the second, only the first batch has fog.
    ("1441 -n 14193", "E1F{"?".repeat(14_187)}FFF"),
    ("{15_631 - batch_size} -n {batch_size + 3}", "{"?".repeat(batch_size)}FFF"),
  )
  with_tool(() => {
    write_file("/me/.local/state/pi-hike/hike", seasoned_hike())
    expect run_command("HOME=/me digits {arguments} --known")
      == CommandResult { exit_code: 4, stdout: "{line}\n", stderr: fog_warning }
  })
}

type Patches = List<(NearPace, ShortWalk)> where it.size <= 4

test "digits --known prints pi on each patch of known ground, and nowhere else" (
  patches: Patches,
  start: NearPace,
  count: ShortWalk,
) with scenarios {
  pi = reference.machin_digits(300)
  var hike = Hike(), map = List.filled(300, u8('?'))
  for (first, size) in patches {
    letters = pi[first..first + size]
    map[first..first + size].copy_from(letters.bytes)
    hike.learn(made_up.spelled(first, letters))
  }

  line = map[start..start + count].utf8_lossy()
  with_tool(() => {
    write_file("my.hike", hike_format.encode(hike))
    peek = run_command("digits {start} -n {count} --known --hike my.hike")
    expect peek.stdout == "{line}\n" and peek.exit_code == if line.has('?') { 4 } else { 0 }
  })
}

test "digits --known goes past a height in doubt, as it does any fog" with scenarios {
  var hike = Hike()
  for start in [17, 20, 21] { hike.learn(short_of_doubt(start, 3)) }
  with_tool(() => {
    write_file("my.hike", hike_format.encode(hike))
    expect run_command("digits 18 -n 5 --known --hike my.hike")
      == CommandResult { exit_code: 4, stdout: "23?56\n", stderr: fog_warning }
  })
}

fn each_peek() -> Text { each("look 0 --known", "digits 0 --known") }

test "a peek refuses a file just as journal does, and makes none" with scenarios {
  (options, words) = each(
    ("--hike new.hike", "missing"),
    ("--hike notes.txt", "damaged"),
    ("--hike secret.hike", "can't read"),
    ("--hike /tmp", "can't read"),
    ("", "missing"),
  )
  with_tool(() => {
    write_file("notes.txt", "3243F6A8885A308D\n")
    write_file("secret.hike", seasoned_hike())
    main_host().edit_disk(disk => { disk.denied = ["secret.hike"] })
    changes = changes_tried()
    refusal = run_command("HOME=/me {each_peek()} {options}")
    expect refusal.exit_code == 3 and refusal.stderr.contains(words)
    expect refusal == run_command("HOME=/me journal {options}") and changes_tried() == changes
  })
}

fn changes_tried() -> Int { main_host().edit_disk(disk => disk.changes_tried) }

test "a peek refuses a command line just as the command does without --known" with scenarios {
  arguments = each(
    "look nowhere",
    "look 3.14",
    "look -10,000,001",
    "look +10t",
    "digits 0,500k",
    "digits -10,000,001",
    "digits 10t -n 2",
    "digits 0 -n 0",
    "digits 1 -n {Int.max_value()}",
  )
  with_tool(() => {
    write_file("my.hike", seasoned_hike())
    refusal = run_command("{arguments} --known --hike my.hike")
    expect refusal.exit_code == 2 and refusal == run_command("{arguments} --hike my.hike")
  })
}

test "a peek ends quietly with 141 when its reader has gone" with scenarios {
  with_tool(() => {
    write_file("my.hike", seasoned_hike())
    command = start_command("{each_peek()} --hike my.hike")
    command.close_output()
    expect command.wait_for_exit(1s) == 141 and command.stderr() == ""
  })
}

test "a peek changes nothing on the disk" with scenarios {
  with_tool(() => {
    write_file("my.hike", seasoned_hike())
    changes = changes_tried()
    expect run_command("{each_peek()} --hike my.hike").stdout.contains("?")
    expect changes_tried() == changes and read_file_bytes("my.hike") == seasoned_hike()
  })
}

test "a peek shows a running game's last save, and the game goes on saving" with scenarios {
  with_tool(() => {
    game = start_game("HOME=/me")
    press(game, "t64\r", until: "pace 64   height 9")
    _ = tasks.sleep(2s)
    expect run_command("HOME=/me look +0 --known") == run_command("look 64")

    set_disk_fault(:full)
    press(game, "l", until: "\nNot saved")
    expect run_command("HOME=/me digits +0 -n 4 --known") == run_command("digits 64 -n 4")

    set_disk_fault(:ok)
    _ = tasks.sleep(2s)
    expect run_command("HOME=/me digits +0 -n 4 --known") == run_command("digits 65 -n 4")
    game.type_text("q")
    expect game.wait_for_exit(1s) == 0
  })
}

test "a peek and a command that saves never keep each other out" with scenarios {
  peek = "{each_peek()} --hike my.hike"
  walk = "digits 0 -n 3 --hike my.hike"
  (paused, other) = each((peek, walk), (walk, peek))
  with_tool(() => {
    write_file("my.hike", seasoned_hike())
    scenarios.check_concurrent(paused, other)
  })
}

test "the game and journal don't take --known" with scenarios {
  with_tool(() => {
    arguments = each("--known", "journal --known", "--known journal")
    refused = start_command("{arguments} --hike my.hike", has_terminal: true)
    expect refused.wait_for_exit(1s) == 2 and refused.terminal_output().contains("--known")
    expect run_command("{arguments} --hike my.hike").stdout == ""
    expect file_names() == []
  })
}

test "the help explains --hike and journal" with scenarios {
  with_tool(() => {
    help = run_command("--help").stdout
    expect help.contains("--hike FILE")
      and help.contains("journal")
      and help.contains("pi-hike/hike")
  })
}

test "the help explains --known, and lists it for look and digits" with scenarios {
  with_tool(() => {
    expect run_command("--help").stdout.contains("With --known, look and digits")
    expect run_command("{each("look", "digits")} --help").stdout.contains("  --known  ")
  })
}
