// The game and its file, as the whole program runs them. view.tests has the keys and the screen.
import tasks
import server/scenarios {
  CommandResult, HostProcess, read_file_bytes, remove_file, run_command, set_disk_fault,
  start_command, write_file,
}
import ./fraction
import ./harness {
  changes_tried, expect_trouble, file_names, press, saved_hike, screen_of, seasoned_hike,
  start_game,
}
import ./main { with_tool }
import ./next_survey
import ./pace { Pace }
import ./reference
import ./trail { Trail }

type Stop = quit | interrupt | terminate | hang_up

// Types some last keys, stops the game straight after them, and returns how it should exit.
fn stop(game: HostProcess, keys: Str, how: Stop) -> Int {
  game.type_text(keys)
  _ = tasks.sleep(20ms)
  match how {
    :quit => game.type_text("q")
    :interrupt => game.type_text("\x03")
    :terminate => game.signal(:term)
    :hang_up => game.signal(:hup)
  }

  match how {
    :quit => 0
    :interrupt => 130
    :terminate => 143
    :hang_up => 129
  }
}

fn Trail.is_known_around(self, paces: [Pace]) -> Bool {
  paces.all(pace => next_survey.for_game(self, pace, 12) is none)
}

// Starting

test "the game says so if there's no terminal" with scenarios {
  with_tool(() => {
    refusal = run_command("HOME=/me")
    expect refusal.exit_code == 1 and refusal.stderr.contains("can't use the terminal")
    expect file_names() == []
  })
}

test "the game makes the folders of its usual file, where journal finds it" with scenarios {
  (variables, file) = each(
    ("XDG_STATE_HOME=/new/state HOME=/me", "/new/state/pi-hike/hike"),
    ("HOME=/me", "/me/.local/state/pi-hike/hike"),
  )
  with_tool(() => {
    game = start_game(variables)
    expect read_file_bytes(file) is not none
    code = stop(game, "t64\r", :quit)
    expect game.wait_for_exit(1s) == code
    expect run_command("{variables} journal").stdout == "pace 64\nsights 0/11\n"
  })
}

test "whatever XDG_STATE_HOME is, the usual hike doesn't depend on the working folder"
    with scenarios {
  value = each("/state", "/state/", "", "state", "a/b", ".", "./state", "../state", "~", "~/state")
  folder = if value is "/state" | "/state/" { "/state" } else { "/me/.local/state" }
  variables = "XDG_STATE_HOME={value} HOME=/me"
  with_tool(() => {
    game = start_game(variables)
    press(game, "t64\r", until: "pace 64   height 9")
    game.type_text("q")
    expect game.wait_for_exit(1s) == 0 and file_names() == ["{folder}/pi-hike/hike"]
    expect run_command("{variables} journal").stdout == "pace 64\nsights 0/11\n"
    expect run_command("{variables} digits +0 -n 1 --known") == CommandResult { stdout: "9\n" }
    expect run_command("{variables} look +0 --known") == run_command("look 64")
  })
}

test "a game that can't have its file shows only why" with scenarios {
  with_tool(() => {
    write_file("notes.txt", "pace 0\n")
    _ = start_game()
    (file, words) =
      each(("notes.txt", "damaged"), ("my.hike", "in use"), ("no/hike", "can't write"))
    refused = start_command("--hike {file}", has_terminal: true)
    expect refused.wait_for_exit(1s) == 3
    shown = refused.terminal_output()
    expect shown.starts_with("pi-hike: ") and shown.lines().size == 1 and not shown.has('\x1b')
    expect shown.contains(file) and shown.contains(words)
  })
}

test "a game keeps out look and digits but not journal, until it's killed" with scenarios {
  with_tool(() => {
    game = start_game()
    command = "{each("look 0", "digits 0")} --hike my.hike"
    expect_trouble(run_command(command), "my.hike", "in use")
    expect run_command("journal --hike my.hike").stdout == "pace 0\nsights 0/11\n"
    game.signal(:kill)
    expect game.wait_for_exit(1s) == 137 and run_command(command).exit_code == 0
  })
}

// Saving

test "however it's stopped, the game resumes its pace, journal, teleports and ground"
    with scenarios {
  with_tool(() => {
    game = start_game()
    press(game, "t64\r", until: "pace 64   height 9")
    press(game, "t746\r", until: "found the elf!")
    code = stop(game, "ll", each(Stop.all))
    expect game.wait_for_exit(1s) == code
    expect saved_hike().pace == 748 and saved_hike().trail.is_known_around([0, 64, 748])

    again = start_game()
    press(again, "j", until: "elf   E1F   at pace 746")
    press(again, "jb", until: "pace 64   height 9")
    press(again, "b", until: "pace 0   height 3")
    press(again, "b", until: "no teleport to go back from")
  })
}

test "a game that's killed or loses power lacks at most two seconds" with scenarios {
  with_tool(() => {
    if each(false, true) { set_disk_fault(:slow(300ms)) }
    game = start_game()
    press(game, "t64\r", until: "pace 64   height 9")

    // Changes that keep coming mustn't put a save off.
    for steps in 1..=30 {
      game.type_text("l")
      _ = tasks.sleep(100ms)
      expect steps < 20 or saved_hike().pace >= 64 + steps - 19
    }

    _ = tasks.sleep(1900ms)
    if each(false, true) { scenarios.power_loss() } else { game.signal(:kill) }
    expect saved_hike().pace == 94 and saved_hike().departures == [0]
    expect saved_hike().trail.is_known_around([0, 64, 94])
  })
}

test "a resting hiker's file isn't written again" with scenarios {
  with_tool(() => {
    game = start_game()
    _ = tasks.sleep(2s)
    changes = changes_tried()
    press(game, "hrt0\rj", until: "Journal")
    _ = tasks.sleep(5s)
    game.type_text("jq")
    expect game.wait_for_exit(1s) == 0
    expect changes_tried() == changes
  })
}

// A failing disk

test "a game that can't save says so, goes on, and saves once it can" with scenarios {
  with_tool(() => {
    game = start_game()
    set_disk_fault(each(:full, :error))
    press(game, "t64\r", until: "\nNot saved")
    press(game, "l", until: "pace 65")
    expect saved_hike().pace == 0 and screen_of(game).contains("\nNot saved")

    set_disk_fault(:ok)
    _ = tasks.sleep(2s)
    expect saved_hike().pace == 65 and not screen_of(game).contains("Not saved")
    game.type_text("q")
    expect game.wait_for_exit(1s) == 0 and not game.terminal_output().contains("pi-hike:")
  })
}

test "a game that ends with something unsaved says so, and exits with 3 in place of 0"
    with scenarios {
  with_tool(() => {
    game = start_game()
    set_disk_fault(:full)
    last_good = read_file_bytes("my.hike")
    code = stop(game, "t64\r", each(Stop.all))
    expect game.wait_for_exit(1s) == if code == 0 { 3 } else { code }
    expect game.terminal_output().contains(`the hike is not saved: can't write "my.hike"`)
    expect read_file_bytes("my.hike") == last_good
  })
}

test "whatever fails during a game, its file is the hike as it was at some moment" with scenarios {
  // Each is a pace, and the teleports that led there.
  moments: List<(Int, List<Int>)> = [(0, []), (9, [0]), (70, [0, 9]), (5, [0, 9])]
  with_tool(() => {
    expect run_command("digits 0 -n 120 --hike my.hike").exit_code == 0
    simulate(() => {
      game = start_command("--hike my.hike", has_terminal: true)
      for keys in ["t9\r", "t70\r", "bt5\r", "q"] {
        _ = tasks.sleep(300ms)
        game.type_text(keys)
      }

      if game.wait_for_exit(10s) == 0 { expect saved_hike().pace == 5 }
      game.signal(:kill)
    })

    hike = saved_hike()
    expect moments.has((hike.pace, hike.departures.map(pace => Int(pace))))
    expect fraction.spell(hike.trail.heights_from(0, 80)) == reference.opening[..80]
  })
}

// A file that another program changes

// What another program may do to a file that's in use.
type Mishap = nothing | copied_back | removed | cut_short | altered | other_hike

// Returns what it leaves in my.hike, unless the game may write there.
fn befall(mishap: Mishap) -> List<u8>? {
  sound = read_file_bytes("my.hike") else panic("it's missing")
  left: List<u8>? = match mishap {
    :nothing | :copied_back | :removed => none
    :cut_short => copy sound[..sound.size - 1]
    :altered => concat([sound[..30], [sound[30] ^ 1], sound[31..]])
    :other_hike => seasoned_hike()
  }

  if mishap is :copied_back | :removed { remove_file("my.hike") }
  if mishap is :copied_back { write_file("my.hike", sound) }
  if left is some(contents) { write_file("my.hike", contents) }
  left
}

// Leaves the hiker at pace 64, with everything saved.
fn start_resting_game() -> HostProcess {
  game = start_game()
  press(game, "t64\r", until: "pace 64   height 9")
  _ = tasks.sleep(2s)
  game
}

fn expect_whole_hike(pace: Pace) {
  hike = saved_hike()
  expect hike.pace == pace and hike.departures == [0] and hike.trail.is_known_around([0, 64])
}

test "a game doesn't write over a file that's damaged while it runs" with scenarios {
  with_tool(() => {
    game = start_game()
    write_file("my.hike", "my notes")
    press(game, "t64\r", until: "\nNot saved")
    game.type_text("q")
    expect game.wait_for_exit(1s) == 3 and game.terminal_output().contains("damaged")
    expect read_file_bytes("my.hike") == "my notes".bytes
  })
}

test "whatever befell its file, a game ends with its hike there, or says that it isn't"
    with scenarios {
  (keys, pace) = each(("", 64), ("l", 65))
  with_tool(() => {
    game = start_resting_game()
    last_save = read_file_bytes("my.hike")
    foreign = befall(each(Mishap.all))
    code = stop(game, keys, each(Stop.all))
    expect game.wait_for_exit(1s) == if code == 0 and foreign is not none { 3 } else { code }
    expect game.terminal_output().contains(`not saved: "my.hike"`) == (foreign is not none)
    if foreign is none {
      expect_whole_hike(pace)
      if keys == "" { expect read_file_bytes("my.hike") == last_save }
    } else {
      expect game.terminal_output().contains(`not saved: "my.hike" has been damaged`)
      expect read_file_bytes("my.hike") == foreign
    }
  })
}

test "whatever befell its file, Ctrl-Z leaves the hike there, or the game goes on trying"
    with scenarios {
  (keys, pace) = each(("", 64), ("l", 65))
  with_tool(() => {
    game = start_resting_game()
    foreign = befall(each(Mishap.all))
    game.type_text("{keys}\x1a")
    _ = tasks.sleep(20ms)
    if foreign is not none {
      game.signal(:cont)
      press(game, "", until: "\nNot saved")
      expect read_file_bytes("my.hike") == foreign
      remove_file("my.hike")
      _ = tasks.sleep(2s)
      expect not screen_of(game).contains("Not saved")
    }

    expect_whole_hike(pace)
  })
}

test "a game that can't put back a removed file says so" with scenarios {
  with_tool(() => {
    game = start_resting_game()
    remove_file("my.hike")
    set_disk_fault(:full)
    game.type_text("q")
    expect game.wait_for_exit(1s) == 3
    expect game.terminal_output().contains(`the hike is not saved: can't write "my.hike"`)
  })
}

test "checking a sound file writes nothing, however the game is suspended and stopped"
    with scenarios {
  with_tool(() => {
    game = start_resting_game()
    changes = changes_tried()
    game.type_text("\x1a")
    _ = tasks.sleep(20ms)
    game.signal(:cont)
    code = stop(game, "", each(Stop.all))
    expect game.wait_for_exit(1s) == code and changes_tried() == changes
  })
}
