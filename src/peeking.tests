// `look` and `digits` with --known, as the whole program runs them.
import tasks
import server/scenarios {
  CommandResult, main_host, read_file_bytes, run_command, set_disk_fault, write_file,
}
import ./digits { short_of_doubt }
import ./harness {
  NearPace, ShortWalk, changes_tried, each_peek, elf_postcard, fog_warning, press, seasoned_hike,
  start_game,
}
import ./hike { Hike }
import ./hike_format
import ./keeper { batch_size }
import ./made_up
import ./main { with_tool }
import ./reference

// look

const fog_postcard = """



  ~~   ~~~~   ~~~~   ~~~~   ~~~~   ~~~~   ~~~~   ~~~~   ~~~~   ~~~~   ~~~~   ~~~~

  ~   ~~~~   ~~~~   ~~~~   ~~~~   ~~~~   ~~~~   ~~~~   ~~~~   ~~~~   ~~~~   ~~~~

     ~~~~   ~~~~   ~~~~   ~~~~   ~~~~   ~~@~   ~~~~   ~~~~   ~~~~   ~~~~   ~~~~

    ~~~~   ~~~~   ~~~~   ~~~~   ~~~~   ~~~~   ~~~~   ~~~~   ~~~~   ~~~~   ~~~~   ~

   ~~~~   ~~~~   ~~~~   ~~~~   ~~~~   ~~~~   ~~~~   ~~~~   ~~~~   ~~~~   ~~~~   ~~

  ~~~~   ~~~~   ~~~~   ~~~~   ~~~~   ~~~~   ~~~~   ~~~~   ~~~~   ~~~~   ~~~~   ~~~
  ?    ?    ?    ?    ?    ?    ?    ?   [?]   ?    ?    ?    ?    ?    ?    ?
                 └8,999,999,999,995       └9,000,000,000,000
  """

test "look --known draws the ground that a hike has, and fog however far away it is"
    with scenarios {
  with_tool(() => {
    expect run_command("digits 1,410 -n 64 --hike my.hike").exit_code == 0
    expect run_command("look 1440 --known --hike my.hike")
      == CommandResult { stdout: "{elf_postcard}\n" }
    expect run_command("look 9t --hike my.hike --known")
      == CommandResult { stdout: "{fog_postcard}\n" }
  })
}

test "look --known counts from the saved pace, and draws fog beside known ground" with scenarios {
  with_tool(() => {
    write_file("/me/.local/state/pi-hike/hike", seasoned_hike())
    postcard = run_command("HOME=/me look -9,998,558 --known")
    expect postcard.exit_code == 0 and postcard.stdout.contains("?    E   [1]   F    ?")
    expect postcard.stdout.contains("*<:) elf") and postcard.stdout.contains("~~~~")
  })
}

// digits

test "digits --known prints the heights that a hike has" with scenarios {
  with_tool(() => {
    expect run_command("digits 1,410 -n 64 --hike my.hike").stdout
      == "C6732C68C4F5573695B27B0BBCA58C8E1FFA35DB8F011A010FA3D98FD2183B84\n"
    expect run_command("digits +1,430 -n 40 --known --hike my.hike")
      == CommandResult { stdout: "7B0BBCA58C8E1FFA35DB8F011A010FA3D98FD218\n" }
  })
}

test "digits --known marks each pace in fog, goes on past it, and exits with 4" with scenarios {
  (arguments, line) = each(
    ("1440 -n 4", "?E1F"),
    ("1441 -n 4", "E1F?"),
    ("-9,998,560 -n 5", "?E1F?"),
    ("+0", "?".repeat(32)),
    ("10t -n 1", "?"),
    // These take several batches. In the second, only the first batch has fog.
    ("1441 -n 14193", "E1F{"?".repeat(14_187)}FFF"),
    ("{15_631 - batch_size} -n {batch_size + 3}", "{"?".repeat(batch_size)}FFF"),
  )
  with_tool(() => {
    write_file("/me/.local/state/pi-hike/hike", seasoned_hike())
    expect run_command("HOME=/me digits {arguments} --known")
      == CommandResult { exit_code: 4, stdout: "{line}\n", stderr: fog_warning }
  })
}

type Patches = List<(NearPace, ShortWalk)> where it.size <= 4

test "digits --known prints pi on each patch of known ground, and nowhere else" (
  patches: Patches,
  start: NearPace,
  count: ShortWalk,
) with scenarios {
  pi = reference.machin_digits(300)
  var hike = Hike(), map = List.filled(300, u8('?'))
  for (first, size) in patches {
    letters = pi[first..first + size]
    map[first..first + size].copy_from(letters.bytes)
    hike.learn(made_up.spelled(first, letters))
  }

  line = map[start..start + count].utf8_lossy()
  with_tool(() => {
    write_file("my.hike", hike_format.encode(hike))
    peek = run_command("digits {start} -n {count} --known --hike my.hike")
    expect peek.stdout == "{line}\n" and peek.exit_code == if line.has('?') { 4 } else { 0 }
  })
}

test "digits --known goes past a height in doubt, as it does any fog" with scenarios {
  var hike = Hike()
  for start in [17, 20, 21] { hike.learn(short_of_doubt(start, 3)) }
  with_tool(() => {
    write_file("my.hike", hike_format.encode(hike))
    expect run_command("digits 18 -n 5 --known --hike my.hike")
      == CommandResult { exit_code: 4, stdout: "23?56\n", stderr: fog_warning }
  })
}

// Refusals

test "a peek refuses a file just as journal does, and makes none" with scenarios {
  (options, words) = each(
    ("--hike new.hike", "missing"),
    ("--hike notes.txt", "damaged"),
    ("--hike secret.hike", "can't read"),
    ("--hike /tmp", "can't read"),
    ("", "missing"),
  )
  with_tool(() => {
    write_file("notes.txt", "3243F6A8885A308D\n")
    write_file("secret.hike", seasoned_hike())
    main_host().edit_disk(disk => { disk.denied = ["secret.hike"] })
    changes = changes_tried()
    refusal = run_command("HOME=/me {each_peek()} {options}")
    expect refusal.exit_code == 3 and refusal.stderr.contains(words)
    expect refusal == run_command("HOME=/me journal {options}") and changes_tried() == changes
  })
}

test "a peek refuses a command line just as the command does without --known" with scenarios {
  arguments = each(
    "look nowhere",
    "look 3.14",
    "look -10,000,001",
    "look +10t",
    "digits 0,500k",
    "digits -10,000,001",
    "digits 10t -n 2",
    "digits 0 -n 0",
    "digits 1 -n {Int.max_value()}",
  )
  with_tool(() => {
    write_file("my.hike", seasoned_hike())
    refusal = run_command("{arguments} --known --hike my.hike")
    expect refusal.exit_code == 2 and refusal == run_command("{arguments} --hike my.hike")
  })
}

// Keeping out of the way

test "a peek changes nothing on the disk" with scenarios {
  with_tool(() => {
    write_file("my.hike", seasoned_hike())
    changes = changes_tried()
    expect run_command("{each_peek()} --hike my.hike").stdout.contains("?")
    expect changes_tried() == changes and read_file_bytes("my.hike") == seasoned_hike()
  })
}

test "a peek shows a running game's last save, and the game goes on saving" with scenarios {
  with_tool(() => {
    game = start_game("HOME=/me")
    press(game, "t64\r", until: "pace 64   height 9")
    _ = tasks.sleep(2s)
    expect run_command("HOME=/me look +0 --known") == run_command("look 64")

    set_disk_fault(:full)
    press(game, "l", until: "\nNot saved")
    expect run_command("HOME=/me digits +0 -n 4 --known") == run_command("digits 64 -n 4")

    set_disk_fault(:ok)
    _ = tasks.sleep(2s)
    expect run_command("HOME=/me digits +0 -n 4 --known") == run_command("digits 65 -n 4")
    game.type_text("q")
    expect game.wait_for_exit(1s) == 0
  })
}

test "a peek and a command that saves never keep each other out" with scenarios {
  peek = "{each_peek()} --hike my.hike"
  walk = "digits 0 -n 3 --hike my.hike"
  (paused, other) = each((peek, walk), (walk, peek))
  with_tool(() => {
    write_file("my.hike", seasoned_hike())
    scenarios.check_concurrent(paused, other)
  })
}
