// How any run begins and ends. The other tests of the whole program are beside the module that
// they're about, or in playing.tests, keeping.tests and peeking.tests.
import server/scenarios { main_host, read_file_bytes, run_command, start_command, write_file }
import ./harness {
  each_peek, expect_trouble, file_names, saved_hike, seasoned_hike, seasoned_journal,
}

// Runs a scene in which the real main can be started on a simulated machine.
pub fn with_tool(scene: fn()) { scenarios.run(main, autostart: false, scene) }

// Lost output

test "a command ends quietly with 141 when its reader has gone" with scenarios {
  with_tool(() => {
    command = start_command(each("look 0", "digits 0", "digits 0 -n 1000000000"))
    command.close_output()
    expect command.wait_for_exit(1s) == 141 and command.stderr() == ""
  })
}

test "a peek ends quietly with 141 when its reader has gone" with scenarios {
  with_tool(() => {
    write_file("my.hike", seasoned_hike())
    command = start_command("{each_peek()} --hike my.hike")
    command.close_output()
    expect command.wait_for_exit(1s) == 141 and command.stderr() == ""
  })
}

test "a survey is saved even if its output is lost" with scenarios {
  with_tool(() => {
    command = start_command("{each("look 30", "digits 30")} --hike my.hike")
    command.close_output()
    expect command.wait_for_exit(1s) == 141 and command.stderr() == ""
    expect saved_hike().trail.height(30) is not none
  })
}

// Refusals

test "a refused command line creates nothing" with scenarios {
  (arguments, words) = each(
    ("digits -1", "trailhead"),
    ("look nowhere", "isn't a place"),
    ("digits 10t -n 2", "past the end"),
    ("digits 0 -n 0", "--count"),
  )
  with_tool(() => {
    refusal = run_command("{arguments} --hike new.hike")
    expect refusal.exit_code == 2 and refusal.stdout == "" and refusal.stderr.contains(words)
    expect file_names() == []
  })
}

test "a damaged file is refused, and left as it was" with scenarios {
  sound = seasoned_hike()
  var altered = copy sound
  altered[sound.size / 2] ^= 1
  damaged: List<u8> = each(
    [],
    copy "pace 0\nsights 0/11\n".bytes,
    copy seasoned_journal.bytes,
    copy sound[..sound.size - 1],
    sound + [0],
    altered,
  )
  with_tool(() => {
    write_file("notes.txt", damaged)
    for command in ["", "journal", "look 0", "digits 0", "look 0 --known", "digits 0 --known"] {
      expect_trouble(run_command("{command} --hike notes.txt"), "notes.txt", "damaged")
    }

    expect read_file_bytes("notes.txt") == damaged
  })
}

test "a damaged file is refused before a bad place is" with scenarios {
  with_tool(() => {
    write_file("notes.txt", "my notes\n")
    expect_trouble(run_command("digits -1 --hike notes.txt"), "notes.txt", "damaged")
  })
}

test "a file that can't be read is refused" with scenarios {
  with_tool(() => {
    write_file("folder/my.hike", seasoned_hike())
    main_host().edit_disk(disk => { disk.denied = ["folder/my.hike"] })
    (command, file) = (each("journal", "look 0", "digits 0"), each("folder", "folder/my.hike"))
    expect_trouble(run_command("{command} --hike {file}"), file, "can't read")
  })
}
