// These tests run the real main on a simulated machine.
import server/scenarios { CommandResult, run_command, start_command }
import ./known

fn with_tool(scene: fn()) { scenarios.run(main, autostart: false, scene) }

test "digits prints pi, across several stretches" with scenarios {
  with_tool(() => {
    expect run_command("digits 0") == CommandResult { stdout: "{known.opening[..32]}\n" }
    expect run_command("digits 1 -n 1") == CommandResult { stdout: "2\n" }
    expect run_command("digits 7 -n 293").stdout == "{known.machin_digits(300)[7..]}\n"
  })
}

test "digits refuses what isn't on the trail" with scenarios {
  with_tool(() => {
    arguments =
      each("-1", "10000000000001", "10000000000000 -n 2", "0 -n 0", "1 -n {Int.max_value()}")
    refusal = run_command("digits {arguments}")
    expect refusal.exit_code == 2 and refusal.stdout == "" and refusal.stderr != ""
  })
}

test "a place on the command line can be written in any of the game's ways" with scenarios {
  with_tool(() => {
    expect run_command("digits 2^6 -n 4").stdout == "{known.opening[64..68]}\n"
    expect run_command("digits 3.14")
      == CommandResult { exit_code: 2, stderr: "pi-hike: that falls between two paces\n" }
  })
}

test "a command refuses a comma that can't mark thousands" with scenarios {
  with_tool(() => {
    refusal = run_command(
      each(
        "digits 0,500k",
        "look 1234,567k",
        "digits 2^0,010",
        "digits 1234,567t",
        "digits +012,345.5",
      )
    )
    expect refusal.exit_code == 2 and refusal.stdout == ""
    expect refusal.stderr.contains("that isn't a place")
  })
}

test "look draws the mountains around a place" with scenarios {
  with_tool(() => {
    postcard = run_command("look 3")
    expect postcard.exit_code == 0 and postcard.stdout.contains("@█")
    expect postcard.stdout.contains("3    2    4   [3]   F    6    A    8    8    8    5\n")
  })
}

test "a command ends quietly with 141 when its reader has gone" with scenarios {
  with_tool(() => {
    command = start_command(each("look 0", "digits 0", "digits 0 -n 1000000000"))
    command.close_output()
    expect command.wait_for_exit(1s) == 141 and command.stderr() == ""
  })
}

test "the game says so if there's no terminal" with scenarios {
  with_tool(() => {
    refusal = run_command("")
    expect refusal.exit_code == 1 and refusal.stderr.contains("can't use the terminal")
  })
}

// Stands in for the surveys of a land whose height at pace 20 is in doubt.
fn short_of_doubt(start: Pace, _count: Size) -> Stretch {
  size = if start <= 20 { min(3, 20 - start) } else { 3 }
  Stretch { start, heights: List.filled_by(size, at => Digit((start + at) % 16)) }
}

test "digits stops at a height that's in doubt, says where, and exits with 1" with scenarios {
  complaint = "pi-hike: rounding leaves the height at pace 20 in doubt\n"
  (start, count, expected) = each(
    (12, 30, CommandResult { exit_code: 1, stdout: "CDEF0123", stderr: complaint }),
    (20, 1, CommandResult { exit_code: 1, stderr: complaint }),
    (12, 8, CommandResult { stdout: "CDEF0123\n" }),
    (21, 4, CommandResult { stdout: "5678\n" }),
  )
  scenarios.run(
    () => print_digits(start, count, short_of_doubt) catch _ { 2 },
    autostart: false,
    () => { expect run_command("") == expected },
  )
}

test "digits can end on the last pace" with scenarios {
  scenarios.run(
    () => print_digits(last_pace - 3, 4, short_of_doubt) catch _ { 2 },
    autostart: false,
    () => { expect run_command("") == CommandResult { stdout: "DEF0\n" } },
  )
}
