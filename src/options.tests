// The command line, as the whole program reads it.
import server/scenarios { CommandResult, run_command, start_command }
import ./harness { file_names }
import ./main { with_tool }
import ./reference

// Places

test "a place on the command line can be written in any of the game's ways" with scenarios {
  with_tool(() => {
    expect run_command("digits 2^6 -n 4").stdout == "{reference.opening[64..68]}\n"
    expect run_command("digits 3.14")
      == CommandResult { exit_code: 2, stderr: "pi-hike: that falls between two paces\n" }
  })
}

test "digits takes a factorial, a hexadecimal number and a power, and --count for -n"
    with scenarios {
  (arguments, line) =
    each(("10! -n 8", "1C9F7EAB"), ("0xCAFE --count 8", "F331D4F9"), ("2^17 -n 8", "1587F627"))
  with_tool(() => {
    expect run_command("digits {arguments}") == CommandResult { stdout: "{line}\n" }
  })
}

test "a command refuses a comma that can't mark thousands" with scenarios {
  with_tool(() => {
    refusal = run_command(
      each(
        "digits 0,500k",
        "look 1234,567k",
        "digits 2^0,010",
        "digits 1234,567t",
        "digits +012,345.5",
      )
    )
    expect refusal.exit_code == 2 and refusal.stdout == ""
    expect refusal.stderr.contains("that isn't a place")
  })
}

// Options and help

test "the game and journal don't take --known" with scenarios {
  with_tool(() => {
    arguments = each("--known", "journal --known", "--known journal")
    refused = start_command("{arguments} --hike my.hike", has_terminal: true)
    expect refused.wait_for_exit(1s) == 2 and refused.terminal_output().contains("--known")
    expect run_command("{arguments} --hike my.hike").stdout == ""
    expect file_names() == []
  })
}

test "the help explains --hike and journal" with scenarios {
  with_tool(() => {
    help = run_command("--help").stdout
    expect help.contains("--hike FILE")
      and help.contains("journal")
      and help.contains("pi-hike/hike")
  })
}

test "the help explains --known, and lists it for look and digits" with scenarios {
  with_tool(() => {
    expect run_command("--help").stdout.contains("With --known, look and digits")
    expect run_command("{each("look", "digits")} --help").stdout.contains("  --known  ")
  })
}
