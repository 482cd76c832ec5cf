// What `look` and `digits` do with a hike, as the whole program runs them.
import server/scenarios {
  CommandResult, read_file_bytes, run_command, set_disk_fault, start_command, write_file,
}
import ./fraction { Digit }
import ./harness {
  NearPace, ShortWalk, changes_tried, expect_trouble, file_names, saved_hike, seasoned_hike,
}
import ./hike { Hike }
import ./hike_format
import ./main { with_tool }
import ./survey { Stretch }

// Using a hike

test "without --hike, look and digits touch no file" with scenarios {
  with_tool(() => {
    expect run_command("HOME=/me {each("look 0", "digits 0")}").exit_code == 0
    expect file_names() == [] and changes_tried() == 0
  })
}

type Visits = List<(NearPace, ShortWalk?)> where it.size <= 4

test "a hike changes nothing that's printed, and no visit is surveyed twice" (visits: Visits)
    with scenarios {
  commands = visits.map(((pace, count)) => {
    if count is some(n) { "digits {pace} -n {n}" } else { "look {pace}" }
  })

  with_tool(() => {
    printed = commands.map(command => run_command(command))
    expect commands.map(command => run_command("{command} --hike my.hike")) == printed
    saved = read_file_bytes("my.hike")
    expect commands.map(command => run_command("{command} --hike my.hike")) == printed
    expect read_file_bytes("my.hike") == saved
  })
}

test "a place with a sign counts from the saved pace, and known ground needs no survey"
    with scenarios {
  // A survey this far out would take an hour.
  var hike = Hike()
  hike.teleport(1_000_000_000_000)
  hike.learn(Stretch { start: hike.pace - 12, heights: List.filled_by(25, at => Digit(at % 16)) })
  with_tool(() => {
    write_file("my.hike", hike_format.encode(hike))
    expect run_command("look +0 --hike my.hike").stdout.contains("A    B   [C]   D    E")
    expect run_command("digits -2 -n 4 --hike my.hike") == CommandResult { stdout: "ABCD\n" }
    expect saved_hike() == hike
  })
}

test "a command finds a sight only by lifting the fog underfoot, and never moves the hiker"
    with scenarios {
  var hike = Hike()
  hike.teleport(748)
  (command, found) = each(
    ("look 750", "sights 1/11\nelf at pace 746"),
    ("digits 746 -n 3", "sights 1/11\nelf at pace 746"),
    ("digits 748", "sights 0/11"),
    ("look 911", "sights 0/11"),
  )
  with_tool(() => {
    write_file("my.hike", hike_format.encode(hike))
    expect run_command("{command} --hike my.hike").exit_code == 0
    expect run_command("journal --hike my.hike").stdout == "pace 748\n{found}\n"
    expect saved_hike().departures == [0]
  })
}

// Trouble with its file

test "a command that can't create its file prints nothing" with scenarios {
  with_tool(() => {
    command = each("look 0", "digits 0")
    expect_trouble(
      run_command("{command} --hike nowhere/my.hike"),
      "nowhere/my.hike",
      "can't write",
    )
    set_disk_fault(:full)
    expect_trouble(run_command("{command} --hike my.hike"), "my.hike", "full")
    expect file_names() == []
  })
}

test "a command that can't save finishes its output, and exits with 3 in place of 0"
    with scenarios {
  arguments = each("look 30", "digits 30 -n 150")
  with_tool(() => {
    write_file("my.hike", seasoned_hike())
    set_disk_fault(:full)
    ended = run_command("{arguments} --hike my.hike")
    expect ended.exit_code == 3 and ended.stdout == run_command(arguments).stdout
    expect ended.stderr.contains("not saved") and ended.stderr.contains("my.hike")

    unread = start_command("{arguments} --hike my.hike")
    unread.close_output()
    expect unread.wait_for_exit(1s) == 141 and unread.stderr().contains("not saved")
    expect read_file_bytes("my.hike") == seasoned_hike()
  })
}

test "a kill, a power cut or a failing disk leaves a hike as it was before or after"
    with scenarios {
  var hike = Hike()
  hike.teleport(1)
  hike.learn(Stretch { start: 0, heights: [3] })
  with_tool(() => {
    write_file("my.hike", hike_format.encode(hike))
    scenarios.check_all_or_nothing("digits 0 -n 3 --hike my.hike")
  })
}

test "two commands at once lose none of each other's ground" with scenarios {
  with_tool(() => {
    if each(false, true) { write_file("my.hike", seasoned_hike()) }
    scenarios.check_concurrent(
      "digits 0 -n 3 --hike my.hike",
      "digits 100 -n 3 --hike my.hike",
      busy: ["in use"],
    )
  })
}
