// `journal`, as the whole program runs it.
import server/scenarios { CommandResult, main_host, read_file_bytes, run_command, write_file }
import ./harness { expect_trouble, seasoned_hike, seasoned_journal }
import ./main { with_tool }

test "journal prints the pace, and the sights in the game's order" with scenarios {
  (file, command) = each(
    ("my.hike", "journal --hike my.hike"),
    ("my.hike", "--hike my.hike journal"),
    ("/state/pi-hike/hike", "XDG_STATE_HOME=/state HOME=/me journal"),
    ("/me/.local/state/pi-hike/hike", "HOME=/me journal"),
    ("/me/.local/state/pi-hike/hike", "XDG_STATE_HOME= HOME=/me journal"),
    ("/me/.local/state/pi-hike/hike", "XDG_STATE_HOME=state HOME=/me journal"),
  )
  with_tool(() => {
    write_file(file, seasoned_hike())
    expect run_command(command) == CommandResult { stdout: seasoned_journal }
    expect read_file_bytes(file) == seasoned_hike()
  })
}

test "journal says so if there's no file, and makes none" with scenarios {
  with_tool(() => {
    expect_trouble(run_command("journal --hike new.hike"), "new.hike", "missing")
    expect_trouble(run_command("HOME=/me journal"), "/me/.local/state/pi-hike/hike", "missing")
    expect_trouble(run_command("HOME= journal"), "pi-hike/hike", "HOME")
    expect_trouble(run_command("XDG_STATE_HOME=state HOME= journal"), "pi-hike/hike", "absolute")
    expect main_host().edit_disk(disk => disk.files.is_empty() and not disk.is_folder("/me"))
  })
}
