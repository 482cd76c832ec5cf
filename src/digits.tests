// `digits` without --known, as the whole program runs it.
import server/scenarios { CommandResult, run_command }
import ./harness { fog_warning, saved_hike }
import ./hike_file
import ./main { with_tool }
import ./reference

// Walks

test "digits prints pi, across several stretches" with scenarios {
  with_tool(() => {
    expect run_command("digits 0") == CommandResult { stdout: "{reference.opening[..32]}\n" }
    expect run_command("digits 1 -n 1") == CommandResult { stdout: "2\n" }
    expect run_command("digits 7 -n 293").stdout == "{reference.machin_digits(300)[7..]}\n"
  })
}

test "digits refuses what isn't on the trail" with scenarios {
  with_tool(() => {
    arguments =
      each("-1", "10000000000001", "10000000000000 -n 2", "0 -n 0", "1 -n {Int.max_value()}")
    refusal = run_command("digits {arguments}")
    expect refusal.exit_code == 2 and refusal.stdout == "" and refusal.stderr != ""
  })
}

// Walks in a hike

test "digits creates a hike, and adds to its ground" with scenarios {
  with_tool(() => {
    expect run_command("digits 1441 -n 3 --hike my.hike") == CommandResult { stdout: "E1F\n" }
    expect saved_hike().trail.heights_from(1441, 3) == [0xE, 1, 0xF]
    walk = run_command("digits +1,400 -n 120 --hike my.hike")
    expect walk == CommandResult { stdout: "{reference.machin_digits(1520)[1400..]}\n" }
    expect saved_hike().trail.heights_from(1400, 120).size == 120
    expect run_command("journal --hike my.hike").stdout == "pace 0\nsights 0/11\n"
  })
}

test "digits prints the same heights across a short known stretch" with scenarios {
  line = "C58DE0EEB7B1A0C52DEC1EA4E0CD6A3141B944A31960CC626771AD9355EE4E46630A63"
    + "6701DDD4F399CCEF291CB5B0527C197FCDFED63669B5908D1FD91439783EEF9FF2985F"
  with_tool(() => {
    expect run_command("digits 150,020 -n 60 --hike a.hike")
      == CommandResult { stdout: "{line[20..80]}\n" }
    for flag in ["", "--known"] {
      expect run_command("digits 150k -n 140 {flag} --hike a.hike")
        == CommandResult { stdout: "{line}\n" }
    }

    expect run_command("digits 9t -n 8 --known --hike a.hike")
      == CommandResult { exit_code: 4, stdout: "????????\n", stderr: fog_warning }
  })
}

test "digits prints the same heights up to a long known stretch, and on it" with scenarios {
  pi = reference.machin_digits(1700)
  with_tool(() => {
    expect run_command("digits 200 -n 1500 --hike b.hike")
      == CommandResult { stdout: "{pi[200..]}\n" }
    expect run_command("digits 0 -n 1700 --hike b.hike") == CommandResult { stdout: "{pi}\n" }
  })
}

// Heights in doubt

// Stands in for the surveys of a land whose height at pace 20 is in doubt.
pub fn short_of_doubt(start: Pace, _count: Size) -> Stretch {
  size = if start <= 20 { min(3, 20 - start) } else { 3 }
  Stretch { start, heights: List.filled_by(size, at => Digit((start + at) % 16)) }
}

// Stands in for main.
fn walk_with_doubt(start: Pace, count: Count, has_file: Bool) -> u8 {
  {
    walk = Walk(start, count)
    if has_file {
      var keeper = Keeper.open(hike_file.locate("my.hike"))
      keeper.create_if_missing()
      print(walk, edit keeper, short_of_doubt).exit_code
    } else {
      var scratch = Scratch()
      print(walk, edit scratch, short_of_doubt).exit_code
    }
  } catch _ {
    2
  }
}

test "digits stops at a height that's in doubt, says where, and exits with 1" with scenarios {
  complaint = "pi-hike: rounding leaves the height at pace 20 in doubt\n"
  (start, count, expected) = each(
    (12, 30, CommandResult { exit_code: 1, stdout: "CDEF0123", stderr: complaint }),
    (20, 1, CommandResult { exit_code: 1, stderr: complaint }),
    (12, 8, CommandResult { stdout: "CDEF0123\n" }),
    (21, 4, CommandResult { stdout: "5678\n" }),
  )
  has_file = each(false, true)
  scenarios.run(() => walk_with_doubt(start, count, has_file), autostart: false, () => {
    expect run_command("") == expected
  })
}

test "digits can end on the last pace" with scenarios {
  has_file = each(false, true)
  scenarios.run(() => walk_with_doubt(last_pace - 3, 4, has_file), autostart: false, () => {
    expect run_command("") == CommandResult { stdout: "DEF0\n" }
  })
}
