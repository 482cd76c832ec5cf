// `look` without --known, as the whole program runs it.
import server/scenarios { CommandResult, run_command }
import ./harness { elf_postcard }
import ./main { with_tool }

test "look draws the mountains around a place" with scenarios {
  with_tool(() => {
    postcard = run_command("look 3")
    expect postcard.exit_code == 0 and postcard.stdout.contains("@█")
    expect postcard.stdout.contains("3    2    4   [3]   F    6    A    8    8    8    5\n")
  })
}

const trailhead_postcard = """


                                                              █
                                                             ▂█▆
                                                             ███▃
                                                            ▄████       ▂
                                                            █████▇    ▁▆██▆▂
                                                           ▄██████▄  ▃███████▆▆▆▆▆
                                                           ████████▂▆█████████████
                                                          ▆███████████████████████
                                          @       ▂▄▆▅▄▂▁ ████████████████████████
                                        ███▇▆▄▃▂▄▆████████████████████████████████
                                        ██████████████████████████████████████████
                                        ██████████████████████████████████████████
                                         [3]   2    4    3    F    6    A    8
                                          └0                       └5
  """

test "look draws nothing behind the trailhead" with scenarios {
  with_tool(() => {
    expect run_command("look 0") == CommandResult { stdout: "{trailhead_postcard}\n" }
  })
}

test "look draws the same picture around a little known ground" with scenarios {
  with_tool(() => {
    expect run_command("digits 1,440 -n 1 --hike c.hike") == CommandResult { stdout: "8\n" }
    expect run_command("look 1440 --hike c.hike") == CommandResult { stdout: "{elf_postcard}\n" }
  })
}
