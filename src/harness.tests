// What the tests of the whole program share, apart from `with_tool`, which is in main.tests.
import extra/tui
import server/scenarios {
  CommandResult, HostProcess, becomes_true, main_host, read_file_bytes, start_command,
}
import ./hike { Hike }
import ./hike_format
import ./survey { Stretch }

// Commands

pub fn expect_trouble(ended: CommandResult, file: Str, words: Str) {
  expect ended.exit_code == 3 and ended.stdout == ""
  expect ended.stderr.contains(file) and ended.stderr.contains(words)
}

pub const fog_warning = "pi-hike: the paces marked ? are still in fog\n"

pub const elf_postcard = """
                                                *<:) elf

                                               ▂         ██████▂
                                              ▃█         ███████▄
             ▁▂▄▅▆▄▂                ▂▆▂      ▄██▃       █████████▆               ▃
       █████████████▆▄▂            ▅███▅    ▄████       ███████████▂            ▁█
      ▃████████████████▄         ▂▇█████▇▂@▅█████▃     ▇████████████▂           ██
      ██████████████████▆      ▃▆█████████▆███████     ██████████████▂         ▇██
     ▆████████████████████▂  ▃▇███████████████████▃   ▅███████████████        ▅███
     ██████████████████████▄▇██████████████████████   █████████████████     ▂▄████
    ███████████████████████████████████████████████▃ ▄██████████████████ ▂▄███████
   ▃████████████████████████████████████████████████ █████████████████████████████
   █████████████████████████████████████████████████▄█████████████████████████████
  ▆███████████████████████████████████████████████████████████████████████████████
  0    B    B    C    A    5    8    C   [8]   E    1    F    F    A    3    5
                 └1,435                   └1,440                   └1,445
  """

pub type NearPace = Int where 0 <= it <= 200
pub type ShortWalk = Int where 1 <= it <= 100

pub fn each_peek() -> Text { each("look 0 --known", "digits 0 --known") }

// The disk

// The fake disk also lists files that have been removed, under keys that begin with a NUL.
pub fn file_names() -> List<Text> {
  main_host().edit_disk(disk => disk.files.keys().filter(name => not name.starts_with("\0")))
}

pub fn changes_tried() -> Int { main_host().edit_disk(disk => disk.changes_tried) }

pub fn saved_hike() -> Hike {
  hike_format.decode(read_file_bytes("my.hike") else panic("it's missing"))
    else panic("it's damaged")
}

// The hiker found a mesa and then an elf, and stands in fog at pace 10,000,000.
pub fn seasoned_hike() -> List<u8> {
  var hike = Hike()
  hike.teleport(15_631)
  hike.learn(Stretch { start: 15_631, heights: [0xF, 0xF, 0xF] })
  hike.teleport(1441)
  hike.learn(Stretch { start: 1441, heights: [0xE, 1, 0xF] })
  hike.teleport(10_000_000)
  hike_format.encode(hike)
}

pub const seasoned_journal =
  "pace 10,000,000\nsights 2/11\nelf at pace 1,441\nmesa at pace 15,631\n"

// The game

pub fn screen_of(game: HostProcess) -> Text {
  var pane = tui.Pane.new(80, 24, 0)
  _ = pane.push(game.terminal_output().bytes)
  pane.frame(0).text()
}

pub fn press(game: HostProcess, keys: Str, until: Str) {
  game.type_text(keys)
  expect becomes_true(5s, () => screen_of(game).contains(until))
}

pub fn start_game(arguments: Str = "--hike my.hike") -> HostProcess {
  game = start_command(arguments, has_terminal: true)
  press(game, "", until: "pace")
  game
}
