// pi-hike: a hiking game in which each hexadecimal digit of pi is a mountain's height.
import cli
import io
import screen_io { ScreenIo }
import tasks
import terminal
import extra/term_ui as ui
import extra/tui { Frame }
import ./autosave { Autosave, Outbox }
import ./fraction { Digit }
import ./ground { Ground, Scratch }
import ./hike { Hike }
import ./hike_file { HikeFile, Location, Trouble }
import ./keeper { Keeper, batch_size }
import ./landscape
import ./outcome { Outcome }
import ./pace { Pace, last_pace }
import ./place
import ./scout { Errand, Scout }
import ./sights { Sight }
import ./survey { Stretch, Survey }
import ./trail { Trail }
import ./view { App }

// Hike across the hexadecimal digits of pi. With no command, it starts the game.
// A PLACE is a pace, such as 1,000,000, 2.5m, 2^20 or 10!
// The game keeps your hike in pi-hike/hike, under XDG_STATE_HOME if that's an
// absolute path, or else under ~/.local/state.
// With --hike, look and digits use that hike's ground and add to it, and a PLACE
// such as +500 counts from its pace. Without it or --known, they touch no file.
// With --known, look and digits show only the ground that the game's hike, or the
// --hike file, already has, even while it's in use. They survey and save nothing.
// Then digits prints ? for a pace in fog, and exits with 4 if there was one.
data Options {
  hike: cli.File?,  // keep the hike in this file, which journal and --known only read
  command: Command?,
}

type Command =
  | look(place: Text, LookOptions)      // draw the mountains around a place
  | digits(place: Text, DigitsOptions)  // print the heights from a place onward
  | journal                             // print the saved pace, and the sights found so far

data LookOptions {
  known: Bool,  // draw only the ground that the hike has, and fog elsewhere
}

data DigitsOptions {
  count: Count = 32,  // how many heights to print
  known: Bool,        // print only the heights that the hike has, and ? for fog
}

type Count = Int where it >= 1

Options is cli.Cli { hike as "--hike FILE", command as "COMMAND" }
LookOptions is cli.Cli
DigitsOptions is cli.Cli { count as "-n --count" }

// What a command line asks for, by what that does with the hike.
type Task = play | read(Reading) | survey(Query)

// These neither survey nor hold the hike's file.
type Reading = journal | peek(Query)

type Query = look(place: Text) | digits(place: Text, count: Count)

fn Options.task(self) -> Task {
  match @command {
    none => :play
    some(:journal) => :read(:journal)
    some(:look(place, look)) => task_for(:look(place), look.known)
    some(:digits(place, digits)) => task_for(:digits(place, digits.count), digits.known)
  }
}

fn task_for(take query: Query, is_peek: Bool) -> Task {
  if is_peek { :read(:peek(query)) } else { :survey(query) }
}

// A query that can no longer be refused.
type Target = postcard(center: Pace) | walk(Walk)

// A place with a sign counts from `here`.
fn Query.resolve(self, here: Pace) -> Target {
  match self {
    :look(center) => :postcard(place.read(center, here))
    :digits(start, count) => :walk(Walk(place.read(start, here), count))
  }
}

// How long the game has to finish after a signal such as SIGTERM.
const time_to_stop = 5s

// These four are the only ways to a file.
claim never uses files except [hike_file.read, hike_file.open, HikeFile.needs_saving, HikeFile.save]

fn play(location: Location) -> Outcome {
  var (file, hike) = hike_file.open(location)

  // With no terminal, the game is about to be refused.
  if Terminal.is_terminal(:input) and Terminal.is_terminal(:output) { file.create_if_missing() }

  var app = App(hike)
  outcome = play_on_terminal(edit app, edit file)

  // The flush on the way out gives up on a slow disk, and can't say that it failed. Now that the
  // shell's screen is back, this waits for the disk, and tells the player of any trouble.
  file.finish(app.hike, outcome)
}

fn play_on_terminal(edit app: App, edit file: HikeFile) -> Outcome {
  (ending, received) = terminal.full_screen(time_to_stop, screen => with ScreenIo = screen.io() {
    with Scout = Errand(), Autosave = Outbox(file) {
      tasks.cancel_when_with(
        edit file,
        () => {
          ending = tasks.cancel_when(() => run_view(edit app), () => scout.run(autosave.make_way))

          // Signals are still caught here, so none can cut this save short for good.
          autosave.flush(app.hike)
          ending
        },
        (edit lent) => autosave.run(edit lent),
      )
    }
  }) catch e {
    return Outcome.no_terminal.report("can't use the terminal: {e}")
  }

  // If a signal stopped the game, it exits by that signal once main has returned.
  if received is some(signal) { Signals.exit_with_signal(signal) }
  match ending {
    :quit => :success
    :interrupted => :interrupted
  }
}

// `ui.run` would copy the whole hike twice for each key and frame.
fn run_view(edit app: App) -> ui.Ending {
  ui.run_without_undo(
    ui.Options { uses_mouse: false },
    (edit provider) => with ui.View = edit provider {
      view.show(edit app, Autosave.is_failing())
      autosave.watch(app.hike)
    },
  )
}

fn print_journal(hike: Hike) -> Outcome {
  io.write_stdout(journal_of(hike))
  :success
}

fn journal_of(hike: Hike) -> Text {
  var lines = "pace {hike.pace.with_commas()}\nsights {hike.journal.size}/{Sight.all.size}\n"
  for sight in Sight.all {
    if hike.journal.get(sight) is some(start) {
      lines.add("{sight.name} at pace {start.with_commas()}\n")
    }
  }

  lines
}

const postcard_columns = 80
const postcard_rows = 16

fn print_postcard(center: Pace, edit source: any Ground) -> Outcome {
  // It shows 8 paces to each side, and a sight at the edge can go on for 3 more.
  claim before print_ground(hiker, trail) { hiker == center and trail.is_explored(center, 11) }

  ground.explore(edit source, center, landscape.reach(postcard_columns) + sights.overhang)
  print_ground(center, source.surveyed())
}

// Any ground that the trail lacks is drawn as fog.
fn print_ground(center: Pace, trail: Trail) -> Outcome {
  claim before landscape.draw(_, drawn, hiker) { hiker == center and identical(drawn, trail) }

  var frame = Frame((postcard_columns, postcard_rows))
  landscape.draw(edit frame, trail, center)
  io.write_stdout("{frame.text()}\n")
  :success
}

// The paces that `digits` prints, all of which are on the trail.
type Walk { pub readonly start: Pace, pub readonly count: Count }
  where count - 1 <= last_pace - start

fn Walk.new(start: Pace, count: Count) -> Walk {
  claim fails == (start + count - 1 > last_pace)
  claim if succeeds { result.start == start and result.count == count }

  if count - 1 > last_pace - start { fail place.Refusal.past_end }
  Walk { start, count }
}

fn print_digits(
  walk: Walk,
  edit source: any Ground,
  run_survey: fn(Pace, Size) -> Stretch,
) -> Outcome {
  spec start = walk.start
  spec count = walk.count

  // Whatever land the surveys describe, what's printed is that land from `start` onward.
  claim every land: List<Digit> {
    if succeeds and surveys_describe(land) {
      io.printed() is some(out) and spells(out, min(out.size, count), land, start)
    }
  }

  // It fails only for lost output, which always stops it, before another survey.
  claim if fails { io.write_stdout failed _ }
  claim every io.write_stdout failed lost { fails io.Error(e) and e.reason == lost.reason }
  claim before heights_from(_, _, _, _) { not io.write_stdout failed _ }

  // Otherwise it's cut short only where a survey found no height.
  claim if succeeds {
    io.printed() is some(out)
      and if result is :success {
        out.size == count + 1 and out[count] == '\n'
      } else {
        result is :in_doubt and out.size < count
      }
  }

  claim if succeeds and result is not :success {
    last heights_from returned heights and heights.is_empty()
  }

  end = walk.start + walk.count
  var at = walk.start
  while at < end {
    invariant start <= at <= end and io.printed() is some(out) and out.size == at - start
    invariant every land: List<Digit> {
      if surveys_describe(land) {
        io.printed() is some(out) and spells(out, at - start, land, start)
      }
    }

    heights = heights_from(at, end - at, edit source, run_survey)
    if heights.is_empty() {
      return Outcome.in_doubt.report("rounding leaves the height at pace {at} in doubt")
    }

    io.write_stdout(fraction.spell(heights))
    at += heights.size
  }

  io.write_stdout("\n")
  :success
}

// A claim can't ask about the calls of a trait's member, so the claims above ask about this.
fn heights_from(
  start: Pace,
  count: Size,
  edit source: any Ground,
  run_survey: fn(Pace, Size) -> Stretch,
) -> List<Digit> {
  claim result.size <= count

  source.heights_from(start, count, run_survey)
}

spec fn surveys_describe(land: [Digit]) -> Bool {
  every heights_from(start, _, _, _) returned heights {
    every at, height in heights { land.get(start + at) == height }
  }
}

spec fn spells(text: [u8], count: Int, land: [Digit], start: Int) -> Bool {
  every at in 0..count {
    land.get(start + at) is some(height) and text.get(at) == fraction.letter_for(height)
  }
}

// A `?` isn't a height, so a line that has one can't exit with 0.
fn print_known_digits(walk: Walk, trail: Trail) -> Outcome {
  spec start = walk.start
  spec count = walk.count

  // It prints one character for each pace: its height if the trail has it, and otherwise a `?`.
  claim if succeeds {
    io.printed() is some(out)
      and out.size == count + 1
      and trail.is_spelled_by(out, start, count)
      and out[count] == '\n'
  }

  claim if succeeds {
    result
      == if every pace in start..start + count { trail.height(pace) is not none } {
        :success
      } else {
        :in_fog
      }
  }

  // It fails only for lost output, which always stops it.
  claim if fails { io.write_stdout failed _ }
  claim every io.write_stdout failed lost { fails io.Error(e) and e.reason == lost.reason }

  end = walk.start + walk.count
  var at = walk.start, has_fog = false
  while at < end {
    invariant start <= at <= end
      and io.printed() is some(out)
      and out.size == at - start
      and trail.is_spelled_by(out, start, at - start)

    letters = trail.spell(at, min(end - at, batch_size))
    io.write_stdout(letters)
    has_fog = has_fog or letters.has('?')
    at += letters.size
  }

  io.write_stdout("\n")
  if has_fog { Outcome.in_fog.report("the paces marked ? are still in fog") } else { :success }
}

fn run(options: Options) -> Outcome {
  spec command = options.command

  // Each command goes to the place that was typed.
  claim before place.read(typed, from) {
    if command is some(:look(asked, _) | :digits(asked, _)) {
      typed == asked
        and if is_peek(command) {
          any hike_file.read returned hike { from == hike.pace }
        } else if options.hike is none {
          from == 0
        } else {
          any Keeper.open returned keeper { from == keeper.hike.pace }
        }
    }
  }

  claim before print_postcard(center, _) { last place.read returned pace and pace == center }
  claim before print_digits(walk, _, _) { is_as_typed(walk, command) }

  // A peek shows the ground of the hike that it read, at the place that was typed.
  claim before print_ground(center, trail) {
    last place.read returned pace
      and pace == center
      and every hike_file.read returned hike { identical(trail, hike.trail) }
  }

  claim before print_known_digits(walk, trail) {
    is_as_typed(walk, command)
      and last hike_file.read returned hike
      and identical(trail, hike.trail)
  }

  // Without a file, `look` and `digits` keep no hike. `journal` and a peek only ever read.
  claim if only_reads(command) or (command is not none and options.hike is none) {
    hike_file.open never called and HikeFile.save never called
  }

  claim if hike_file.read called { only_reads(command) }

  file = options.hike?.path()
  match options.task() {
    :play => play(hike_file.locate(file))
    :read(reading) => print_saved(reading, hike_file.read(hike_file.locate(file)))
    :survey(query) if file is none => survey_without_hike(query)
    :survey(query) => survey_in_hike(query, hike_file.locate(file))
  }
}

fn print_saved(reading: Reading, hike: Hike) -> Outcome {
  match reading {
    :journal => print_journal(hike)
    :peek(query) => match query.resolve(hike.pace) {
      :postcard(center) => print_ground(center, hike.trail)
      :walk(walk) => print_known_digits(walk, hike.trail)
    }
  }
}

fn survey_without_hike(query: Query) -> Outcome {
  var scratch = Scratch()
  print_surveyed(query.resolve(0), edit scratch)
}

fn survey_in_hike(query: Query, location: Location) -> Outcome {
  var keeper = Keeper.open(location)

  // A refusal leaves from here, so it creates and saves nothing. Any later failure still saves.
  target = query.resolve(keeper.hike.pace)
  outcome = {
    keeper.create_if_missing()
    print_surveyed(target, edit keeper)
  } catch e {
    match e {
      Trouble(trouble) => report_trouble(trouble)
      io.Error(lost) => report_lost_output(lost)
    }
  }

  keeper.finish(outcome)
}

fn print_surveyed(target: Target, edit source: any Ground) -> Outcome {
  match target {
    :postcard(center) => print_postcard(center, edit source)
    :walk(walk) => print_digits(walk, edit source, survey.run_to_cover)
  }
}

fn report_trouble(trouble: Trouble) -> Outcome { Outcome.file_trouble.report("{trouble}") }

// Ends a command in the same ways that a failed `Console.print` would, but lets it save first.
fn report_lost_output(lost: io.Error) -> Outcome {
  if lost.reason is not :closed { return Outcome.lost_output.report("output was lost: {lost}") }
  Signals.exit_with_signal(:pipe)
  :closed_pipe
}

fn main() -> u8 {
  // If main failed it would exit with 1, which `digits` keeps for a height in doubt.
  claim succeeds
  claim if print_digits called and succeeds {
    (result != 0 or print_digits returned :success)
      and (result == 1) == (print_digits returned :in_doubt)
  }

  claim after print_digits(_, _, _) returned :success {
    result == 0 or (result == 3 and HikeFile.finish returned :file_trouble)
  }

  // A run that has opened a hike ends by saving what's left, or saying that it can't.
  claim after hike_file.open(_) returned _ {
    (last HikeFile.finish returned outcome and outcome.exit_code == result)
      or (result == 2 and Hike.learn never called)
      or (result == 3 and HikeFile.create_if_missing failed _)
  }

  // `digits` can't exit with 0 or 1 unless it has set out on its walk.
  claim cli.read<Options> called
  claim after cli.read<Options>(_, _, _, _, _) returned Options {
    command: some(:digits(_, DigitsOptions { known: false, .. })),
    ..,
  } {
    result == 2
      or (result == 3
        and (hike_file.locate failed _
          or Keeper.open failed _
          or Keeper.create_if_missing failed _))
      or print_digits called
  }

  // With --known it ends as its walk does, unless it's refused or its output is lost.
  claim after print_known_digits(_, _) returned outcome {
    result == if outcome is :success { 0 } else { 4 }
  }

  claim after cli.read<Options>(_, _, _, _, _) returned Options {
    command: some(:digits(_, DigitsOptions { known: true, .. })),
    ..,
  } {
    print_known_digits returned _
      or result == 2
      or (result == 3 and (hike_file.locate failed _ or hike_file.read failed _))
      or io.write_stdout failed _
  }

  // With --known, nothing is surveyed, saved or locked.
  claim after cli.read<Options>(_, _, _, _, _) returned Options {
    command: some(
      :look(_, LookOptions { known: true }) | :digits(_, DigitsOptions { known: true, .. })
    ),
    ..,
  } {
    Survey.new never called
      and hike_file.open never called
      and HikeFile.needs_saving never called
      and HikeFile.save never called
      and io.File.lock never called
  }

  // Lost output has exit codes of its own.
  claim every io.write_stdout failed lost {
    succeeds and result == if lost.reason is :closed { 141 } else { 101 }
  }

  // A refused command line creates and changes nothing.
  claim if succeeds and result == 2 { HikeFile.save never called }

  options = cli.read<Options>("pi-hike") catch e { return cli.report(e) }
  outcome = run(options) catch e {
    match e {
      place.Refusal(refusal) => Outcome.refused.report("{refusal.message}")
      Trouble(trouble) => report_trouble(trouble)
      io.Error(lost) => report_lost_output(lost)
    }
  }

  outcome.exit_code
}

// What the claims mean

spec fn is_peek(command: Command?) -> Bool {
  command
    is some(:look(_, LookOptions { known: true }) | :digits(_, DigitsOptions { known: true, .. }))
}

spec fn only_reads(command: Command?) -> Bool { command is some(:journal) or is_peek(command) }

spec fn is_as_typed(walk: Walk, command: Command?) -> Bool {
  last place.read returned pace
    and pace == walk.start
    and command is some(:digits(_, asked))
    and walk.count == asked.count
}
