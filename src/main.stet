// pi-hike: a hiking game in which each hexadecimal digit of pi is a mountain's height.
import cli
import io
import ./digits { Walk }
import ./game
import ./ground { Ground, Scratch }
import ./hike { Hike }
import ./hike_file { HikeFile, Location, Trouble }
import ./journal
import ./keeper { Keeper }
import ./look
import ./options { Command, DigitsOptions, LookOptions, Options, Query, Reading, Target }
import ./outcome { Outcome }
import ./place
import ./survey { Survey }

// These four are the only ways to a file.
claim never uses files except [hike_file.read, hike_file.open, HikeFile.needs_saving, HikeFile.save]

fn run(options: Options) -> Outcome {
  spec command = options.command

  // Each command goes to the place that was typed.
  claim never uses place.read except [Query.resolve, game.play]
  claim before Query.resolve(query, from) {
    if command is some(:look(asked, _) | :digits(asked, _)) {
      query.place() == asked
        and if is_peek(command) {
          any hike_file.read returned hike { from == hike.pace }
        } else if options.hike is none {
          from == 0
        } else {
          any Keeper.open returned keeper { from == keeper.hike.pace }
        }
    }
  }

  claim before look.print(center, _) { last place.read returned pace and pace == center }
  claim before digits.print(walk, _, _) { is_as_typed(walk, command) }

  // A peek shows the ground of the hike that it read, at the place that was typed.
  claim before look.print_known(center, trail) {
    last place.read returned pace
      and pace == center
      and every hike_file.read returned hike { identical(trail, hike.trail) }
  }

  claim before digits.print_known(walk, trail) {
    is_as_typed(walk, command)
      and last hike_file.read returned hike
      and identical(trail, hike.trail)
  }

  // Without a file, `look` and `digits` keep no hike. `journal` and a peek only ever read.
  claim if only_reads(command) or (command is not none and options.hike is none) {
    hike_file.open never called and HikeFile.save never called
  }

  claim if hike_file.read called { only_reads(command) }

  // With a file, their surveys go to its hike.
  claim if options.hike is not none {
    Scratch.learn never called and Scratch.heights_from never called
  }

  file = options.hike?.path()
  match options.task() {
    :play => game.play(hike_file.locate(file))
    :read(reading) => print_saved(reading, hike_file.read(hike_file.locate(file)))
    :survey(query) if file is none => survey_without_hike(query)
    :survey(query) => survey_in_hike(query, hike_file.locate(file))
  }
}

fn print_saved(reading: Reading, hike: Hike) -> Outcome {
  match reading {
    :journal => journal.print(hike)
    :peek(query) => match query.resolve(hike.pace) {
      :postcard(center) => look.print_known(center, hike.trail)
      :walk(walk) => digits.print_known(walk, hike.trail)
    }
  }
}

fn survey_without_hike(query: Query) -> Outcome {
  var scratch = Scratch()
  print_surveyed(query.resolve(0), edit scratch)
}

fn survey_in_hike(query: Query, location: Location) -> Outcome {
  var keeper = Keeper.open(location)

  // A refusal leaves from here, so it creates and saves nothing. Any later failure still saves.
  target = query.resolve(keeper.hike.pace)
  outcome = {
    keeper.create_if_missing()
    print_surveyed(target, edit keeper)
  } catch e {
    match e {
      Trouble(trouble) => report_trouble(trouble)
      io.Error(lost) => report_lost_output(lost)
    }
  }

  keeper.finish(outcome)
}

fn print_surveyed(target: Target, edit ground: any Ground) -> Outcome {
  match target {
    :postcard(center) => look.print(center, edit ground)
    :walk(walk) => digits.print(walk, edit ground, survey.run_to_cover)
  }
}

fn report_trouble(trouble: Trouble) -> Outcome { Outcome.file_trouble.report("{trouble}") }

// Ends a command in the same ways that a failed `Console.print` would, but lets it save first.
fn report_lost_output(lost: io.Error) -> Outcome {
  if lost.reason is not :closed { return Outcome.lost_output.report("output was lost: {lost}") }
  Signals.exit_with_signal(:pipe)
  :closed_pipe
}

fn main() -> u8 {
  // If main failed it would exit with 1, which `digits` keeps for a height in doubt.
  claim succeeds
  claim if digits.print called and succeeds {
    (result != 0 or digits.print returned :success)
      and (result == 1) == (digits.print returned :in_doubt)
  }

  claim after digits.print(_, _, _) returned :success {
    result == 0 or (result == 3 and HikeFile.finish returned :file_trouble)
  }

  // A run that has opened a hike ends by saving what's left, or saying that it can't.
  claim after hike_file.open(_) returned _ {
    (last HikeFile.finish returned outcome and outcome.exit_code == result)
      or (result == 2 and Hike.learn never called)
      or (result == 3 and HikeFile.create_if_missing failed _)
  }

  // `digits` can't exit with 0 or 1 unless it has set out on its walk.
  claim cli.read<Options> called
  claim after cli.read<Options>(_, _, _, _, _) returned Options {
    command: some(:digits(_, DigitsOptions { known: false, .. })),
    ..,
  } {
    result == 2
      or (result == 3
        and (hike_file.locate failed _
          or Keeper.open failed _
          or Keeper.create_if_missing failed _))
      or digits.print called
  }

  // With --known it ends as its walk does, unless it's refused or its output is lost.
  claim after digits.print_known(_, _) returned outcome {
    result == if outcome is :success { 0 } else { 4 }
  }

  claim after cli.read<Options>(_, _, _, _, _) returned Options {
    command: some(:digits(_, DigitsOptions { known: true, .. })),
    ..,
  } {
    digits.print_known returned _
      or result == 2
      or (result == 3 and (hike_file.locate failed _ or hike_file.read failed _))
      or io.write_stdout failed _
  }

  // With --known, nothing is surveyed, saved or locked.
  claim after cli.read<Options>(_, _, _, _, _) returned Options {
    command: some(
      :look(_, LookOptions { known: true }) | :digits(_, DigitsOptions { known: true, .. })
    ),
    ..,
  } {
    Survey.new never called
      and hike_file.open never called
      and HikeFile.needs_saving never called
      and HikeFile.save never called
      and io.File.lock never called
  }

  // Lost output has exit codes of its own.
  claim every io.write_stdout failed lost {
    succeeds and result == if lost.reason is :closed { 141 } else { 101 }
  }

  // A refused command line creates and changes nothing.
  claim if succeeds and result == 2 { HikeFile.save never called }

  options = cli.read<Options>("pi-hike") catch e { return cli.report(e) }
  outcome = run(options) catch e {
    match e {
      place.Refusal(refusal) => Outcome.refused.report("{refusal.message}")
      Trouble(trouble) => report_trouble(trouble)
      io.Error(lost) => report_lost_output(lost)
    }
  }

  outcome.exit_code
}

// What the claims mean

spec fn is_peek(command: Command?) -> Bool {
  command
    is some(:look(_, LookOptions { known: true }) | :digits(_, DigitsOptions { known: true, .. }))
}

spec fn only_reads(command: Command?) -> Bool { command is some(:journal) or is_peek(command) }

spec fn is_as_typed(walk: Walk, command: Command?) -> Bool {
  last place.read returned pace
    and pace == walk.start
    and command is some(:digits(_, asked))
    and walk.count == asked.count
}
