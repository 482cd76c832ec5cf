// Runs the game: its view, with the scout and the autosave in tasks beside it.
import screen_io { ScreenIo }
import tasks
import terminal
import extra/term_ui as ui
import ./autosave { Autosave, Outbox }
import ./hike_file { HikeFile, Location }
import ./outcome { Outcome }
import ./scout { Errand, Scout }
import ./view { App }

// How long the game has to finish after a signal such as SIGTERM.
const time_to_stop = 5s

pub fn play(location: Location) -> Outcome {
  var (file, hike) = hike_file.open(location)

  // With no terminal, the game is about to be refused.
  if Terminal.is_terminal(:input) and Terminal.is_terminal(:output) { file.create_if_missing() }

  var app = App(hike)
  outcome = play_on_terminal(edit app, edit file)

  // The flush on the way out gives up on a slow disk, and can't say that it failed. Now that the
  // shell's screen is back, this waits for the disk, and tells the player of any trouble.
  file.finish(app.hike, outcome)
}

fn play_on_terminal(edit app: App, edit file: HikeFile) -> Outcome {
  (ending, received) = terminal.full_screen(time_to_stop, screen => with ScreenIo = screen.io() {
    with Scout = Errand(), Autosave = Outbox(file) {
      tasks.cancel_when_with(
        edit file,
        () => {
          ending = tasks.cancel_when(() => run_view(edit app), () => scout.run(autosave.make_way))

          // Signals are still caught here, so none can cut this save short for good.
          autosave.flush(app.hike)
          ending
        },
        (edit lent) => autosave.run(edit lent),
      )
    }
  }) catch e {
    return Outcome.no_terminal.report("can't use the terminal: {e}")
  }

  // If a signal stopped the game, it exits by that signal once main has returned.
  if received is some(signal) { Signals.exit_with_signal(signal) }
  match ending {
    :quit => :success
    :interrupted => :interrupted
  }
}

// `ui.run` would copy the whole hike twice for each key and frame.
fn run_view(edit app: App) -> ui.Ending {
  ui.run_without_undo(
    ui.Options { uses_mouse: false },
    (edit provider) => with ui.View = edit provider {
      view.show(edit app, Autosave.is_failing())
      autosave.watch(app.hike)
    },
  )
}
