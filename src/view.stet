// What the screen shows, and what each key does.
import extra/term_ui as ui
import extra/tui { Style }
import ./hike { Direction, Hike }
import ./landscape
import ./pace { Pace }
import ./place
import ./scout { Scout }
import ./sights { Sight }

// The view only gets a turn between a survey's slices, so this costs a frame for each at most.
const scout_period = 1ms

// Surveys run this many paces beyond the screen's edge, so that a walker seldom sees fog.
const lookahead = 6

// The shortest terminal that the game has to suit.
const min_rows = 12

const title = "Hiking Across π"
const heading_gap = 3
const not_saved = "Not saved"

const bold = Style { bold: true }
const story = Style { color: :cyan }
const warning = Style { color: :yellow }

pub type App {
  pub hike: Hike,
  teleport: TeleportForm? = none,
  is_journal_open: Bool = false,
  rumors_skipped: Size = 0,
  notice: Text = "",
}

type TeleportForm { typed: Text = "", problem: Text = "" }

pub fn App.new(take hike: Hike) -> App { App { hike } }

// This runs again after every key or timer, so it changes the state only inside a handler.
pub fn show(edit app: App, is_save_failing: Bool = false) {
  ui.with_size((columns, rows) => {
    direct_scout(edit app.hike, landscape.reach(u16(columns)) + lookahead)
    heading(app.hike, columns)
    ui.text(app.story_line(), style: story)
    ui.canvas((edit frame) => landscape.draw(edit frame, app.hike.trail, app.hike.pace))
    status_line(app, is_save_failing)
    ui.key_help()

    // A dialog is centered, so with two rows to spare it leaves the heading in view.
    height: ui.Length = :at_most(max(rows, min_rows) - 2)
    if app.teleport is not none { teleport_dialog(edit app, height) }
    if app.is_journal_open { journal_dialog(edit app, height) }
  })

  if ui.is_pressed(:left, help: "west") or ui.is_pressed(:char('h')) { app.walk(:west) }
  if ui.is_pressed(:right, help: "east") or ui.is_pressed(:char('l')) { app.walk(:east) }
  if ui.is_pressed(:char('t'), help: "teleport") {
    (app.teleport, app.notice) = (TeleportForm {}, "")
  }

  if ui.is_pressed(:char('b'), help: "back") {
    app.notice = if app.hike.go_back() { "" } else { "There's no teleport to go back from." }
  }

  if ui.is_pressed(:char('r'), help: "next rumor") { app.rumors_skipped += 1 }
  if ui.is_pressed(:char('j'), help: "journal") { app.is_journal_open = true }
  if ui.is_pressed(:char('q'), help: "quit") { ui.quit() }
}

// The timer stops once the fog has cleared, so a resting hiker costs nothing.
fn direct_scout(edit hike: Hike, reach: u16) {
  is_idle = Scout.running() is none and hike.wanted_survey(none, reach) is none
  if not is_idle and ui.every("scout", scout_period) {
    if Scout.collect() is some(stretch) { hike.learn(stretch) }
    Scout.assign(hike.wanted_survey(Scout.running()?.start, reach))
  }
}

fn App.walk(edit self, direction: Direction) {
  @notice = if @hike.step(direction) {
    ""
  } else if Pace.of(@hike.pace + direction.paces) is none {
    "The trail goes no farther {direction.name}."
  } else {
    "The fog was too thick to step into."
  }
}

// The longest pace and height just fill 40 columns. The other parts are shown whole or not at all.
fn heading(hike: Hike, columns: Size) {
  pace = "pace {hike.pace.with_commas()}"
  height = if hike.trail.height(hike.pace) is some(digit) {
    "height {digit}"
  } else {
    "height unknown"
  }

  count = "sights {hike.journal.size}/{Sight.all.size}"
  ui.row(gap: heading_gap, () => {
    if heading_width([title, pace, height, count]) <= columns { ui.label(title, style: bold) }
    ui.label(pace)
    ui.label(height)
    if heading_width([pace, height, count]) <= columns {
      ui.label(count, align: :right, width: :fill)
    }
  })
}

fn heading_width(parts: [Str]) -> Int {
  parts.sum(part => part.char_count()) + heading_gap * (parts.size - 1)
}

fn App.story_line(self) -> Text {
  left = @hike.sights_left()
  if left.is_empty() {
    return "You've seen all {Sight.all.size} sights! Pi, of course, goes on."
  }

  "Rumor: {left[@rumors_skipped % left.size].rumor}"
}

fn status_line(app: App, is_save_failing: Bool) {
  ui.row(height: :fixed(1), gap: 2, () => {
    if is_save_failing {
      ui.label(not_saved, style: warning, width: :fixed(not_saved.size))
    }

    if not app.notice.is_empty() { ui.label(app.notice, style: warning) }
    underfoot = sights.between(app.hike.pace, app.hike.pace, app.hike.trail)
    for sight in Set.of(underfoot.map(sighting => sighting.sight)) {
      ui.label("You've found the {sight.name}!", style: bold)
    }

    if Scout.running() is some(survey) {
      ui.label("Surveying {survey.percent_done()}%")
      ui.progress_bar(survey.percent_done(), 100)
    }
  })
}

fn teleport_dialog(edit app: App, height: ui.Length) {
  ui.dialog("teleport", "Teleport to which pace?", width: :fixed(60), height: height, () => {
    edit form = app.teleport else return
    is_entered = ui.text_input(
      "place",
      edit form.typed,
      placeholder: "10,000,000  2.5m  2^20  10!  0xCAFE  +500",
    )
    if not form.problem.is_empty() { ui.text(form.problem, style: warning) }
    if is_entered {
      destination = place.read(form.typed, app.hike.pace) catch refusal {
        form.problem = "Sorry, {refusal.message}."
        return
      }

      app.hike.teleport(destination)
      app.teleport = none
    }

    if ui.is_pressed(:escape, help: "cancel") { app.teleport = none }
    ui.key_help()
  })
}

fn journal_dialog(edit app: App, height: ui.Length) {
  ui.dialog("journal", "Journal", height: height, () => {
    for sight in Sight.all {
      entry = "{sight.name.pad_end(5)} {sight.spelling.pad_end(5)}"
      if app.hike.journal.get(sight) is some(start) {
        ui.label("{entry} at pace {start.with_commas()}  {sight.emblem}")
      } else {
        ui.label("{entry} not found yet", style: Style { dim: true })
      }
    }

    if ui.is_pressed(:escape, help: "close") or ui.is_pressed(:char('j')) {
      app.is_journal_open = false
    }

    ui.key_help()
  })
}
