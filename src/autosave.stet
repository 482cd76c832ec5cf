// Saves the game's hike in a task beside the screen's, so that no key waits for the disk.
import tasks
import extra/term_ui as ui
import ./hike { Hike }
import ./hike_file { HikeFile, Version }

// A change waits for this, and for any save that's under way, before its own save begins.
const save_period = 250ms

// A survey pauses no longer than this at a time, so that a stuck disk can't stop it.
const usual_save = 100ms

// How long a player who's leaving waits for the task.
const patience = 2s

const progressed = tasks.Notify.new()

pub shared port Autosave = Outbox { offer, next, report, has_work, is_idle, has, is_failing }

pub type Outbox {
  saved_changes: Size,
  waiting: Version? = none,
  is_saving: Bool = false,
  has_failed: Bool = false,
}

pub fn Outbox.new(file: HikeFile) -> Outbox { Outbox { saved_changes: file.saved_changes } }

pub fn Outbox.offer(edit self, take version: Version) {
  @waiting = version
  progressed.wake_all()
}

pub fn Outbox.next(edit self) -> Version? {
  @is_saving = @waiting is not none
  @waiting.take()
}

pub fn Outbox.report(edit self, saved_changes: Size, has_failed: Bool) {
  (@saved_changes, @is_saving, @has_failed) = (saved_changes, false, has_failed)
  progressed.wake_all()
}

pub fn Outbox.has_work(self) -> Bool { @waiting is not none }

pub fn Outbox.is_idle(self) -> Bool { @waiting is none and not @is_saving }

// Whether the file was last known to have the hike as it was after this many changes.
pub fn Outbox.has(self, changes: Size) -> Bool { @saved_changes == changes and not @has_failed }

pub fn Outbox.is_failing(self) -> Bool { @has_failed }

// This is part of the view. Its timer runs until the hike is saved, so it also retries a save that
// failed and redraws the status line, and a resting hiker costs nothing.
pub fn watch(hike: Hike) {
  if not Autosave.has(hike.changes) and ui.every("save", save_period) and Autosave.is_idle() {
    Autosave.offer(Version(hike))
  }

  // A suspended game can't save, and may never be resumed. The key goes on to term_ui, which
  // suspends the game, and draws again only if it gets the terminal back.
  ui.intercept_keys(event => {
    if event is :key(:char('z'), :ctrl) { flush(hike) }
    false
  })
}

// Saves the hike without waiting for the timer. Even if it hasn't changed, its file may have.
pub fn flush(hike: Hike) {
  Autosave.offer(Version(hike))
  _ = progressed.wait_until(patience, () => Autosave.is_idle())
}

// A save has several waits, and on one core a far survey's slice would add 300 ms to each of them.
pub fn make_way() {
  _ = progressed.wait_until(usual_save, () => Autosave.is_idle())
}

// Works until its task is canceled.
pub fn run(edit file: HikeFile) {
  while progressed.wait_until(() => Autosave.has_work()) and Autosave.next() is some(version) {
    has_failed = {
      if file.needs_saving(version.changes) { file.save(version) }
      false
    } catch _ {
      true
    }

    Autosave.report(file.saved_changes, has_failed)
  }
}
