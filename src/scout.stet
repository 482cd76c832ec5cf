// The scout runs surveys in a task beside the screen's. A view can't run them itself, since a
// parallel loop gets only one core there.
import tasks
import ./pace { Pace }
import ./survey { Stretch, Survey }

const assigned = tasks.Notify.new()

pub shared port Scout = Errand { assign, running, has_work, work, collect }

// A finished survey stays here, with what it found, until that's collected.
pub type Errand { survey: Survey? = none, found: Stretch? = none }

pub fn Errand.new() -> Errand { Errand {} }

// Abandons any other survey.
pub fn Errand.assign(edit self, start: Pace?) {
  if start == @survey?.start { return }
  (@survey, @found) = (start.map(pace => Survey(pace)), none)
  assigned.wake_all()
}

pub fn Errand.running(self) -> Survey? { @survey }

pub fn Errand.has_work(self) -> Bool { @survey is not none and @found is none }

// Does one slice of the survey.
pub fn Errand.work(edit self) {
  if edit @survey is some(running) { @found = running.advance() }
}

pub fn Errand.collect(edit self) -> Stretch? {
  if @found is not none { @survey = none }
  @found.take()
}

// Works until its task is canceled, and lets the screen run between slices, and then `give_way`.
pub fn run(give_way: fn()) {
  while assigned.wait_until(() => Scout.has_work()) and not tasks.is_canceled() {
    Scout.work()
    _ = tasks.yield_now()
    give_way()
  }
}
