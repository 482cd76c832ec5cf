with Autosave = Outbox { saved_changes: 0 }

fn time_to_make_way() -> Duration {
  began = Clock.monotonic()
  make_way()
  Clock.monotonic() - began
}

test "a survey makes way only while there's a save, and not for long if that's stuck" {
  expect time_to_make_way() == 0s
  Autosave.offer(Version(Hike()))
  expect time_to_make_way() == 100ms

  (waited, _) = tasks.all(time_to_make_way, () => {
    _ = Autosave.next()
    _ = tasks.sleep(30ms)
    Autosave.report(0, false)
  })

  expect waited == 30ms
}
