import ./survey

test "the scout hands over only the survey that was asked for last" with Scout = Errand() {
  Scout.assign(100)
  Scout.work()
  Scout.assign(200)
  expect Scout.collect() is none
  Scout.work()
  Scout.assign(200)
  expect Scout.collect() == survey.run(200)
  expect Scout.collect() is none and not Scout.has_work()
}

test "however the tasks take turns, each assignment wakes the scout" with Scout = Errand() {
  simulate(
    only: [],
    () => tasks.cancel_when(
      () => {
        for start in [0, 30] {
          Scout.assign(start + 1)
          _ = tasks.yield_now()
          Scout.assign(start)
          while Scout.has_work() { _ = tasks.sleep(1ms) }
          expect Scout.collect()?.start == start
        }
      },
      () => run(() => {}),
    ),
  )
}
