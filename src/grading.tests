import random
import ./model { Step, Steps }
import ./recording { parse }
import ./recovery { Failure }
import ./turns

shared port Checks = CheckLog { begin, end, checked, under_way, peak }

type CheckLog { states: List<State> = [], running: Int = 0, most_running: Int = 0 }

fn CheckLog.begin(edit self, take state: State) {
  @states.push(state)
  @running += 1
  @most_running = max(@most_running, @running)
}

fn CheckLog.end(edit self) { @running -= 1 }
fn CheckLog.checked(self) -> List<State> { @states }
fn CheckLog.under_way(self) -> Int { @running }
fn CheckLog.peak(self) -> Int { @most_running }

with Checks = CheckLog {}

// A recovery that fails on any disk that has a "b".
fn recover(recording: Recording, state: State, duration: Duration) -> Verdict {
  expect not Checks.checked().has(state)
  Checks.begin(state)
  _ = tasks.sleep(duration)
  Checks.end()
  if state.disk.any(id => recording.contents[id] == "b") {
    :failed(Failure { fault: :exited(1) })
  } else {
    :passed
  }
}

fn eight_cases() -> Recording {
  parse(model.recording_text([:write(0, :a), :write(1, :b), :write(2, :a), :flush]))
}

test "agrees with the model however long each check takes" (steps: Steps, jobs: Jobs, seed: u16) {
  recording = parse(model.recording_text(steps))
  graded = grade(recording, Plan { max_states: model.no_limit, jobs }, state => {
    var rng = random.stream(seed, Checks.checked().size)
    recover(recording, state, 1s * rng.below(100))
  })

  expected = model.distinct_crashes(steps)
  expect Checks.checked().size == expected.size and Checks.peak() <= jobs
  expect graded.tally.cases() == expected.size
  expect graded.tally.failed == expected.count(crash => crash.disk.contains("b"))

  all = model.all_crashes(steps)
  earliest = all.first_where(crash => crash.disk.contains("b"))
  expect graded.tally.earliest?.crash
    == earliest.map(crash => Crash { line: crash.line, lost: crash.lost })
}

test "the earliest failure is reported even if it finishes last" {
  recording = eight_cases()
  graded = simulate(only: [], () => grade(recording, Plan { max_states: 8, jobs: 8 }, state => {
    recover(recording, state, 1m * (10 - Checks.checked().size))
  }))

  expect graded.tally.earliest?.crash == Crash { line: 4, lost: [] }
  expect graded.tally.passed == 4 and graded.tally.failed == 4
}

test "as many checks run at once as there are jobs" {
  recording = eight_cases()
  _ = grade(recording, Plan { max_states: 8, jobs: 3 }, state => recover(recording, state, 1s))
  expect Checks.peak() == 3
}

// A recovery that hangs on any disk that has a "b". Otherwise it passes, unless over `cores` checks
// are running at its start or its end.
fn recover_on(cores: Int, recording: Recording, state: State, duration: Duration) -> Verdict {
  Checks.begin(state)
  was_crowded = Checks.under_way() > cores
  _ = tasks.sleep(duration)
  is_crowded = Checks.under_way() > cores
  Checks.end()
  if was_crowded or is_crowded or state.disk.any(id => recording.contents[id] == "b") {
    :failed(Failure { fault: :timed_out })
  } else {
    :passed
  }
}

type Few = Int where 1 <= it <= 6

test "checks that crowd each other change neither full marks nor the reported case" (
  steps: Steps,
  jobs: Few,
  cores: Few,
  seed: u16,
) {
  recording = parse(model.recording_text(steps))
  graded = grade(recording, Plan { max_states: model.no_limit, jobs }, state => {
    var rng = random.stream(seed, Checks.checked().size)
    recover_on(cores, recording, state, 1s * rng.below(100))
  })

  expected = model.distinct_crashes(steps)
  expect graded.tally.passed + graded.tally.failed == expected.size and Checks.peak() <= jobs
  earliest = expected.first_where(crash => crash.disk.contains("b"))
  expect graded.tally.earliest?.crash
    == earliest.map(crash => Crash { line: crash.line, lost: crash.lost })
}

test "a command that always hangs costs just one recheck, however the tasks interleave" {
  recording = eight_cases()
  graded = simulate(only: [], () => grade(recording, Plan { max_states: 8, jobs: 4 }, state => {
    recover_on(0, recording, state, 1m)
  }))

  expect graded.tally.failed == 8 and Checks.checked().size == 8 + 1
}

test "checks run in parallel again after a recheck" {
  recording = eight_cases()
  started = Clock.monotonic()
  _ = grade(
    recording,
    Plan { max_states: 8, jobs: 4 },
    state => recover_on(0, recording, state, 1m),
  )
  expect Clock.monotonic() - started == 3m
}

type DiskFull {}

test "a check without a verdict gives no grade" {
  recording = eight_cases()
  broken_at = each(0..8)
  expect grade(recording, Plan { max_states: 8, jobs: 2 }, state => {
    if Checks.checked().size == broken_at { fail DiskFull {} }
    recover(recording, state, 1s)
  }) fails DiskFull {}
}

test "a recheck without a verdict gives no grade, and leaves no task waiting" {
  recording = eight_cases()
  broken_at = each(0..9)
  expect grade(recording, Plan { max_states: 8, jobs: 4 }, state => {
    if Checks.checked().size == broken_at { fail DiskFull {} }
    recover_on(0, recording, state, 1s)
  }) fails DiskFull {}
}

test "a run that's canceled around a recheck gives no grade" {
  recording = eight_cases()
  expect tasks.limit_waits(each(500ms, 1500ms, 2500ms), () => {
    grade(recording, Plan { max_states: 8, jobs: 4 }, state => recover_on(0, recording, state, 1s))
  }) fails Canceled {}
}

test "a canceled run gives no grade" {
  recording = eight_cases()
  expect tasks.limit_waits(each(500ms, 2500ms, 3500ms), () => {
    grade(recording, Plan { max_states: 8, jobs: 2 }, state => recover(recording, state, 1s))
  }) fails Canceled {}
}

test "a failure that's found within the budget is still the earliest" (steps: Steps, seed: u16) {
  recording = parse(model.recording_text(steps))
  graded = grade(recording, Plan { max_states: model.no_limit, jobs: 2, budget: 30s }, state => {
    var rng = random.stream(seed, Checks.checked().size)
    recover(recording, state, 1s * rng.below(100))
  })

  expected = model.distinct_crashes(steps)
  checked = Checks.checked().size
  expect graded.tally.unchecked == expected.size - checked
  earliest = expected[..checked].first_where(crash => crash.disk.contains("b"))
  expect graded.tally.earliest?.crash
    == earliest.map(crash => Crash { line: crash.line, lost: crash.lost })
}

test "other tasks run during a long run of repeats" {
  recording = parse(model.recording_text(List.filled(2000, Step.flush)))
  expect turns.given_during(() => {
    _ = list_cases(recording, Plan { max_states: 8, jobs: 1 }, _ => true)
  }) >= 2000
}
