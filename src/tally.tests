import random

fn score_of(passed: Size, failed: Size) -> Int {
  var tally = Tally.new()
  for line in 0..(passed + failed) {
    tally.add(
      Crash { line, lost: [] },
      if line < passed { :passed } else { :failed(Failure { fault: :timed_out }) },
    )
  }

  tally.score()
}

test score_of {
  1, 0    => 1000
  0, 1    => 0
  2, 1    => 666
  9999, 1 => 999
}

test "reports the lowest line, then the fewest losses, then the oldest" (seed: u16) {
  var failing = [
    Crash { line: 9, lost: [2, 6] },
    Crash { line: 9, lost: [3, 4] },
    Crash { line: 9, lost: [1, 2, 3] },
    Crash { line: 10, lost: [] },
  ]
  var rng = random.new(seed), tally = Tally.new()
  rng.shuffle(edit failing)
  for crash in failing { tally.add(crash, :failed(Failure { fault: :timed_out })) }
  tally.add(Crash { line: 1, lost: [] }, :passed)
  expect tally.earliest?.crash == Crash { line: 9, lost: [2, 6] }
}
