// Tasks share one core, so work that never pauses uses up the time limits of the running checks.
import tasks

shared port Turns = Counter { add, total }

type Counter { count: Int = 0 }

fn Counter.add(edit self) { @count += 1 }
fn Counter.total(self) -> Int { @count }

// How often a task that's always ready gets to run in the middle of `work`.
pub fn given_during<E>(work: fn() fails E) -> Int {
  with Turns = Counter {} {
    tasks.cancel_when(
      () => {
        earlier = Turns.total()
        work()
        Turns.total() - earlier
      },
      () => {
        while tasks.sleep(0s) is :woke { Turns.add() }
      },
    )
  }
}

test "work that never pauses gives no turns" {
  expect given_during(() => {}) == 0
}
