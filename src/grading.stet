// Grades one recording. One task lists its distinct cases, while several workers check them.
import queue { Queue }
import tasks
import ./crashes { Coverage, Crash, Seen, State }
import ./losses
import ./rechecks { Machine, Usage }
import ./recording { Recording }
import ./recovery { UnfairRun, Verdict }
import ./tally { Tally }

pub type Jobs = Int where 1 <= it <= 256

pub data Plan {
  max_states: losses.Limit,
  jobs: Jobs,
  budget: Duration = forever,  // After this long, further cases are counted but not checked.
}

pub data Grade { coverage: Coverage, tally: Tally }
pub data Canceled {}

Canceled is Shown {
  fn text(self) -> LogLine { "the grading was interrupted" }
}

data Case { crash: Crash, state: State }

shared port Results = Tally { add, add_unchecked, snapshot }

// If a check fails to give a verdict, or the task is canceled, this fails and gives no grade.
pub fn grade<E>(
  recording: Recording,
  plan: Plan,
  check: concurrent fn(State) -> Verdict fails E | UnfairRun,
) -> Grade {
  with Results = Tally.new(), Machine = Usage.new() {
    // The queue is short, so only a few disks are in memory at a time.
    (coverage, _) = Queue<Case>.new(plan.jobs).with_handle(
      cases => tasks.all(
        () => {
          listed = list_cases(recording, plan, case => queue.put(cases, case))
          queue.close(cases)
          listed
        },
        () => tasks.each_index(plan.jobs, _ => {
          while queue.pop(cases) is :ok(case) {
            verdict = rechecks.fair_verdict(case.crash, () => check(case.state)) catch NoAnswer(_) {
              fail Canceled {}
            }

            Results.add(case.crash, verdict)
          }
        }),
      )
    )

    // A cancel ends the workers' loops just as the end of the queue does.
    if tasks.is_canceled() { fail Canceled {} }
    Grade { coverage, tally: Results.snapshot() }
  }
}

// Submits the earliest crash with each state. `submit` returns false if the task was canceled.
fn list_cases(recording: Recording, plan: Plan, submit: fn(take Case) -> Bool) -> Coverage {
  started = Clock.monotonic()
  var seen = Seen.new()
  crashes.for_each(recording, plan.max_states, (crash, state) => {
    // A long run of repeats never waits for the queue, and mustn't hold up the running checks.
    if not tasks.yield_now() { fail Canceled {} }
    if not seen.add(state) { return }

    // The budget never cancels a submitted case, so no unchecked case comes before a checked one.
    if Clock.monotonic() - started >= plan.budget {
      Results.add_unchecked()
    } else if not submit(Case { crash, state }) {
      fail Canceled {}
    }
  })
}
