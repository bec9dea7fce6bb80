// Notices when the grader itself stops running, as after Ctrl-Z or while its disk is stuck.
import tasks

const tick = 100ms

// A busy machine delays a tick by far less than this.
const shortest_pause = 1s

// Returns the result of `work`, and whether the grader was paused in the middle of it.
pub fn watch<R: Owned, E>(work: fn() -> R fails E) -> (R, Bool) {
  var was_paused = false
  outcome = tasks.cancel_when_with(
    edit was_paused,
    () => work(),
    noticed => {
      var last_tick = Clock.monotonic()
      while not tasks.is_canceled() {
        _ = tasks.sleep(tick)
        now = Clock.monotonic()
        if now - last_tick >= shortest_pause { noticed = true }
        last_tick = now
      }
    },
  )

  (outcome, was_paused)
}
