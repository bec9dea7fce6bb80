// A check can run out of time because other checks crowded it, or because the grader was held up.
// So before a timeout counts, the case is checked again while no other check is running.
import tasks
import ./crashes { Crash }
import ./recovery { UnfairRun, Verdict }

// One student's checks share this. A failure cancels them all, so it needs no undoing here.
pub shared port Machine = Usage { wakes, try_enter, leave, is_turn_of, has_hung_before, settle }

pub type Usage {
  first_checks: Size = 0,  // How many are running.
  doubted: List<Crash> = [],
  earliest_hang: Crash? = none,  // It ran out of time with the machine to itself.
  changed: tasks.Notify,
}

pub fn Usage.new() -> Usage { Usage { changed: tasks.Notify.new() } }

pub fn fair_verdict<E>(crash: Crash, check: fn() -> Verdict fails E | UnfairRun) -> Verdict {
  wait_until(() => Machine.try_enter())
  first: Verdict? = check() catch UnfairRun(:grader_paused) { none }
  if first is some(verdict) and is_believed(crash, verdict) {
    Machine.leave(doubted: none)
    return verdict
  }

  Machine.leave(doubted: crash)
  wait_until(() => Machine.is_turn_of(crash))

  // An earlier case may have hung during that wait.
  settled = if first is some(verdict) and is_believed(crash, verdict) { verdict } else { check() }
  Machine.settle(crash, did_hang: settled.is_timeout())
  settled
}

// A command that's known to hang gets no more rechecks, or its timeouts would be served one by one.
fn is_believed(crash: Crash, verdict: Verdict) -> Bool {
  not verdict.is_timeout() or Machine.has_hung_before(crash)
}

fn wait_until(is_ready: nonblocking fn() -> Bool) {
  if not Machine.wakes().wait_until(() => is_ready()) { fail NoAnswer {} }
}

fn Usage.wakes(self) -> tasks.Notify { @changed }

// No new case starts while one is in doubt.
fn Usage.try_enter(edit self) -> Bool {
  if not @doubted.is_empty() { return false }
  @first_checks += 1
  true
}

fn Usage.leave(edit self, take doubted: Crash?) {
  @first_checks -= 1
  if doubted is some(crash) { @doubted.push(crash) }
  @changed.wake_all()
}

fn Usage.is_turn_of(self, crash: Crash) -> Bool {
  @first_checks == 0 and not @doubted.any(other => other.comes_before(crash))
}

fn Usage.has_hung_before(self, crash: Crash) -> Bool {
  @earliest_hang is some(hang) and hang.comes_before(crash)
}

fn Usage.settle(edit self, crash: Crash, did_hang: Bool) {
  if did_hang and not @has_hung_before(crash) { @earliest_hang = crash }
  @doubted.retain(other => other != crash)
  @changed.wake_all()
}
