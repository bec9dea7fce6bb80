// Adds up one student's verdicts, which arrive in any order.
import ./crashes { Crash }
import ./recovery { Failure, Verdict }

pub data FailedCase { crash: Crash, failure: Failure }

// Scores are in tenths of a percent.
const full_marks = 1000

pub type Tally {
  pub readonly passed: Size = 0,
  pub readonly failed: Size = 0,
  pub readonly unchecked: Size = 0,
  pub readonly earliest: FailedCase? = none,
  failures: ProofOnly<List<FailedCase>> = proof_only([]),
}
  claim @failed == @failures.size
  claim (@earliest is none) == (@failed == 0)
  // The reported case did fail, and no case that failed comes before it.
  claim if @earliest is some(reported) {
    @failures.has(reported)
      and every other in @failures { not other.crash.comes_before(reported.crash) }
  }

pub fn Tally.new() -> Tally {
  claim result.passed == 0 and result.failed == 0 and result.unchecked == 0

  Tally {}
}

pub fn Tally.add(edit self, take crash: Crash, take verdict: Verdict) {
  claim @unchecked == old @unchecked
  claim match verdict {
    :passed => @passed == old @passed + 1 and @failures == old @failures
    :failed(failure) =>
      @passed == old @passed and @failures == old @failures + [FailedCase { crash, failure }]
  }

  match take verdict {
    :passed => @passed += 1
    :failed(failure) => {
      failed_case = FailedCase { crash, failure }
      @failed += 1
      @failures = proof_only(@failures + [failed_case])
      if @earliest is some(known) and not failed_case.crash.comes_before(known.crash) { return }
      @earliest = failed_case
    }
  }
}

pub fn Tally.add_unchecked(edit self) {
  claim @unchecked == old @unchecked + 1 and @passed == old @passed and @failures == old @failures

  @unchecked += 1
}

pub fn Tally.snapshot(self) -> Tally {
  claim result == self

  self
}

pub fn Tally.cases(self) -> Int { @passed + @failed + @unchecked }

// The share of the cases that passed, rounded down so that one failure in a million still shows.
pub fn Tally.score(self) -> Int {
  require @cases() > 0
  spec total = @passed + @failed + @unchecked
  claim result * total <= 1000 * @passed < (result + 1) * total
  claim (result == 1000) == (@failed == 0 and @unchecked == 0)

  full_marks * @passed / @cases()
}
