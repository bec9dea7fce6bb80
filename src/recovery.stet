// Runs a student's recovery command on a private copy of a crashed disk, and judges what it does.
import exec
import io
import tasks
import ./crashes { State }
import ./pauses
import ./playback { DiskImage }
import ./recording { Recording, empty }
import ./scratch

pub type Fault =
  | wrong_contents(found: List<u8>, expected: List<List<u8>>)
  | exited(Int)
  | killed(Int)
  | timed_out
  | used_terminal
  | left_a_process

// `errors` is the end of the command's standard error.
pub data Failure { fault: Fault, errors: List<u8> = [] }

pub type Verdict = passed | failed(Failure)

pub fn Verdict.is_timeout(self) -> Bool { self is :failed(Failure { fault: :timed_out, .. }) }

// How much output to keep beyond the longest expected contents, to show what went wrong.
const extra_output_bytes = 256

// How long the processes that a command started have to exit after it does.
const straggler_grace = 500ms

// A bug ends a command by another signal. This one comes from outside, as when memory runs out.
const sigkill = 9

// A shell or a container exits with this if the program that it ran got that signal.
const sigkill_exit_code = 128 + sigkill

pub table UnfairRun   | message: LogLine {
  killed_from_outside | "something else killed the recovery command, perhaps for lack of memory"
  grader_paused       | "a check ran out of time while the grader was paused or held up"
}

UnfairRun is Shown {
  fn text(self) -> LogLine { @message }
}

type TooMuchOutput {}

// `program` is an absolute path. This fails, and gives no verdict, if the command couldn't be given
// a fair run.
pub fn check(program: Str, recording: Recording, state: State, timeout: Duration) -> Verdict {
  claim before run { write_image(disk: state.disk) returned _ }
  claim if succeeds and result is :passed { judge returned none }
  claim before judge(_, _, allowed) { allowed == state.expected.map(id => recording.contents[id]) }

  expected = state.expected.map(id => recording.contents[id])
  scratch.with_folder(folder => {
    write_image("{folder}/disk.img", recording, state.disk)
    (verdict, was_paused) = pauses.watch(() => run(program, folder, expected, timeout))

    // The command may have finished in time, or been waiting for its output to be read.
    if was_paused and verdict.is_timeout() { fail UnfairRun.grader_paused }
    verdict
  })
}

// Creates a sparse file, and fails if the name is taken.
pub fn write_image(path: Path, recording: Recording, disk: DiskImage) {
  // Part of an image would look like a disk that lost flushed writes.
  claim if fails {
    after io.create_new(created, _) returned _ { io.remove(created, _) called }
  }

  claim before io.remove(removed, _) { io.create_new(removed, _) returned _ }

  file = io.create_new(path, replacing: none)

  {
    file.resize(recording.block_size * recording.block_count)
    for slot, content in disk {
      if content == empty { continue }
      file.write_at(recording.blocks[slot] * recording.block_size, recording.contents[content])

      // Other checks' clocks are running, so their output mustn't wait for a large image.
      if not tasks.yield_now() { fail file.error(:canceled) }
    }

    file.close()
  } catch e {
    as_cleanup(() => io.remove(path)) catch _ {}  // `e` is the failure to report.
    fail e
  }
}

fn run(program: Str, folder: Path, expected: [List<u8>], timeout: Duration) -> Verdict {
  home = io.real_path(folder)
  options = exec.Start {
    folder,
    group: :tree(straggler_grace),
    // The instructor's variables may hold secrets, and would make a case harder to repeat.
    settings: [exec.unset("*"), exec.any_env("HOME", home), exec.any_env("TMPDIR", home)],
  }

  longest =
    expected.max_by(contents => contents.size) else panic("a graded crash expects something")
  output_limit = longest.size + extra_output_bytes
  var output = List<u8>()
  started = Clock.monotonic()
  ended = exec.run_streaming(
    exec.any_program(program, ["disk.img"]),
    options,
    timeout,
    stop: exec.StopOptions { grace: 0s },
    chunk => {
      output.extend(chunk.first_items(output_limit - output.size))
      if output.size == output_limit { fail TooMuchOutput {} }
    },
  ) catch e {
    match e {
      TooMuchOutput(_) => return failed(:wrong_contents(output, expected), [])
      exec.RunError(error) => match error.reason {
        :timed_out => return failed(:timed_out, error.result.error)
        :needs_terminal => return failed(:used_terminal, error.result.error)
        :output_incomplete => return failed(:left_a_process, error.result.error)
        // It left a process too, but how it ended says more.
        :exited(_) | :killed(_) => error.result
        :file(_) | :not_runnable | :not_utf8 | :canceled => fail error
      }
    }
  }

  if ended.status == :killed(sigkill) or ended.status == :exited(sigkill_exit_code) {
    fail UnfairRun.killed_from_outside
  }

  // Nothing stops a command at its limit while the grader is held up.
  if Clock.monotonic() - started > timeout { return failed(:timed_out, ended.error) }
  fault = judge(ended.status, output, expected) else return :passed
  failed(fault, ended.error)
}

// Judges a command that ended by itself.
fn judge(status: exec.ExitStatus, output: List<u8>, expected: [List<u8>]) -> Fault? {
  claim (result is none)
    == (status is :exited(0) and any contents in expected { contents == output })

  match status {
    :exited(0) => if expected.has(output) { none } else { :wrong_contents(output, expected) }
    :exited(code) => :exited(code)
    :killed(signal) => :killed(signal)
    else => panic("a run that returns has exited or been killed")
  }
}

fn failed(take fault: Fault, errors: [u8]) -> Verdict { :failed(Failure { fault, errors }) }
