// The text that the instructor reads. Whatever a student's code wrote is escaped here.
import codec
import printf
import shlex
import system
import ./crashes { Crash }
import ./grading { Grade }
import ./line_list
import ./recovery { Failure, Verdict }

const excerpt_bytes = 80
const context_bytes = 40

pub fn graded(student: Str, grade: Grade, folder: Str, timeout: Duration) -> Text {
  Grade { coverage, tally } = grade
  score = tally.score()
  var text = "{printf.replace_control_chars(student)}: {score / 10}.{score % 10}%"
  text += " ({tally.passed.with_commas()} of {tally.cases().with_noun("case", "cases")} passed,"
  text += " merged from {coverage.crashes.with_noun("crash", "crashes")})\n"
  if coverage.limited_points > 0 {
    text += "  --max-states left states out at {coverage.limited_points.with_commas()}"
    text += " of {coverage.points.with_noun("crash point", "crash points")}\n"
  }

  if tally.unchecked > 0 {
    text += "  --budget ran out with {tally.unchecked.with_noun("case", "cases")} unchecked,"
    text += " so the score may be too low\n"
  }

  if tally.earliest is some(earliest) {
    text += "  earliest failure: {describe_crash(earliest.crash)}\n"
    text += describe_failure(earliest.failure)
    text += "  to repeat: {replay_command(folder, earliest.crash, timeout)}\n"
  }

  text
}

pub fn not_graded(student: Str, reason: Str) -> Text {
  printf.replace_control_chars("{student}: not graded: {reason}") + "\n"
}

pub fn replayed(crash: Crash, verdict: Verdict) -> Text {
  match verdict {
    :passed => "passed: {describe_crash(crash)}\n"
    :failed(failure) => "failed: {describe_crash(crash)}\n{describe_failure(failure)}"
  }
}

fn replay_command(folder: Str, crash: Crash, timeout: Duration) -> Text {
  // The class may have been named with a slash at its end.
  var command = "crashgrade replay {shell_word(folder.replace("//", "/"))} --line {crash.line}"
  if not crash.lost.is_empty() { command += " --lose {line_list.format(crash.lost)}" }
  "{command} --timeout {timeout}"
}

// What can't be printed, such as a name in Latin-1, is escaped so that it still names the folder.
fn shell_word(path: Str) -> Text {
  if not path.chars.any(char => char.is_unsafe_to_print()) { return shlex.quote(path) }
  "$'{codec.escape_bytes(system.raw_name_bytes(path))}'"
}

fn describe_crash(crash: Crash) -> Text {
  lost: Text = match crash.lost {
    [] => "no write is lost"
    [line] => "the write on line {line} is lost"
    else => "the writes on lines {line_list.format(crash.lost)} are lost"
  }

  "the power fails after line {crash.line}, and {lost}"
}

fn describe_failure(failure: Failure) -> Text {
  var text: Text = match failure.fault {
    :wrong_contents(found, expected) => describe_difference(found, expected)
    :exited(code) => "  recovery exited with code {code}\n"
    :killed(signal) => "  recovery was killed by signal {signal}\n"
    :timed_out => "  recovery ran out of time\n"
    :used_terminal => "  recovery tried to use the terminal\n"
    :left_a_process => "  recovery left a process running\n"
  }

  for line in failure.errors.trim().utf8_lossy().lines() {
    text += "  stderr: {printf.replace_control_chars(line.replace("\t", "  "))}\n"
  }

  text
}

// Shows where the output parts from the expected contents that it follows for longest.
fn describe_difference(found: [u8], expected: [List<u8>]) -> Text {
  closest = expected.max_by(contents => common_prefix_size(found, contents))
    else panic("a graded crash expects something")
  start = max(common_prefix_size(found, closest) - context_bytes, 0)
  others: Text = if expected.size > 1 { " (the closest of {expected.size} allowed)" } else { "" }
  "  recovery printed {excerpt(found, start)}\n  instead of       {excerpt(closest, start)}{others}\n"
}

fn common_prefix_size(first: [u8], second: [u8]) -> Int {
  var size = 0
  while size < first.size and second.get(size) == first[size] { size += 1 }
  size
}

fn excerpt(bytes: [u8], start: Int) -> Text {
  before = if start > 0 { "..." } else { "" }
  after = if bytes.size - start > excerpt_bytes { "..." } else { "" }
  "{before}\"{codec.escape_bytes(bytes[start..].first_items(excerpt_bytes))}\"{after}"
}
