// crashgrade: grades students' file systems by running their recovery code after simulated power
// failures. README.md describes its commands.
import cli
import cores
import exec
import io
import sockets
import tasks
import ./crashes
import ./grading { Grade, Jobs, Plan }
import ./losses
import ./recovery
import ./report
import ./student

// Grades file systems by running their recovery code after simulated power failures.
type Subcommand =
  | grade(class: cli.File, GradeOptions)      // score each student who has a folder in CLASS
  | replay(student: cli.File, ReplayOptions)  // repeat one case of one student

data GradeOptions {
  jobs: Jobs?,                         // checks to run at once (default: one for each core)
  max_states: losses.Limit = 64,       // the most crash states to try at one line
  timeout: Timeout = default_timeout,  // the time limit for one run of a recovery command
  budget: Timeout?,                    // stop queuing a student's cases after this long
}

data ReplayOptions {
  line: Int,  // the power fails after this line of the recording
  lose: Text?,  // the lines of the writes that are lost, such as 4,7-9
  save: cli.File?,  // also write the disk, as it is before recovery, to this new file
  timeout: Timeout = default_timeout,  // the time limit for the recovery command
}

const default_timeout = 5s

type Timeout = Duration where it >= 1ms, "has to be at least 1ms"

Subcommand is cli.Cli
GradeOptions is cli.Cli { jobs as "-j --jobs" }
ReplayOptions is cli.Cli { lose as "--lose LINES" }

fn grade_class(class: Path, options: GradeOptions) -> u8 {
  names = student.names_in(class)
  if names.is_empty() {
    return io.report(2, "crashgrade: {class} has no students' folders")
  }

  // Students take turns, so that one's runaway code can't make another's run out of time.
  var exit_code: u8 = 0
  for name in names {
    folder: Path = "{class}/{name}"
    text = {
      grade = grade_student(folder, options)
      if grade.tally.unchecked > 0 { exit_code = 1 }
      report.graded(name, grade, exec.path_argument(folder), options.timeout)
    } catch e {
      if tasks.is_canceled() { fail grading.Canceled {} }
      exit_code = 1
      report.not_graded(name, "{e}")
    }

    io.write_stdout(text)
  }

  exit_code
}

fn grade_student(folder: Path, options: GradeOptions) -> Grade {
  student.Student { recording, program } = student.load(folder)
  plan = Plan {
    max_states: options.max_states,
    jobs: options.jobs else cores.count(),
    budget: options.budget else forever,
  }

  grading.grade(
    recording,
    plan,
    state => recovery.check(program, recording, state, options.timeout),
  )
}

fn replay(folder: Path, save: Path?, options: ReplayOptions) -> u8 {
  student.Student { recording, program } = student.load(folder)
  (crash, state) = crashes.find(recording, options.line, options.lose)
  if save is some(path) { recovery.write_image(path, recording, state.disk) }

  verdict = recovery.check(program, recording, state, options.timeout)
  io.write_stdout(report.replayed(crash, verdict))
  if verdict is :passed { 0 } else { 1 }
}

fn run(command: Subcommand) -> u8 {
  match command {
    :grade(class, options) => grade_class(class.path(), options)
    :replay(folder, options) => replay(folder.path(), options.save?.path(), options)
  }
}

fn main() -> u8 {
  command = cli.read<Subcommand>("crashgrade") catch e { return cli.report(e) }

  // A signal cancels the checks, which then kill their commands and remove their disks. A second
  // Ctrl-C ends the grader without waiting for that.
  (exit_code, received) = sockets.until_signal([:int, :term, :hup, :quit], forever, () => {
    run(command) catch e { io.report(2, "crashgrade: {e}") }
  })

  if received is some(signal) { Signals.exit_with_signal(signal) }
  exit_code
}
