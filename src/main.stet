// crashgrade: grades students' file systems by running their recovery code after simulated power
// failures. README.md describes its commands.
import cli
import cores
import io
import sockets
import tasks
import ./grading { Grade, Jobs, Plan }
import ./losses
import ./recovery
import ./report
import ./student

// Grades file systems by running their recovery code after simulated power failures.
type Subcommand =
  | grade(class: cli.File, GradeOptions)  // score each student who has a folder in CLASS

data GradeOptions {
  jobs: Jobs?,                    // how many checks to run at once (one for each core by default)
  max_states: losses.Limit = 64,  // the most crash states to try at one line
  timeout: Timeout = 5s,          // the time limit for one run of a recovery command
}

type Timeout = Duration where it >= 1ms, "has to be at least 1ms"

Subcommand is cli.Cli
GradeOptions is cli.Cli { jobs as "-j --jobs" }

fn grade_class(class: Path, options: GradeOptions) -> u8 {
  names = student.names_in(class)
  if names.is_empty() {
    return io.report(2, "crashgrade: {class} has no students' folders")
  }

  // Students take turns, so that one's runaway code can't make another's run out of time.
  var exit_code: u8 = 0
  for name in names {
    text = report.graded(name, grade_student("{class}/{name}", options)) catch e {
      if tasks.is_canceled() { fail grading.Canceled {} }
      exit_code = 1
      report.not_graded(name, "{e}")
    }

    io.write_stdout(text)
  }

  exit_code
}

fn grade_student(folder: Path, options: GradeOptions) -> Grade {
  student.Student { recording, program } = student.load(folder)
  plan = Plan { max_states: options.max_states, jobs: options.jobs else cores.count() }
  grading.grade(
    recording,
    plan,
    state => recovery.check(program, recording, state, options.timeout),
  )
}

fn run(command: Subcommand) -> u8 {
  match command {
    :grade(class, options) => grade_class(class.path(), options)
  }
}

fn main() -> u8 {
  command = cli.read<Subcommand>("crashgrade") catch e { return cli.report(e) }

  // A signal cancels the checks, which then kill their commands and remove their disks.
  (exit_code, received) = sockets.until_signal([:int, :term, :hup], 15s, () => {
    run(command) catch e { io.report(2, "crashgrade: {e}") }
  })

  if received is some(signal) { Signals.exit_with_signal(signal) }
  exit_code
}
