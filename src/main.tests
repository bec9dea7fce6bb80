// These tests run the real main on a simulated machine, where each recovery command is a fixed
// script. The scripts in test/ use real commands, which read their disks.
import exec { Script }
import file_details
import unix { SignalKind }
import server/scenarios {
  CommandResult, main_host, read_file, run_command, start_command, wait, write_file,
}

// This promises "new" and never flushes it.
const careless = """
  disk 4 8
  must "old"
  may "new"
  write 1 "data"
  write 0 "head"
  must "new"
  """

const idle = "disk 4 8\nmust \"old\"\nflush\n"
const ann_passes = "ann: 100.0% (1 of 1 case passed, merged from 2 crashes)\n"

with scenarios

// Both students' commands take a second, and then print "old".
fn with_class(scene: fn()) {
  files: [(Str, [u8])] = [
    ("/class/ann/recording.txt", idle),
    ("/class/bo/recording.txt", careless),
    ("/class/roster.csv", ""),
    ("/class/.git/config", ""),
    ("/tmp/other", ""),
  ]
  scenarios.run(main, autostart: false, files: files, () => {
    for name in ["ann", "bo"] {
      Exec.register("/class/{name}/recover", Script { steps: [:sleep(1s), :stdout("old")] })
    }

    scene()
  })
}

fn link(target: Path, at: Path) {
  file_details.make_symlink(target, at) catch e { panic("{e}") }
}

fn lock_running_checks_folder(mode: Int) {
  folder = Exec.start_settings[0].folder else panic("a check has a folder")
  io.make_folders("{folder}/root")
  io.save("{folder}/root/note", "draft")
  link("/class/bo", "{folder}/root/outside")
  file_details.chmod("{folder}/root", mode)
  file_details.chmod(folder, mode)
}

fn is_tmp_clean() -> Bool {
  (io.list_names("/tmp") catch e { panic("{e}") }) == ["other"]
}

test "scores each student and shows the earliest failure, with any number of jobs" {
  with_class(() => {
    expect run_command("grade /class -j {each(1, 3, 256)}") == CommandResult {
      stdout: ann_passes + """
        bo: 55.5% (5 of 9 cases passed, merged from 12 crashes)
          earliest failure: the power fails after line 6, and no write is lost
          recovery printed "old"
          instead of       "new"
          to repeat: crashgrade replay /class/bo --line 6 --timeout 5s

        """,
    }

    expect Exec.calls.size == 1 + 9
    expect Set.of(Exec.start_settings.filter_map(start => start.folder?.display())).size == 1 + 9
    expect is_tmp_clean()
  })
}

test "runs a check for each core at once, unless --jobs says otherwise" {
  with_class(() => {
    // Each round takes a second. ann's one case has a round to itself, before bo's nine.
    (command, rounds) = each(
      ("STET_CORES=1 grade /class", 1 + 9),
      ("STET_CORES=2 grade /class", 1 + 5),
      ("STET_CORES=16 grade /class", 1 + 1),
      ("STET_CORES=16 grade /class --jobs 3", 1 + 3),
      ("STET_CORES=1 grade /class --jobs 3", 1 + 3),
    )
    started = Clock.monotonic()
    expect run_command(command).exit_code == 0
    expect (Clock.monotonic() - started).seconds() == rounds
  })
}

test "says when the bound left states out" {
  with_class(() => {
    expect run_command("grade /class --max-states 2").stdout
      .contains("  --max-states left states out at 2 of 5 crash points\n")
  })
}

test "a student who can't be graded gets no score, and doesn't stop the rest" {
  with_class(() => {
    write_file("/class/abe/recording.txt", "disk 4 8\nwrite 8 00\n")
    write_file("/class/al/notes.txt", "")
    Exec.register("/class/bo/recover", Script { runnable: false })
    expect run_command("grade /class") == CommandResult {
      exit_code: 1,
      stdout: """
        abe: not graded: line 2 of the recording: the disk has no such block
        al: not graded: "/class/al/recording.txt": no such file or folder
        {ann_passes}bo: not graded: "/class/bo/recover": it can't be run

        """,
    }
  })
}

test "a link out of the class, or to another's recording, isn't graded" {
  with_class(() => {
    write_file("/elsewhere/recording.txt", idle)
    write_file("/class/al/recover", "")
    link("/elsewhere", "/class/abe")
    link("../ann/recording.txt", "/class/al/recording.txt")
    outcome = run_command("grade /class")
    expect outcome.exit_code == 1
    expect outcome.stdout.starts_with("""
      abe: not graded: "/class/abe": access is denied
      al: not graded: "/class/al/recording.txt": it's a symbolic link, which isn't followed
      {ann_passes}
      """)
  })
}

test "a command's folder is removed even if it made parts of it read-only" {
  with_class(() => {
    process = start_command("replay /class/ann --line 2")
    wait(500ms)
    lock_running_checks_folder(each(0o555, 0)) catch e { panic("{e}") }
    is_interrupted = each(false, true)
    if is_interrupted { process.signal(:int) }
    expect process.wait_for_exit(1s) == if is_interrupted { 130 } else { 0 }
    expect is_tmp_clean()
    expect (file_details.metadata("/class/bo", false) catch e { panic("{e}") })?.mode == 0o755
  })
}

test "a class that's missing or empty is an error" {
  with_class(() => {
    expect run_command("grade /nowhere") == CommandResult {
      exit_code: 2,
      stderr: "crashgrade: \"/nowhere\": no such file or folder\n",
    }

    expect run_command("grade /class/ann")
      == CommandResult { exit_code: 2, stderr: "crashgrade: /class/ann has no students' folders\n" }
  })
}

test "a signal keeps the finished grades, gives no partial one and cleans up" {
  with_class(() => {
    (signal, exit_code) = each(
      (SignalKind.hup, 129),
      (SignalKind.int, 130),
      (SignalKind.quit, 131),
      (SignalKind.term, 143),
    )
    process = start_command("grade /class -j 2")
    wait(2500ms)
    expect not is_tmp_clean()
    process.signal(signal)
    expect process.wait_for_exit(1s) == exit_code
    expect process.stdout() == ann_passes and is_tmp_clean()
  })
}

test "a signal cleans up even if the disk is slow to answer" {
  with_class(() => {
    process = start_command("grade /class -j 2")
    wait(1500ms)
    main_host().set_disk_fault(:stalled("/tmp"))
    process.signal(:term)
    wait(each(8s, 1m))
    main_host().set_disk_fault(:ok)
    expect process.wait_for_exit(1m) == 143
    expect is_tmp_clean()
  })
}

test "faults in the grader's machine never fail a student's case" {
  with_class(() => {
    write_file("/class/bo/recording.txt", "{idle}write 0 01\nwrite 1 01\n")

    // These two kinds make a command exit with 1 or hang, which no grader could tell from a
    // student's bug. The next test has the disk's errors.
    outcome = simulate(except: [:error, :slow], () => run_command("grade /class -j 2 --timeout 1h"))
    for line in outcome.stdout.lines() {
      expect line.contains(": not graded: ")
        or "{line}\n" == ann_passes
        or line == "bo: 100.0% (4 of 4 cases passed, merged from 8 crashes)"
    }
  })
}

test "a check that runs out of time while the grader is paused fails no case" {
  with_class(() => {
    unpaused = run_command("grade /class -j 2")
    process = start_command("grade /class -j 2")
    wait(1500ms)
    main_host().pause(each(5s, 1h))
    expect process.wait_for_exit(2h) == 0 and process.stdout() == unpaused.stdout
    expect is_tmp_clean()
  })
}

test "a student isn't graded if a pause spoils the recheck too" {
  with_class(() => {
    process = start_command("grade /class -j 2")
    wait(1500ms)
    pause = each(5s, 1h)
    main_host().pause(pause)
    wait(pause + 500ms)
    main_host().pause(pause)
    expect process.wait_for_exit(2h) == 1
    expect process.stdout()
      == "{ann_passes}bo: not graded: "
        + "a check ran out of time while the grader was paused or held up\n"
    expect is_tmp_clean()
  })
}

test "a pause changes no grade if no check runs out of time" {
  with_class(() => {
    unpaused = run_command("grade /class -j 9")
    process = start_command("grade /class -j 9")
    wait(1500ms)
    main_host().pause(3s)
    expect process.wait_for_exit(1m) == 0 and process.stdout() == unpaused.stdout
  })
}

test "a moment's delay in the grader doesn't excuse a command that hangs" {
  with_class(() => {
    Exec.register("/class/ann/recover", Script { steps: [:sleep(1h)] })
    process = start_command("grade /class")
    wait(4500ms)
    main_host().pause(800ms)
    expect process.wait_for_exit(1m) == 0 and process.stdout().starts_with("ann: 0.0% ")
  })
}

test "a moment's delay in the grader doesn't fail a command that needs most of its time" {
  with_class(() => {
    process = start_command("grade /class --timeout 1200ms")
    wait(500ms)
    main_host().pause(800ms)
    expect process.wait_for_exit(1m) == 0 and process.stdout().starts_with(ann_passes)
  })
}

// A runaway command can cause the pause itself, by leaving gigabytes for the grader to remove.
test "a command that hangs gets a score even if the grader was held up meanwhile" {
  with_class(() => {
    Exec.register("/class/ann/recover", Script { steps: [:sleep(1h)] })
    process = start_command("grade /class")
    wait(4s)
    main_host().pause(2s)
    expect process.wait_for_exit(1m) == 0 and process.stdout().starts_with("ann: 0.0% ")
  })
}

test "a command that overruns its limit while the grader is paused doesn't pass" {
  with_class(() => {
    Exec.register("/class/ann/recover", Script { steps: [:stdout("old"), :sleep(1m)] })
    process = start_command("grade /class")
    wait(1s)
    main_host().pause(1h)
    expect process.wait_for_exit(2h) is not none
    expect not process.stdout().starts_with(ann_passes)
  })
}

test "no pause, whenever it comes and however long, lets a late command pass" {
  with_class(() => {
    steps: List<exec.ScriptStep> = [:stdout("old"), :sleep(each(600ms, 2s))]
    Exec.register("/class/ann/recover", Script { steps: each(steps, steps.reversed()) })
    process = start_command("replay /class/ann --line 2 --timeout 500ms")
    wait(each(50ms, 450ms))
    main_host().pause(each(200ms, 800ms, 3s))
    expect process.wait_for_exit(1m) is some(exit_code) and exit_code != 0
  })
}

test "an image that can't be written isn't checked" {
  with_class(() => {
    fault = "error(Disk.write_at, {each(1..=8)}, failed({each("full", "other")}))"
    outcome = simulate(replay: fault, () => run_command("grade /class -j 2"))
    expect outcome.exit_code == 1 and outcome.stdout.starts_with("{ann_passes}bo: not graded: ")
    expect is_tmp_clean()
  })
}

test "the command in a report repeats its case, under the same time limit" {
  with_class(() => {
    write_file("/class/a b's/recording.txt", idle)
    Exec.register("/class/a b's/recover", Script { steps: [:sleep(2m), :stdout("old")] })
    graded = run_command("grade /class --timeout {each("1500us", "250ms", "1m30s")}")
    (_, rest) = graded.stdout.cut_text("to repeat: crashgrade ")
    expect rest is some(text)
      and run_command(text.lines()[0]) == CommandResult {
        exit_code: 1,
        stdout: """
          failed: the power fails after line 2, and no write is lost
            recovery ran out of time

          """,
      }
  })
}

test "a replay saves the crashed disk, but never over another file" {
  with_class(() => {
    expect run_command("replay /class/bo --line 5 --lose 4 --save crash.img") == CommandResult {
      stdout: "passed: the power fails after line 5, and the write on line 4 is lost\n",
    }

    expect read_file("crash.img") == "head" + "\0".repeat(28)

    expect run_command("replay /class/bo --line 5 --save /class/bo/recording.txt").exit_code == 2
    expect read_file("/class/bo/recording.txt") == careless
  })
}

test "a replay leaves no image if the disk fills up as it saves one" {
  with_class(() => {
    main_host().edit_disk(disk => { disk.free_bytes = 4 })
    expect run_command("replay /class/bo --line 5 --save crash.img").exit_code == 2
    expect read_file("crash.img") is none
  })
}

test "a replay refuses a crash that can't happen" {
  with_class(() => {
    write_file("/class/bo/recording.txt", "disk 4 8\nwrite 0 01\nmust 01\nflush\nwrite 1 01\n")
    (arguments, reason) = each(
      ("--line 1", crashes.NoSuchCrash.bad_line),
      ("--line 2", crashes.NoSuchCrash.bad_line),
      ("--line 6", crashes.NoSuchCrash.bad_line),
      ("--line 4 --lose 2", crashes.NoSuchCrash.bad_losses),
      ("--line 4 --lose 5", crashes.NoSuchCrash.bad_losses),
    )
    expect run_command("replay /class/bo {arguments}")
      == CommandResult { exit_code: 2, stderr: "crashgrade: {reason}\n" }
    expect Exec.calls.is_empty()
  })
}

test "cases beyond a student's budget earn nothing, and the report says so" {
  with_class(() => {
    expect run_command("grade /class -j 1 --budget 500ms") == CommandResult {
      exit_code: 1,
      stdout: ann_passes + """
        bo: 33.3% (3 of 9 cases passed, merged from 12 crashes)
          --budget ran out with 6 cases unchecked, so the score may be too low

        """,
    }
  })
}
