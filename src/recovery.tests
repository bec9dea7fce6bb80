import exec { Script }
import server/scenarios
import ./model { Steps }
import ./playback { Playback }
import ./recording { parse }
import ./turns

const sample = """
  disk 2 4
  must "old"
  may "new"
  write 2 "ab"
  write 0 "c"
  """

with scenarios

fn final_state(recording: Recording) -> State {
  var playback = Playback.new(recording)
  while playback.advance() is not none {}
  State.new(playback, [])
}

fn verdict_on(script: Script) -> Verdict {
  io.make_folders("/tmp")
  Exec.register("/ann/recover", script)
  recording = parse(sample)
  verdict = check("/ann/recover", recording, final_state(recording), 5s)
  expect io.list_names("/tmp").is_empty()
  verdict
}

test "an image has each block in its place, and zeros elsewhere" {
  recording = parse(sample)
  write_image("disk.img", recording, final_state(recording).disk)
  expect io.read("disk.img") == "c\0\0\0ab\0\0"
}

test "each crash's image file holds the model's disk" (steps: Steps) {
  recording = parse(model.recording_text(steps))
  var images = List<Text>()
  _ = crashes.for_each(recording, model.no_limit, (_, state) => {
    write_image("disk.img", recording, state.disk)
    images.push(io.read_text("disk.img").replace("\0", "."))
    io.remove("disk.img")
  })

  expect images == model.all_crashes(steps).map(crash => crash.disk)
}

test "other tasks run while a large image is written" {
  writes = List.filled_by(2000, block => "write {block} 01\n").join("")
  recording = parse("disk 1 2000\nmust 00\n{writes}")
  disk = final_state(recording).disk
  expect turns.given_during(() => write_image("disk.img", recording, disk)) >= 2000
}

test "any of the expected contents passes" {
  expect verdict_on(Script { steps: [:stderr("replaying"), :stdout(each("old", "new"))] })
    == :passed
}

test "long contents pass where short ones are expected too" {
  long = "x".repeat(9000)
  recording = parse("disk 1 1\nmust 00\nmay \"{long}\"\nmay 01")
  io.make_folders("/tmp")
  Exec.register("/ann/recover", Script { steps: [:stdout(long)] })
  expect check("/ann/recover", recording, final_state(recording), 5s) == :passed
}

test "other contents fail" {
  found = each("", "ol", "old\n")
  expect verdict_on(Script { steps: [:stdout(found)] })
      is :failed(Failure { fault: :wrong_contents(output, _), .. })
    and output == found
}

test "the right contents don't excuse an exit code" {
  expect verdict_on(Script { code: 3, steps: [:stdout("old"), :stderr("bad inode")] })
    == :failed(Failure { fault: :exited(3), errors: "bad inode".bytes })
}

test "only the last 1,000 bytes of standard error are kept" {
  end = "z".repeat(1000)
  expect verdict_on(Script { code: 3, steps: [:stderr("start"), :stderr(end)] })
    == :failed(Failure { fault: :exited(3), errors: end.bytes })
}

test "a command gets all of its time" {
  expect verdict_on(Script { steps: [:sleep(4990ms), :stdout("old")] }) == :passed
}

test "a command that hangs is killed at its time limit" {
  started = Clock.monotonic()
  expect verdict_on(Script { steps: [:stdout("old"), :sleep(1h)], ignores_signals: true })
    == :failed(Failure { fault: :timed_out })
  expect 5s <= Clock.monotonic() - started < 6s
}

// A fake command starts no processes, so test/run.sh tries what this setting does.
test "a command's processes get half a second to follow it" {
  expect verdict_on(Script { steps: [:stdout("old")] }) == :passed
  expect Exec.start_settings[0].group == :tree(500ms)
}

test "a flood of output is cut off at once" {
  expect verdict_on(Script { steps: [:stdout("x".repeat(9000)), :sleep(1h)] })
      is :failed(Failure { fault: :wrong_contents(output, _), .. })
    and output.size == 259
}

test "a command that can't start gets no verdict" {
  expect verdict_on(Script { runnable: false }) fails exec.RunError { reason: :not_runnable, .. }
}
