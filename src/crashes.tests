import ./model { ModelCrash, Step, Steps }
import ./recording { empty, parse }

fn in_model_terms(recording: Recording, crash: Crash, state: State) -> ModelCrash {
  letters =
    recording.contents.map(content => if content.is_empty() { "." } else { content.utf8_lossy() })
  var blocks = [empty; 3]
  for slot, block in recording.blocks { blocks[block] = state.disk[slot] }
  ModelCrash {
    line: crash.line,
    lost: crash.lost,
    disk: blocks.map(id => letters[id]).join(""),
    expected: state.expected.map(id => letters[id]).sorted(),
  }
}

fn expect_same_as_model(steps: [Step]) {
  recording = parse(model.recording_text(steps))
  var all = List<ModelCrash>(), kept = List<ModelCrash>(), seen = Seen.new()
  coverage = for_each(recording, model.no_limit, (crash, state) => {
    lost_lines: Text? = if crash.lost.is_empty() { none } else { line_list.format(crash.lost) }
    expect find(recording, crash.line, lost_lines) == (crash, state)

    all.push(in_model_terms(recording, crash, state))
    if seen.add(state) { kept.push(in_model_terms(recording, crash, state)) }
  })

  expect all == model.all_crashes(steps)
  expect kept == model.distinct_crashes(steps)
  expect coverage == Coverage { crashes: all.size, points: steps.size + 1 }
}

test "finds and merges the same crashes as the model" (steps: Steps) { expect_same_as_model(steps) }

test "agrees with the model on every short recording" {
  choices: List<Step> = [
    :write(0, :a),
    :write(0, :zero),
    :write(1, :a),
    :flush,
    :may(:x),
    :may(:y),
    :must(:y),
  ]
  for first in choices {
    for second in choices {
      for third in choices {
        for fourth in choices { expect_same_as_model([first, second, third, fourth]) }
      }
    }
  }
}

test "crashes begin at the first must, and can lose what formatting didn't flush" {
  recording = parse("disk 1 2\nwrite 0 01\nflush\nwrite 1 01\nmust \"\"")
  var found = List<Crash>()
  _ = for_each(recording, 8, (crash, _) => found.push(crash))
  expect found == [Crash { line: 5, lost: [] }, Crash { line: 5, lost: [4] }]
}

test "counts the points where the limit left states out" {
  recording = parse(model.recording_text([:write(0, :a), :write(1, :a), :write(2, :a), :flush]))
  expect for_each(recording, 4, (_, _) => {})
    == Coverage { crashes: 1 + 2 + 4 + 4 + 1, points: 5, limited_points: 1 }
}
