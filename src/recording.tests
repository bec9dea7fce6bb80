const sample = """
  # A comment, and then a blank line.

  disk 4 100
  must ""
  write 70 "ab"
  may "a\\n"
  write\t3  ff00\r
  flush
  """

test "reads each kind of line, and remembers where it was" {
  recording = parse(sample)
  expect recording.block_size == 4 and recording.block_count == 100
  expect recording.blocks == [70, 3]
  expect recording.contents.map(bytes => codec.hex(bytes)) == ["", "6162", "610a", "ff"]
  expect recording.events == [
    Event { line: 4, action: :must(empty) },
    Event { line: 5, action: :write(Write { slot: 0, content: 1 }) },
    Event { line: 6, action: :may(2) },
    Event { line: 7, action: :write(Write { slot: 1, content: 3 }) },
    Event { line: 8, action: :flush },
  ]
}

fn are_same_action(first: Str, second: Str) -> Bool {
  events = parse("disk 4 2\nmust \"\"\n{first}\n{second}").events
  events[1].action == events[2].action
}

test are_same_action {
  `write 1 "a"`, `write 1 61000000` => true
  `write 1 ""`, `write 1 0000`      => true
  `write 1 61`, `write 1 0061`      => false
  `write 1 61`, `write 0 61`        => false
  `must "a"`, `must 61`             => true
  `must 61`, `must 6100`            => false
}

test "refuses a bad event, and names its line" {
  (statement, problem) = each(
    ("sync", Problem.unknown_event),
    ("flush 1", Problem.unknown_event),
    ("disk 4 2", Problem.unknown_event),
    ("write 2 00", Problem.bad_block),
    ("write -1 00", Problem.bad_block),
    ("write 99999999999999999999 00", Problem.bad_block),
    ("write 1", Problem.bad_data),
    ("write 1 abc", Problem.bad_data),
    (`must "open`, Problem.bad_data),
    ("write 1 0000000000", Problem.too_much_data),
    (`may "a"`, Problem.may_before_must),
    ("flush", Problem.no_must),
  )
  expect parse("disk 4 2\n{statement}\n") fails e and e == Malformed { line: 2, problem }
}

// Python's json.dumps writes these for bytes that it decoded with "surrogateescape".
test "refuses half a surrogate pair, which stands for no bytes" {
  statement = each("write 0", "may", "must")
  half = each(`"\udc80"`, `"a\udcff"`, `"\ud83d"`, `"\ude00\ud83d"`)
  expect parse("disk 8 1\nmust 00\n{statement} {half}") fails Malformed {
    line: 3,
    problem: :bad_data,
  }
}

test "reads a whole surrogate pair, and text that only looks like half of one" {
  (data, hex) =
    each((`"\ud83d\ude00"`, "f09f9880"), (`"\ufffd"`, "efbfbd"), (`"\\udc80"`, "5c7564633830"))
  expect codec.hex(parse("disk 8 1\nmust {data}").contents[1]) == hex
}

test "refuses a missing or impossible disk" {
  expect parse(each("", "flush", "disk 4")) fails Malformed { line: 1, problem: :no_disk }
  expect parse(
    each("disk 0 1", "disk 1 0", "disk x 1", "disk 1 4294967297", "disk 1073741825 1")
  ) fails Malformed { line: 1, problem: :bad_disk }
}

test "a damaged recording is read or refused" (position: u16, new_byte: u8?) {
  var text = copy sample.bytes
  at = Int(position) % text.size
  if new_byte is some(byte) { text[at] = byte } else { text.truncate(at) }
  _ = parse(text) catch e { expect 1 <= e.line <= 9 }
}
