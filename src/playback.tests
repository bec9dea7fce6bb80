import ./recording { parse }

const sample = """
  disk 1 2
  write 0 "a"
  must "old"
  flush
  may "new"
  write 0 "b"
  write 1 "c"
  write 0 "d"
  may "old"
  flush
  must "new"
  """

fn played_to(recording: Recording, line: Int) -> Playback {
  var playback = Playback.new(recording)
  while playback.advance() is some(played) and played < line {}
  playback
}

fn spelled(recording: Recording, ids: [ContentId]) -> Text {
  ids.map(id => recording.contents[id].utf8_lossy()).join(",")
}

fn disk_after(line: Int, lost: [Int]) -> Text {
  recording = parse(sample)
  spelled(recording, played_to(recording, line).crash(Set.of(lost)))
}

test disk_after {
  3, []           => "a,"
  3, [2]          => ","
  4, [2]          => "a,"
  8, []           => "d,c"
  8, [6]          => "d,c"
  8, [8]          => "b,c"
  8, [2, 6, 7, 8] => "a,"
  10, [6, 7, 8]   => "d,c"
}

fn unflushed_after(line: Int) -> List<Int> { played_to(parse(sample), line).unflushed_lines() }

test unflushed_after {
  3  => [2]
  4  => []
  9  => [6, 7, 8]
  10 => []
}

fn expected_after(line: Int) -> Text {
  recording = parse(sample)
  spelled(recording, played_to(recording, line).expected)
}

test expected_after {
  2  => ""
  3  => "old"
  5  => "old,new"
  10 => "old,new"
  11 => "new"
}
