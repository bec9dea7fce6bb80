// Lists of line numbers such as 4,7-9, as a report prints them and `replay --lose` reads them.

pub fn format(lines: [Int]) -> Text {
  var runs = List<Text>(), start = 0
  for at, line in lines {
    if lines.get(at + 1) == line + 1 { continue }
    runs.push(if at == start { "{line}" } else { "{lines[start]}-{line}" })
    start = at + 1
  }

  runs.join(",")
}

// Returns the lines in order, or none if the text is malformed or names a line that isn't allowed.
pub fn parse(text: Str, allowed: Set<Int>) -> List<Int>? {
  var lines = Set<Int>()
  for run in text.split(',') {
    (start, end) = run.cut('-')
    first = try start.to_int()
    last = try (end else start).to_int()
    if last < first { return none }
    for line in first..=last {
      if not allowed.has(line) { return none }
      lines.add(line)
    }
  }

  lines.keys().sorted()
}

expect format([1, 3, 4, 5, 7, 8]) == "1,3-5,7-8"

test "reads back what it prints" (first: u8, rest: List<u8>) {
  lines = Set.of((rest + [first]).map(line => Int(line) % 16))
  expect parse(format(lines.keys().sorted()), lines) == lines.keys().sorted()
}

test "refuses a bad list" {
  text = each("", "x", "1,", "-1", "2-1", "1-2-3", "3", "1-9223372036854775807")
  expect parse(text, Set.of([1, 2])) is none
}
