test "a long listing is shown around its first difference" {
  (head, tail) = ("a".repeat(500), "z".repeat(500))
  (shown_head, shown_tail) = ("a".repeat(40), "z".repeat(39))
  expect describe_difference("{head}1{tail}", [concat(["a"]), concat([head, "2", tail])]) == """
      recovery printed ..."{shown_head}1{shown_tail}"...
      instead of       ..."{shown_head}2{shown_tail}"... (the closest of 2 allowed)

    """
}

test "a student's output can't forge a line of the report or control the terminal" {
  forged = concat(["\rann: 0.0%\nbo: 100.0%\u{1b}[2J"])
  text = describe_failure(Failure { fault: :wrong_contents(forged, [[]]), errors: forged })
  expect text.lines().all(line => line.starts_with("  ") and line.bytes.all(byte => byte >= ' '))
}

test "a folder's name can't forge a line of the report or control the terminal" {
  expect replay_command("class/a'\n\u{1b}[2J", Crash { line: 9, lost: [4, 6, 7] }, 5s)
    == `crashgrade replay $'class/a\'\n\x1b[2J' --line 9 --lose 4,6-7 --timeout 5s`
  expect not_graded("a\nb", "c\u{1b}") == "a\u{fffd}b: not graded: c\u{fffd}\n"
}
