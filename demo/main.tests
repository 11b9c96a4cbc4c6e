import system { FakeLog, FakeStdout }

test "the audit finds the hidden discount, a mistaken alternative, and that recent quitters have no rule" {
  var stdout = FakeStdout.new()
  code = with Console = edit stdout, Log = FakeLog.new() { main() }
  printed = stdout.out.utf8_lossy()
  expect code == 0
  expect printed.starts_with(
    "Row 4 is never chosen: senior discount\n"
      + "A choice can be shorter: in row 5, the alternative at [1, 1] is unused\n"
      + "No row covers (18, quit(0))\n"
  )
  expect printed.contains("test [1, 0]: 0..=4 -> 2, 5..=100 -> 3\n")
  expect printed.ends_with("40, quit(12): standard\n40, quit(2): no rule applies\n")
}
