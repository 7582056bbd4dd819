import system { FakeLog, FakeStdout }

test "the demo labels each new recording, marks both faults, and shows an assessment" {
  var stdout = FakeStdout.new()
  code = with Console = edit stdout, Log = FakeLog.new() { main() }
  expect code == 0

  printed = stdout.out.utf8_lossy()
  (before, assessment) = printed.cut_text("\n\n29 of 30 right, 1 wrong, 0 without a verdict\n")
  expect assessment is some(rest) and rest.contains("pump-20 (leak, fold 0) was called good")

  verdicts = before.split_text("\n\n").list()[1..]
  expect verdicts.map(verdict => (verdict.cut(' ').0, verdict.contains("^")))
    == [("good", false), ("knock", true), ("leak", true)]
}
