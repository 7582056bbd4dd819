import system { FakeLog, FakeStdout }

test "the demo labels each new recording, and marks both faults" {
  var stdout = FakeStdout.new()
  code = with Console = edit stdout, Log = FakeLog.new() { main() }
  expect code == 0

  printed = stdout.out.utf8_lossy()
  verdicts = printed.split_text("\n\n").list()[1..]
  expect verdicts.map(verdict => (verdict.cut(' ').0, verdict.contains("^")))
    == [("good", false), ("knock", true), ("leak", true)]
}
