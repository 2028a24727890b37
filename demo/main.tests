import system { FakeLog, FakeStdout }

test "the session skips a clipped attempt, and ends on target" {
  var stdout = FakeStdout.new()
  code = with Console = edit stdout, Log = FakeLog.new() { main() }
  expect code == 0

  printed = stdout.out.utf8_lossy()
  expect printed.lines().filter(line => line.contains("Next time") or line.contains("Unclear")) == [
    "  Next time, open your mouth less and bring your tongue forward.",
    "  Unclear: too little of the recording was a clear vowel.",
    "  Next time, open your mouth less.",
    "  Next time, keep it just like that.",
  ]
  expect printed.count("closer than before") == 2
}
