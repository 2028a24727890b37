import system { FakeLog, FakeStdout }

// Returns what the demo prints before the drill, and from there on.
fn output() -> (Text, Text) {
  var stdout = FakeStdout.new()
  code = with Console = edit stdout, Log = FakeLog.new() { main() }
  expect code == 0

  printed = stdout.out.utf8_lossy()
  (attempts, drill) = printed.cut_text("Drill: ")
  (attempts, drill else panic("there was no drill"))
}

test "the session skips a clipped attempt, and ends on target" {
  (printed, _) = output()
  expect printed.lines().filter(line => line.contains("Next time") or line.contains("Unclear")) == [
    "  Next time, open your mouth less and bring your tongue forward.",
    "  Unclear: too little of the recording was a clear vowel.",
    "  Next time, open your mouth less.",
    "  Next time, keep it just like that.",
  ]
  expect printed.count("closer than before") == 2
}

test "the drill ignores a knock, gives feedback on each try, and ends with one cue" {
  (_, printed) = output()
  expect printed.lines()[1..] == [
    "  Try 1, 0.78 to 1.42 s: a miss at 2.5 Bark.",
    "  Try 2, 2.18 to 2.72 s: a miss at 1.6 Bark, closer than before.",
    "  Try 3, 4.31 to 5.05 s: a miss at 0.8 Bark, closer than before.",
    "  Try 4, 5.81 to 5.97 s: unclear, since too little of the recording was a clear vowel.",
    "  Try 5, 6.73 to 7.37 s: a hit at 0.1 Bark, closer than before.",
    "  Try 6, 8.13 to 8.75 s: a hit at 0.2 Bark, about the same as before.",
    "  Of 6 tries, 5 were scored.",
    "  Hits: 2, with 2 in a row.",
    "  Try 5 was the best, and try 3 was typical.",
    "  The second half was closer than before.",
    "  The average miss had F1 425 Hz, F2 2013 Hz.",
    "  To take away: open your mouth less and bring your tongue forward.",
  ]
}
