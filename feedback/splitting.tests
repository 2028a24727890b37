// Takes a "." for each silent frame and a "!" for each clipped one. It returns each try's frames,
// and how many had been heard when it was reported.
fn tries_in(symbols: Str, stretch_frames: StretchFrames, pause_frames: PauseFrames) -> List<Text> {
  var splitter = Splitter.new(stretch_frames, pause_frames), tries = List<Text>()
  for i, symbol in symbols.bytes {
    frame = if symbol == '.' { Frame.silent } else { Frame.clipped }
    if splitter.hear(frame, i) is some(found) { tries.push("{span_of(found)} after {i + 1}") }
  }

  if splitter.open_try() is some(found) { tries.push("{span_of(found)} at the end") }
  tries
}

// Each frame's power is its position.
fn span_of(found: TryFrames) -> Text {
  expect found.powers == List.filled_by(found.frames.size, i => Power(found.first + i))
  "{found.first}..{found.first + found.frames.size}"
}

test tries_in {
  "", 2, 3            => []
  ".....", 2, 3       => []
  ".!!...", 2, 3      => ["1..3 after 6"]
  ".!!..", 2, 3       => ["1..3 at the end"]
  "!..!.......", 2, 3 => ["0..4 after 7"]
  "!...!", 2, 3       => ["0..1 after 4", "4..5 at the end"]
}

test "a burst of under half a stretch is a knock, and knocks never add up" {
  expect tries_in("!...!!...!..!...!", 4, 3) == ["4..6 after 9"]
  expect tries_in("!!...!.!...!!!", 5, 3) == ["11..14 at the end"]
}

test "a knock is in a try only if it's between two of its longer bursts" {
  expect tries_in("!.!!.!.!!.!", 4, 3) == ["2..9 at the end"]
  expect tries_in("!!.!.!.!!", 4, 3) == ["0..2 after 7", "7..9 at the end"]
}
