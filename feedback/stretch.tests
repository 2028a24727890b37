// Makes a frame for each F1. A 0 stands for `gap`.
fn track(f1s: [Int], gap: Frame = :silent) -> List<Frame> {
  f1s.map(f1 => if f1 == 0 { gap } else { Frame.good(Formants { f1, f2: 1500 }) })
}

fn start_of(frames: [Frame], size: StretchFrames) -> Int? {
  steadiest(frames, frames.map(_ => 1), size)?.first
}

expect start_of([], 2) is none
expect start_of(track([500, 500]), 3) is none
expect start_of(track([500, 500, 500]), 3) == 0
expect start_of(track([400, 450, 500, 502, 501, 550, 600]), 3) == 2

test "of two equally steady stretches, the earlier is chosen" {
  expect start_of(track([450, 500, 500, 500, 0, 600, 600, 600]), 3) == 1
}

test "a stretch never spans a frame that isn't good" {
  gap = each(Frame.silent, Frame.clipped, Frame.unsolved)
  expect start_of(track([500, 500, 0, 500, 500], gap), 3) is none
  expect start_of(track([500, 500, 0, 500, 540, 580], gap), 3) == 3
}

test "a jump of more than a Bark in either formant breaks the link" {
  expect start_of(track([500, 620]), 2) == 0
  expect start_of(track([500, 621]), 2) is none
  expect start_of(track([500]) + [Frame.good(Formants { f1: 500, f2: 1800 })], 2) is none
}

test "a slow drift is less steady than a small tremor" {
  expect start_of(track([500, 508, 516, 524, 0, 500, 510, 500, 510]), 4) == 5
}

test "the longest stretch of the highest formants doesn't overflow" {
  frames = List.filled(10_000, Frame.good(Formants { f1: 1200, f2: 3400 }))
  expect steadiest(frames, frames.map(_ => 1), 10_000) == Steadiest { first: 0, spread: 0 }
}

test "a stretch is as loud as its quietest frame" {
  frames = track([500, 500, 500, 0, 500, 510, 520])
  expect steadiest(frames, [900, 10, 900, 0, 160, 900, 900], 3)?.first == 0
  expect steadiest(frames, [900, 10, 900, 0, 161, 900, 900], 3)?.first == 4
}

test "a loud sound with a jump in it puts nothing out" {
  expect steadiest(track([500, 500, 0, 500, 700]), [1, 1, 0, 900, 900], 2)?.first == 0
}

test "the faint end of a run is passed over, though it's the steadiest" {
  expect steadiest(track([530, 510, 500, 500, 500]), [64, 64, 4, 3, 3], 2)?.first == 1
}
