fn good(f1: Int, f2: Int) -> Frame { :good(Formants { f1, f2 }) }

fn judge_three(frames: [Frame]) -> Verdict {
  judge(frames, frames.map(_ => 1), 441, 3, 0.5, Target.new(500, 1500) catch _ {
    panic("it's a valid target")
  })
}

test "a score has the stretch's sample positions, mean and wobble" {
  frames = [Frame.silent, :clipped, good(700, 1100), good(740, 1100), good(722, 1101), :unsolved]
  :scored(found, comparison) = judge_three(frames) else panic("it has three good frames")
  expect (found.start, found.end) == (882, 3087)
  expect found.formants == Formants { f1: 721, f2: 1100 }

  // F1 is at 7.055, 7.348 and 7.217 Bark.
  expect found.wobble.is_near(0.120, 0.001)
  expect comparison.direction.f1 == :lower and comparison.direction.f2 == :raise
}

test "a steadier stretch wins over one that's on target" {
  frames = [good(500, 1500), good(505, 1500), good(500, 1500)] + List.filled(3, good(300, 2200))
  expect judge_three(frames) is :scored(found, comparison)
    and found.start == 3 * 441
    and not comparison.is_on_target
}

test "an attempt without three good frames in a row is unclear" {
  vowel = good(500, 1500)
  expect judge_three([]) == :unclear(:too_few_good_frames)
  expect judge_three([vowel, vowel, :silent, :clipped, :unsolved]) == :unclear(:too_few_good_frames)
  expect judge_three([vowel, vowel, :clipped, vowel]) == :unclear(:not_held)
  expect judge_three([vowel, good(1100, 2500), vowel]) == :unclear(:not_held)
}

test "a score's formants can be made a target, though they're as close as they may be" {
  f1s = [800, 800 + each(0..4), 800 + each(0..4), 800]
  frames = f1s.map(f1 => good(f1, f1 + 100))
  verdict = judge(frames, [1, 1, 1, 1], 441, each(2, 3, 4), 0.5, Target.new(500, 1500))
  :scored(found, _) = verdict else panic("its frames are all good")
  expect Target.new(found.formants.f1, found.formants.f2) succeeds
}

// F1 alternates between 5.449 and 6.419 Bark, so the wobble is 0.485.
test "a wobble of exactly the limit is scored" {
  size = each(2, 20, 10_000)
  frames = List.filled_by(size, i => good(if i % 2 == 0 { 500 } else { 617 }, 1500))
  (powers, target) = (frames.map(_ => Power(1)), Target.new(500, 1500))
  expect judge(frames, powers, 441, size, 0.485, target) is :scored(found, _)
    and found.wobble == 0.485
  expect judge(frames, powers, 441, size, 0.484, target) == :unclear(:not_held)
}
