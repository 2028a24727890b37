fn advice(f1: Int, f2: Int) -> Text {
  "{Target.new(500, 1500).compare(Formants { f1, f2 }).direction}"
}

expect advice(500, 1500) == "keep it just like that"
expect advice(600, 1500) == "keep it just like that"
expect advice(300, 1550) == "open your mouth more"
expect advice(700, 1450) == "open your mouth less"
expect advice(520, 1000) == "bring your tongue forward"
expect advice(270, 2290) == "open your mouth more and pull your tongue back"

fn plain_bark(hertz: Int) -> F64 { 26.81 / (1.0 + 1960.0 / F64(hertz)) - 0.53 }

test "the distance is the one on the Bark chart" (wanted: Formants, spoken: Formants) {
  if wanted.f2 - wanted.f1 < 100 { return }

  expected = (plain_bark(wanted.f1) - plain_bark(spoken.f1)).hypot(
    plain_bark(wanted.f2) - plain_bark(spoken.f2)
  )
  comparison = Target.new(wanted.f1, wanted.f2, 1.5).compare(spoken)
  expect comparison.distance.is_near(expected, 0.002)
  expect comparison.is_on_target == (comparison.distance <= 1.5)
}

test "the edge of the target counts as a hit" {
  expect Target.new(500, 1500, 0.995).compare(Formants { f1: 620, f2: 1500 }).distance == 0.993
  expect Target.new(500, 1500, 0.993).compare(Formants { f1: 620, f2: 1500 }).is_on_target
  expect not Target.new(500, 1500, 0.992).compare(Formants { f1: 620, f2: 1500 }).is_on_target
}

test "a tolerance is rounded to the nearest thousandth" {
  expect Target.new(500, 1500, 0.9926).compare(Formants { f1: 620, f2: 1500 }).is_on_target
  expect not Target.new(500, 1500, 0.9924).compare(Formants { f1: 620, f2: 1500 }).is_on_target
}

test "a target that nobody could reach is refused" {
  (f1, f2) = each((1500, 500), (900, 900), (0, 1500), (500, 9000), (Int.min_value(), 1500))
  expect Target.new(f1, f2) fails :formants
}

test "a tolerance that makes no sense is refused" {
  expect Target.new(500, 1500, each(0.0, -1.0, 50.0, F64.nan(), F64.infinity())) fails :tolerance
}

test "a refusal gives the ranges, and those of the formants come first" {
  expect Target.new(179, 1500, each(1.0, 0.0)) fails :formants
  expect "{InvalidTarget.formants}"
    == "F1 has to be 180 to 1200 Hz, and F2 500 to 3400 Hz and at least 100 Hz above it"
  expect "{InvalidTarget.tolerance}" == "the tolerance has to be from 0.001 to 24 Bark"
}

test "progress is a change in distance that a listener would notice" {
  target = Target.new(500, 1500)
  earlier = Formants { f1: 700, f2: 1500 }
  expect target.progress(earlier, Formants { f1: 660, f2: 1500 }) == :closer
  expect target.progress(earlier, Formants { f1: 675, f2: 1500 }) == :about_the_same
  expect target.progress(earlier, Formants { f1: 725, f2: 1500 }) == :about_the_same
  expect target.progress(earlier, Formants { f1: 740, f2: 1500 }) == :farther

  // Overshooting isn't progress.
  expect target.progress(earlier, Formants { f1: 250, f2: 1500 }) == :farther
}

// These two are 0.316 and 0.566 Bark away, and in floats those differ by just under 0.25.
test "a change of exactly a quarter of a Bark is noticed" {
  (near, far) = (Formants { f1: 537, f2: 1500 }, Formants { f1: 567, f2: 1500 })
  expect Target.new(500, 1500).progress(far, near) == :closer
  expect Target.new(500, 1500).progress(near, far) == :farther
}
