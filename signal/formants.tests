const rate = 10_000.0

// Picks from roots with these frequencies and bandwidths. The other factors are `rest`.
fn pick_from(resonances: [(Int, Int)], rest: (F32, F32) = (F32.nan(), F32.nan())) -> Formants? {
  var factors = Factors {
    p: [[rest.0; lanes.count]; factor_count],
    q: [[rest.1; lanes.count]; factor_count],
  }

  for i, (frequency, bandwidth) in resonances {
    radius = (-pi * F64(bandwidth) / rate).exp()
    factors.p[i][21] = F32(-2.0 * radius * (tau * F64(frequency) / rate).cos())
    factors.q[i][21] = F32(radius * radius)
  }

  Picker.new(rate).pick(factors).formants(21)
}

const neutral = Formants { f1: 500, f2: 1500 }

test "the lowest two are picked, in whatever order they come" {
  var resonances: List<(Int, Int)> = [(1500, 90), (2500, 150)]
  resonances.insert(each(0..3), (500, 70))
  if each(false, true) { resonances.reverse() }
  expect pick_from(resonances) == neutral
}

test "a very low or very broad root is passed over" {
  expect pick_from([(500, 70), each((145, 50), (1000, 710)), (1500, 90), (2500, 150)]) == neutral
}

test "a broad root below F2 leaves the frame unsolved if there's no third low resonance" {
  missing = each((3160, 150), (2500, 710))
  expect pick_from([(500, 70), each((155, 900), (1000, 710), (1495, 1190)), (1500, 90), missing])
    is none
  expect pick_from([
    (500, 70),
    each((145, 50), (145, 900), (1000, 1210), (1505, 900)),
    (1500, 90),
    missing,
  ]) == neutral
  expect pick_from([(500, 70), (1000, 900), (1500, 90), (3140, 690)]) == neutral
}

test "real roots are passed over" {
  real = each((F32(-1.85), F32(0.855)), (F32(1.85), F32(0.855)), (F32(0), F32(-0.9)))
  expect pick_from([(500, 70), (1500, 90)], real) == neutral
  expect pick_from([(500, 70)], real) is none
}

test "a root that may or may not be a formant leaves the frame unsolved" {
  doubtful = each((155, 50), (175, 50), (300, 410), (1000, 410), (1000, 690))
  expect pick_from([(500, 70), doubtful, (1500, 90)]) is none
}

// These are the roots of a "heed", with one more at 1400 Hz.
fn pick_with_extra(bandwidth: Int, f3: Int = 3010) -> Formants? {
  pick_from([(270, 50), (1400, bandwidth), (2290, 80), (f3, 100), (3500, 150), (4500, 300)])
}

test "an F2 that's weaker than three other low resonances leaves the frame unsolved" {
  expect pick_with_extra(200) is none
  expect pick_with_extra(200, f3: 3140) is none

  kept = Formants { f1: 270, f2: 1400 }
  expect pick_with_extra(20) == kept
  expect pick_with_extra(200, f3: 3160) == kept
}

expect pick_from([]) is none
expect pick_from([(500, 390), (1500, 390)]) == neutral

test formants_of {
  180, 500   => Formants { f1: 180, f2: 500 }
  1200, 3400 => Formants { f1: 1200, f2: 3400 }
  179, 1500  => none
  1201, 1500 => none
  300, 499   => none
  300, 3401  => none
  800, 899   => none
  800, 900   => Formants { f1: 800, f2: 900 }
}
