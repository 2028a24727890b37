import random
import ../tests/exact

// Multiplies the factors, and puts their product in one lane.
fn set_lane(edit filters: Filters, lane: Size, factors: [(F64, F64)]) {
  var product: List<F64> = [1.0]
  for (p, q) in factors {
    wide = [0.0, 0.0] + product + [0.0, 0.0]
    product = List.filled_by(product.size + 2, i => wide[i + 2] + p * wide[i + 1] + q * wide[i])
  }

  for i in 0..order { filters[i][lane] = F32(product[i + 1]) }
}

fn pair(radius: F64, place: F64) -> (F64, F64) {
  (-2.0 * radius * (place * pi).cos(), radius * radius)
}

// One resonance in each sixth of the band.
fn any_resonances(edit rng: random.Rng) -> List<(F64, F64)> {
  List.filled_by(6, i => pair(0.75 + 0.24 * rng.float(), (F64(i) + 0.1 + 0.8 * rng.float()) / 6.0))
}

fn Factors.has_all(self, lane: Size, expected: [(F64, F64)]) -> Bool {
  expected.all(((p, q)) => {
    [0, 1, 2, 3, 4, 5].any(
      i => F64(@p[i][lane]).is_near(p, 1e-4) and F64(@q[i][lane]).is_near(q, 1e-4)
    )
  })
}

fn Factors.is_unsolved(self, lane: Size) -> Bool {
  @p.all(row => row[lane].is_nan()) and @q.all(row => row[lane].is_nan())
}

test "each lane gets back the factors that its polynomial was made from" (seed: u16) {
  var rng = random.new(seed), filters = [lanes.zeros; order]
  expected = List.filled_by(lanes.count, _ => any_resonances(edit rng))
  for lane, factors in expected { set_lane(edit filters, lane, factors) }

  found = factorize(filters, 0xffff_ffff)
  for lane, factors in expected { expect found.has_all(lane, factors) }
}

// This is the filter of a muffled vowel, on which the first guess gets stuck.
test "two real roots are found with a complex pair between them" {
  complex = [(-0.67, 0.63), (-0.19, 0.09), (0.0, 0.97), (0.78, 0.47), (0.9, 0.4)]
  expected =
    complex.map(((re, im)) => (-2.0 * re, re * re + im * im)) + [(0.81 - 0.38, -0.81 * 0.38)]
  var filters = [lanes.zeros; order]
  set_lane(edit filters, 0, expected)
  expect factorize(filters, 1).has_all(0, expected)
}

// The usual guesses all get stuck on these, and the last two need over ten more.
test "the roots of a stubborn filter are found, and are exactly the model's" {
  filter: [F32; order] = each(
    [
      -0.6702684, -0.11283732, -0.702193, -0.17208833, 0.217143, 0.28305784, 0.07981302,
      0.013909303, 0.25622267, 0.100980766, -0.25804266, -0.034128554,
    ],
    [
      -0.1670823, 0.71087384, 0.5839521, -0.47716242, 1.5064385, -0.21522011, -0.098056346,
      0.37606117, -0.51223475, 0.2301727, 0.094082326, -0.18326595,
    ],
    [
      -1.7807529, 0.38578734, 1.6545595, -1.7601115, 0.16527638, 0.16355304, 0.647309, -0.26743525,
      -0.82329863, 0.8940867, 0.1421847, -0.40449387,
    ],
  )
  var filters = [lanes.zeros; order]
  for i in 0..order { filters[i][0] = filter[i] }
  found = factorize(filters, 1)
  expect exact.factorize(filter) == List.filled_by(6, i => (found.p[i][0], found.q[i][0]))

  var product = [lanes.zeros; order]
  set_lane(edit product, 0, List.filled_by(6, i => (F64(found.p[i][0]), F64(found.q[i][0]))))
  for i in 0..order { expect product[i][0].is_near(filter[i], 1e-4) }
}

test "a lane that isn't wanted or has no filter is unsolved, and changes no other lane" {
  var rng = random.new(1), filters = [lanes.zeros; order]
  for lane in 0..4 { set_lane(edit filters, lane, any_resonances(edit rng)) }
  for edit row in filters { row[1] = F32.nan() }

  together = factorize(filters, 0b1011)
  expect together.is_unsolved(1) and together.is_unsolved(2)
  for lane in [0, 3] {
    alone = factorize(filters, u32(1) << lane)
    for i in 0..factor_count {
      expect together.p[i][lane] == alone.p[i][lane] and together.q[i][lane] == alone.q[i][lane]
    }
  }
}

test "a lane that never settles is unsolved" {
  // Its roots are too far away to reach in corrections of the size that's allowed.
  var filters = [lanes.zeros; order]
  set_lane(edit filters, 0, List.filled_by(6, i => pair(9.0, (F64(i) + 0.5) / 6.0)))
  expect factorize(filters, 1).is_unsolved(0)
}
