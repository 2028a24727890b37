import random

// Multiplies the factors, and puts their product in one lane.
fn set_lane(edit filters: Filters, lane: Size, factors: [(F64, F64)]) {
  var product: List<F64> = [1.0]
  for (p, q) in factors {
    wide = [0.0, 0.0] + product + [0.0, 0.0]
    product = List.filled_by(product.size + 2, i => wide[i + 2] + p * wide[i + 1] + q * wide[i])
  }

  for i in 0..order { filters[i][lane] = F32(product[i + 1]) }
}

fn pair(radius: F64, place: F64) -> (F64, F64) {
  (-2.0 * radius * (place * pi).cos(), radius * radius)
}

// One resonance in each sixth of the band.
fn any_resonances(edit rng: random.Rng) -> List<(F64, F64)> {
  List.filled_by(6, i => pair(0.75 + 0.24 * rng.float(), (F64(i) + 0.1 + 0.8 * rng.float()) / 6.0))
}

fn Factors.has_all(self, lane: Size, expected: [(F64, F64)]) -> Bool {
  expected.all(((p, q)) => {
    [0, 1, 2, 3, 4, 5].any(
      i => F64(@p[i][lane]).is_near(p, 1e-4) and F64(@q[i][lane]).is_near(q, 1e-4)
    )
  })
}

fn Factors.is_unsolved(self, lane: Size) -> Bool {
  @p.all(row => row[lane].is_nan()) and @q.all(row => row[lane].is_nan())
}

test "each lane gets back the factors that its polynomial was made from" (seed: u16) {
  var rng = random.new(seed), filters = [lanes.zeros; order]
  expected = List.filled_by(lanes.count, _ => any_resonances(edit rng))
  for lane, factors in expected { set_lane(edit filters, lane, factors) }

  found = factorize(filters, 0xffff_ffff)
  for lane, factors in expected { expect found.has_all(lane, factors) }
}

// This is the filter of a muffled vowel, on which the first guess gets stuck.
test "two real roots are found with a complex pair between them" {
  complex = [(-0.67, 0.63), (-0.19, 0.09), (0.0, 0.97), (0.78, 0.47), (0.9, 0.4)]
  expected =
    complex.map(((re, im)) => (-2.0 * re, re * re + im * im)) + [(0.81 - 0.38, -0.81 * 0.38)]
  var filters = [lanes.zeros; order]
  set_lane(edit filters, 0, expected)
  expect factorize(filters, 1).has_all(0, expected)
}

test "a lane that isn't wanted or has no filter is unsolved, and changes no other lane" {
  var rng = random.new(1), filters = [lanes.zeros; order]
  for lane in 0..4 { set_lane(edit filters, lane, any_resonances(edit rng)) }
  for edit row in filters { row[1] = F32.nan() }

  together = factorize(filters, 0b1011)
  expect together.is_unsolved(1) and together.is_unsolved(2)
  for lane in [0, 3] {
    alone = factorize(filters, u32(1) << lane)
    for i in 0..factor_count {
      expect together.p[i][lane] == alone.p[i][lane] and together.q[i][lane] == alone.q[i][lane]
    }
  }
}

test "a lane that never settles is unsolved" {
  // Its roots are too far away to reach in corrections of the size that's allowed.
  var filters = [lanes.zeros; order]
  set_lane(edit filters, 0, List.filled_by(6, i => pair(9.0, (F64(i) + 0.5) / 6.0)))
  expect factorize(filters, 1).is_unsolved(0)
}
