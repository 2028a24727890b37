import ../tests/aimed { real_roots, resonance }
import ../tests/plain

fn has_factor(factors: Factorization, p: F64, q: F64) -> Bool {
  factors.any(factor => F64(factor.0).is_near(p, 1e-6) and F64(factor.1).is_near(q, 1e-6))
}

fn expect_product(factors: Factorization, filter: [F64]) {
  product = aimed.product(factors.map(factor => (F64(factor.0), F64(factor.1))))
  for i, coefficient in filter { expect product[i + 1].is_near(coefficient, 1e-5) }
}

// The lanes' search gets stuck on each of these, from all of its guesses.
test "the resonances of a stubborn filter are the plain version's" {
  filter: [F64; order] = each(
    [
      -0.6702684, -0.11283732, -0.702193, -0.17208833, 0.217143, 0.28305784, 0.07981302,
      0.013909303, 0.25622267, 0.100980766, -0.25804266, -0.034128554,
    ],
    [
      -0.1670823, 0.71087384, 0.5839521, -0.47716242, 1.5064385, -0.21522011, -0.098056346,
      0.37606117, -0.51223475, 0.2301727, 0.094082326, -0.18326595,
    ],
    [
      -1.7807529, 0.38578734, 1.6545595, -1.7601115, 0.16527638, 0.16355304, 0.647309, -0.26743525,
      -0.82329863, 0.8940867, 0.1421847, -0.40449387,
    ],
  )
  found = factorize(filter) else panic("its roots are found")
  all = plain.roots([1.0] + copy filter[..]) else panic("its roots are found")
  pairs = all.filter(root => root.im > 1e-6)
  expect_product(found, filter)
  for root in pairs {
    expect has_factor(found, -2.0 * root.re, root.size().powi(2))
  }
}

test "real roots are paired, even if two are the same" {
  (first, second) = (resonance(500.0, 100.0), resonance(1500.0, 200.0))
  reals = [
    real_roots(-0.9, 0.9),
    real_roots(0.1, each(0.1, 0.2)),
    real_roots(-0.5, 0.5),
    real_roots(0.0, 0.7),
  ]
  var filter = [0.0; order]
  filter.copy_from(aimed.product([first, second] + reals)[1..])
  found = factorize(filter) else panic("its roots are found")
  expect has_factor(found, first.0, first.1) and has_factor(found, second.0, second.1)
  expect_product(found, filter)
}

expect factorize([F64.nan(); order]) is none
