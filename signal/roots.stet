// Finds the roots of the filter in each lane, as six quadratic factors.
//
// This is the Durand-Kerner method, applied to factors in place of roots. A factor holds a pair of
// complex roots or of real ones, so it takes only real arithmetic, and half as many corrections.

part roots_model

import masks
import math { pi }
import ./lanes { Lane, Row, column }
import ./predictor { Filters, order }

pub const factor_count = order / 2

const sweeps_per_guess = 14

// A lane has settled when one sweep's corrections add up to less than this.
const tolerance: F32 = 0.001

// Rounding moves a root by more the nearer the others are. A factor's room is the product of the
// other factors at its two roots. In trials, a root moved by up to 13 Hz with no room, and by under
// 1 Hz with this much. About one frame of a vowel in 1,000 has less.
const least_room: F32 = 0.01

// Factor i is z^2 + p[i] z + q[i]. An unsolved lane holds NaNs.
pub data Factors { p: [Row; factor_count], q: [Row; factor_count] }

// One lane's p and q for each factor.
pub type Factorization = [(F32, F32); factor_count]

pub const no_factorization: Factorization = [(F32.nan(), F32.nan()); factor_count]

// A lane gets stuck if two real roots that belong together are in different factors. So one that
// hasn't settled starts again from the next of these guesses. About one odd sound's frame in 7,000
// gets stuck on them all.
const guess_count = 5

const guesses: [Factorization; guess_count] = [
  tube(0.5),
  tube_with_real_roots(-0.8, 0.6),
  tube_with_real_roots(0.2, 0.8),
  tube_with_real_roots(-0.8, -0.2),
  tube(0.15),
]

// Returns evenly spaced resonances, which is what a plain tube has.
fn tube(offset: F64) -> Factorization {
  var guess = [(F32(0), F32(0)); factor_count]
  for i, edit factor in guess { factor = resonance((F64(i) + offset) / F64(factor_count)) }
  guess
}

// Returns one resonance fewer, and a pair of real roots.
fn tube_with_real_roots(low: F32, high: F32) -> Factorization {
  var guess = [(-(low + high), low * high); factor_count]
  for i in 0..factor_count - 1 { guess[i] = resonance((F64(i) + 0.5) / F64(factor_count - 1)) }
  guess
}

// Returns the factor with roots of size 0.9 at this fraction of the band.
fn resonance(place: F64) -> (F32, F32) { (F32(-1.8 * (place * pi).cos()), 0.81) }

// For each lane, 1 if it has yet to settle, or else 0.
type Flags = [u32; lanes.count]

// Solves the lanes whose bit is set in `wanted`, and leaves the others unsolved. A lane stops
// changing once it has settled, so its answer doesn't depend on the other lanes.
pub simd fn factorize(filters: Filters, wanted: u32) -> Factors {
  claim every k in 0..lanes.count { identical(result.in_lane(k), answer(filters, wanted, k)) }

  var is_moving: Flags = [0; lanes.count]
  for k in 0..lanes.count { is_moving[k] = (wanted >> k) & 1 }

  unsolved = [[F32.nan(); lanes.count]; factor_count]
  var factors = Factors { p: unsolved, q: unsolved }
  for n, guess in guesses {
    invariant every k in 0..lanes.count {
      identical(
        answer(filters, wanted, k),
        if is_moving[k] == 0 {
          factors.in_lane(k)
        } else {
          search(column(filters, k), n, 0, guess_at(n))
        },
      )
    }

    factors.reset(is_moving, guess)
    for sweeps in 0..sweeps_per_guess {
      invariant is_searching(filters, wanted, factors, is_moving, n, sweeps)

      if not sweep(filters, edit factors, edit is_moving) { return factors }
    }
  }

  factors.reset(is_moving, no_factorization)
  factors
}

// Returns a bit for each lane that's unsolved, or whose roots are too crowded to be relied on.
pub simd fn Factors.doubtful_lanes(self) -> u32 {
  claim every k in 0..lanes.count { lanes.has_lane(result, k) == is_doubtful(@in_lane(k)) }

  var is_crowded: Flags = [0; lanes.count]
  for i in 0..factor_count {
    invariant every k in 0..lanes.count { (is_crowded[k] != 0) == has_crowded(@in_lane(k), i) }

    (c, d) = product_of_others(self, i)
    for k in 0..lanes.count {
      is_crowded[k] = if has_room(@p[i][k], @q[i][k], c[k], d[k]) { is_crowded[k] } else { 1 }
    }
  }

  masks.bitmask_x32(k => is_crowded[k] != 0)
}

// Says whether the other factors, which are c z + d modulo this one, are far enough from zero at
// its roots. A NaN has no room.
inline fn has_room(p: F32, q: F32, c: F32, d: F32) -> Bool {
  d.mul_add((-c).mul_add(p, d), c * (c * q)).abs() > least_room
}

pub fn Factors.set_lane(edit self, lane: Lane, found: Factorization) {
  claim identical(@in_lane(lane), quadratics_of(found))
  claim every k in 0..lanes.count { k == lane or identical(@in_lane(k), (old self).in_lane(k)) }

  for i, (p, q) in found { (@p[i][lane], @q[i][lane]) = (p, q) }
}

inline fn Factors.reset(edit self, chosen: Flags, guess: Factorization) {
  claim every k in 0..lanes.count {
    identical(
      @in_lane(k),
      if chosen[k] != 0 { quadratics_of(guess) } else { (old self).in_lane(k) },
    )
  }

  for i, (p, q) in guess {
    for k in 0..lanes.count {
      @p[i][k] = if chosen[k] != 0 { p } else { @p[i][k] }
      @q[i][k] = if chosen[k] != 0 { q } else { @q[i][k] }
    }
  }
}

// Corrects every factor once, and returns whether any lane is still moving.
inline fn sweep(filters: Filters, edit factors: Factors, edit is_moving: Flags) -> Bool {
  claim result or every k in 0..lanes.count { is_moving[k] == 0 }
  claim every k in 0..lanes.count {
    if (old is_moving)[k] == 0 {
      is_moving[k] == 0 and identical(factors.in_lane(k), (old factors).in_lane(k))
    } else {
      next = swept(column(filters, k), (old factors).in_lane(k), factor_count)
      identical(factors.in_lane(k), next.factors)
        and (is_moving[k] == 0) == (next.moved < tolerance)
    }
  }

  // Each correction has to wait for the last, but the remainders don't, so they're found first.
  var remainders = [([F32(0); lanes.count], [F32(0); lanes.count]); factor_count]
  for i in 0..factor_count {
    invariant every j in 0..i {
      is_remainder(remainders[j], filters, factors.p[j], factors.q[j], order)
    }

    remainders[i] = remainder_of(filters, factors.p[i], factors.q[i])
  }

  var moved = lanes.zeros
  for i in 0..factor_count {
    invariant every k in 0..lanes.count {
      if is_moving[k] == 0 {
        identical(factors.in_lane(k), (old factors).in_lane(k))
      } else {
        identical(
          Sweep { factors: factors.in_lane(k), moved: moved[k] },
          swept(column(filters, k), (old factors).in_lane(k), i),
        )
      }
    }

    correct(remainders[i], i, is_moving, edit factors, edit moved)
  }

  stop_settled(moved, edit is_moving)
}

// Returns whether any lane is still moving.
inline fn stop_settled(moved: Row, edit is_moving: Flags) -> Bool {
  claim result or every k in 0..lanes.count { is_moving[k] == 0 }
  claim every k in 0..lanes.count {
    (is_moving[k] == 0) == ((old is_moving)[k] == 0 or moved[k] < tolerance)
  }

  var any_moving: u32 = 0
  for k in 0..lanes.count {
    is_moving[k] = if moved[k] < tolerance { 0 } else { is_moving[k] }
    any_moving |= is_moving[k]
  }

  any_moving != 0
}

// Returns a and b, where the polynomial is a z + b modulo z^2 + p z + q, by Horner's rule.
inline fn remainder_of(filters: Filters, p: Row, q: Row) -> (Row, Row) {
  claim is_remainder(result, filters, p, q, order)

  var a = lanes.zeros, b = lanes.zeros
  for k in 0..lanes.count { (a[k], b[k]) = (filters[0][k] - p[k], filters[1][k] - q[k]) }
  for n in 2..order {
    for k in 0..lanes.count {
      (a[k], b[k]) = ((-a[k]).mul_add(p[k], b[k]), (-a[k]).mul_add(q[k], filters[n][k]))
    }
  }

  (a, b)
}

// Corrects factor i by the polynomial divided by the other factors, all modulo factor i.
inline fn correct(
  remainder: (Row, Row),
  i: Size,
  is_moving: [u32; lanes.count],
  edit factors: Factors,
  edit moved: Row,
) {
  require i < factor_count
  claim every k in 0..lanes.count {
    if is_moving[k] == 0 {
      identical(factors.in_lane(k), (old factors).in_lane(k))
    } else {
      identical(
        Sweep { factors: factors.in_lane(k), moved: moved[k] },
        corrected(
          Sweep { factors: (old factors).in_lane(k), moved: (old moved)[k] },
          (remainder.0[k], remainder.1[k]),
          i,
        ),
      )
    }
  }

  p = factors.p[i]
  q = factors.q[i]
  (a, b) = remainder
  (c, d) = product_of_others(factors, i)

  // Solve (x z + y)(c z + d) = a z + b. The correction is x and y, once they've been scaled.
  for k in 0..lanes.count {
    (g, h) = ((-c[k]).mul_add(p[k], d[k]), c[k] * q[k])
    determinant = d[k].mul_add(g, c[k] * h)
    x = a[k].mul_add(d[k], -(b[k] * c[k]))
    y = b[k].mul_add(g, a[k] * h)
    size = x.abs() + y.abs()

    // A correction is shortened to 1/2, since one that's far from the answer tends to overshoot.
    scale = 1.0 / if determinant.abs() > size + size { determinant.abs() } else { size + size }
    (signed_x, signed_y) = if determinant < 0.0 { (-x, -y) } else { (x, y) }
    factors.p[i][k] = if is_moving[k] != 0 { signed_x.mul_add(scale, p[k]) } else { p[k] }
    factors.q[i][k] = if is_moving[k] != 0 { signed_y.mul_add(scale, q[k]) } else { q[k] }
    moved[k] = size.mul_add(scale, moved[k])
  }
}

// Returns c and d, where the product of the other factors is c z + d modulo factor i.
inline fn product_of_others(factors: Factors, i: Size) -> (Row, Row) {
  require i < factor_count
  claim every k in 0..lanes.count {
    identical((result.0[k], result.1[k]), others(factors.in_lane(k), i, factor_count - 1))
  }

  p = factors.p[i]
  q = factors.q[i]
  var c = lanes.zeros, d = lanes.zeros
  next = (i + 1) % factor_count
  for k in 0..lanes.count {
    (c[k], d[k]) = (factors.p[next][k] - p[k], factors.q[next][k] - q[k])
  }

  for offset in 2..factor_count {
    invariant every k in 0..lanes.count {
      identical((c[k], d[k]), others(factors.in_lane(k), i, offset - 1))
    }

    j = (i + offset) % factor_count
    for k in 0..lanes.count {
      (e, f) = (factors.p[j][k] - p[k], factors.q[j][k] - q[k])
      (c[k], d[k]) =
        (c[k].mul_add((-e).mul_add(p[k], f), d[k] * e), (-c[k]).mul_add(e * q[k], d[k] * f))
    }
  }

  (c, d)
}
