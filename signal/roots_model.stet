// The search for the roots of one filter, without lanes.
part of roots

pub spec data Quadratics { p: [F32], q: [F32] }

pub spec fn Quadratics.is_complete(self) -> Bool {
  @p.size == factor_count and @q.size == factor_count
}

pub spec fn Factors.in_lane(self, k: Lane) -> Quadratics {
  Quadratics { p: column(@p, k), q: column(@q, k) }
}

pub spec fn factors_of(filter: [F32]) -> Quadratics { search(filter, 0, 0, guess_at(0)) }

// After the last guess, this is what an unsolved lane holds.
pub spec fn no_factors() -> Quadratics {
  nans = range_list(0, factor_count).map(_ => F32.nan())
  Quadratics { p: nans, q: nans }
}

pub spec fn is_doubtful(factors: Quadratics) -> Bool { has_crowded(factors, factor_count) }

// Says whether any of the first `count` factors has too little room.
spec fn has_crowded(factors: Quadratics, count: Int) -> Bool {
  decreases count

  if not (0 < count <= factor_count and factors.is_complete()) { return false }

  (c, d) = others(factors, count - 1, factor_count - 1)
  has_crowded(factors, count - 1) or not has_room(factors.p[count - 1], factors.q[count - 1], c, d)
}

spec fn guess_at(n: Int) -> Quadratics {
  if not (0 <= n < guess_count) { return no_factors() }
  quadratics_of(guesses[n])
}

pub spec fn quadratics_of(guess: Factorization) -> Quadratics {
  Quadratics { p: guess.map(factor => factor.0), q: guess.map(factor => factor.1) }
}

// Where the search ends, if guess n has led to these factors after this many sweeps.
spec fn search(filter: [F32], n: Int, sweeps: Int, factors: Quadratics) -> Quadratics {
  decreases (guess_count - n, sweeps_per_guess - sweeps)

  if not (0 <= n < guess_count) { return no_factors() }
  if sweeps >= sweeps_per_guess { return search(filter, n + 1, 0, guess_at(n + 1)) }

  next = swept(filter, factors, factor_count)
  if next.moved < tolerance { next.factors } else { search(filter, n, sweeps + 1, next.factors) }
}

// Says whether each lane either has its answer, or is on the way to it.
spec fn is_searching(
  filters: Filters,
  wanted: u32,
  factors: Factors,
  is_moving: Flags,
  n: Int,
  sweeps: Int,
) -> Bool {
  every k in 0..lanes.count {
    identical(
      answer(filters, wanted, k),
      if is_moving[k] == 0 {
        factors.in_lane(k)
      } else {
        search(column(filters, k), n, sweeps, factors.in_lane(k))
      },
    )
  }
}

pub spec fn answer(filters: Filters, wanted: u32, k: Lane) -> Quadratics {
  if lanes.has_lane(wanted, k) { factors_of(column(filters, k)) } else { no_factors() }
}

spec data Sweep { factors: Quadratics, moved: F32 }

// The factors once the first `count` of them have been corrected.
spec fn swept(filter: [F32], start: Quadratics, count: Int) -> Sweep {
  decreases count

  if not (0 < count <= factor_count and start.is_complete()) {
    return Sweep { factors: start, moved: 0.0 }
  }

  i = count - 1
  corrected(swept(filter, start, i), horner(filter, start.p[i], start.q[i], order), i)
}

// The remainder of the polynomial's first `count` terms after its leading one.
spec fn horner(filter: [F32], p: F32, q: F32, count: Int) -> (F32, F32) {
  decreases count

  if not (2 <= count <= filter.size) { return (0.0, 0.0) }
  if count == 2 { return (filter[0] - p, filter[1] - q) }

  (a, b) = horner(filter, p, q, count - 1)
  ((-a).mul_add(p, b), (-a).mul_add(q, filter[count - 1]))
}

spec fn is_remainder(remainder: (Row, Row), filters: Filters, p: Row, q: Row, count: Int) -> Bool {
  every k in 0..lanes.count {
    identical((remainder.0[k], remainder.1[k]), horner(column(filters, k), p[k], q[k], count))
  }
}

spec fn corrected(before: Sweep, remainder: (F32, F32), i: Int) -> Sweep {
  if not (0 <= i < factor_count and before.factors.is_complete()) { return before }

  (p, q) = (before.factors.p[i], before.factors.q[i])
  step = correction(p, q, remainder, others(before.factors, i, factor_count - 1))
  Sweep {
    factors: Quadratics {
      p: before.factors.p.with_item_at(i, step.x.mul_add(step.scale, p)),
      q: before.factors.q.with_item_at(i, step.y.mul_add(step.scale, q)),
    },
    moved: step.size.mul_add(step.scale, before.moved),
  }
}

// The product of the `count` factors after factor i, modulo that one.
spec fn others(factors: Quadratics, i: Int, count: Int) -> (F32, F32) {
  require factors.is_complete(), 0 <= i < factor_count, count >= 1

  (p, q) = (factors.p[i], factors.q[i])
  (e, f) = (factors.p[(i + count) % factor_count] - p, factors.q[(i + count) % factor_count] - q)
  if count == 1 { return (e, f) }

  (c, d) = others(factors, i, count - 1)
  (c.mul_add((-e).mul_add(p, f), d * e), (-c).mul_add(e * q, d * f))
}

spec data Correction { x: F32, y: F32, size: F32, scale: F32 }

spec fn correction(p: F32, q: F32, remainder: (F32, F32), product: (F32, F32)) -> Correction {
  (a, b) = remainder
  (c, d) = product
  (g, h) = ((-c).mul_add(p, d), c * q)
  determinant = d.mul_add(g, c * h)
  (x, y) = (a.mul_add(d, -(b * c)), b.mul_add(g, a * h))
  size = x.abs() + y.abs()
  Correction {
    x: if determinant < 0.0 { -x } else { x },
    y: if determinant < 0.0 { -y } else { y },
    size,
    scale: 1.0 / if determinant.abs() > size + size { determinant.abs() } else { size + size },
  }
}
