// The fit of one frame, without lanes, and the lemmas that tie the code to that.
part of predictor

pub spec data FrameFit { filter: [F32], energy: F32, sensitivity: F32 }

pub spec fn Fit.in_lane(self, k: Lane) -> FrameFit {
  FrameFit { filter: column(@filters, k), energy: @energy[k], sensitivity: @sensitivity[k] }
}

pub spec fn fit_of(steps: [F32], window: [F32]) -> FrameFit {
  levinson_of(correlation_of(steps, window))
}

spec fn correlation_of(steps: [F32], window: [F32]) -> [F32] {
  claim result.size == order + 1

  range_list(0, order + 1).map(lag => lagged_sum(steps, window, lag, window.size))
}

// The first `count` terms of the autocorrelation at this lag.
spec fn lagged_sum(steps: [F32], window: [F32], lag: Int, count: Int) -> F32 {
  decreases count

  if count <= 0 { return 0.0 }
  windowed(steps, window, count - 1)
    .mul_add(windowed(steps, window, count - 1 - lag), lagged_sum(steps, window, lag, count - 1))
}

spec fn windowed(steps: [F32], window: [F32], i: Int) -> F32 {
  if 0 <= i < min(steps.size, window.size) { steps[i] * window[i] } else { 0.0 }
}

// Says whether lane k has had the first `count` of these steps added to it.
spec fn Correlator.has_added(self, k: HalfLane, steps: [F32], window: [F32], count: Int) -> Bool {
  (every lag in 0..order + 1 {
    identical(@sums[lag][k], lagged_sum(steps, window, lag, count))
  })
    and (every back in 0..order {
      identical(@recent[back][k], windowed(steps, window, count - 1 - back))
    })
}

// Says so of every frame from `first` on.
spec fn Correlator.is_at(self, steps: [Row], window: [F32], first: Size, count: Int) -> Bool {
  steps.size >= 2 * reach and every k in 0..half_count {
    if first + k < frames_per_batch { @has_added(k, steps_from(steps, first + k), window, count) }
  }
}

// Says whether `after` is this correlator, once it has had the newest steps added to it.
spec fn Correlator.leads_to(self, after: Correlator, newest: [HalfRow]) -> Bool {
  every k in 0..half_count {
    (every lag in 0..order + 1 {
      identical(after.sums[lag][k], @sum_with(newest, k, lag, newest.size))
    })
      and (every back in 0..order {
        identical(after.recent[back][k], @step_at(newest, k, newest.size - 1 - back))
      })
  }
}

spec fn Correlator.sum_with(self, newest: [HalfRow], k: HalfLane, lag: Int, count: Int) -> F32 {
  require 0 <= lag <= order
  decreases count

  if count <= 0 { return @sums[lag][k] }
  @step_at(newest, k, count - 1)
    .mul_add(@step_at(newest, k, count - 1 - lag), @sum_with(newest, k, lag, count - 1))
}

// A negative index reaches back into the recent steps.
spec fn Correlator.step_at(self, newest: [HalfRow], k: HalfLane, i: Int) -> F32 {
  if 0 <= i < newest.size {
    newest[i][k]
  } else if -order <= i < 0 {
    @recent[-1 - i][k]
  } else {
    0.0
  }
}

proof fn pass_is_added(
  before: Correlator,
  after: Correlator,
  newest: [HalfRow],
  steps: [Row],
  window: [F32],
  first: Size,
  count: Size,
) {
  require before.is_at(steps, window, first, count), before.leads_to(after, newest)
  require every k in 0..half_count {
    if first + k < frames_per_batch {
      are_next(newest, k, steps_from(steps, first + k), window, count)
    }
  }

  claim after.is_at(steps, window, first, count + newest.size)

  prove every k in 0..min(half_count, frames_per_batch - first) {
    after.has_added(k, steps_from(steps, first + k), window, count + newest.size)
  } by {
    sums_go_on(before, newest, k, steps_from(steps, first + k), window, count, newest.size)
  }
}

spec fn are_next(newest: [HalfRow], k: HalfLane, steps: [F32], window: [F32], count: Int) -> Bool {
  every i, row in newest { identical(row[k], windowed(steps, window, count + i)) }
}

proof fn sums_go_on(
  before: Correlator,
  newest: [HalfRow],
  k: HalfLane,
  steps: [F32],
  window: [F32],
  count: Size,
  more: Size,
) {
  require before.has_added(k, steps, window, count),
    are_next(newest, k, steps, window, count),
    more <= newest.size
  claim every lag in 0..order + 1 {
    identical(before.sum_with(newest, k, lag, more), lagged_sum(steps, window, lag, count + more))
  }

  if more > 0 {
    sums_go_on(before, newest, k, steps, window, count, more - 1)
  }
}

spec fn levinson_of(correlation: [F32]) -> FrameFit {
  require correlation.size == order + 1

  best = best_filter(correlation, order)
  FrameFit {
    filter: best.filter,
    energy: correlation[0],
    sensitivity: squares(best.filter, order) * (correlation[0] / best.error),
  }
}

// The coefficients past a filter's order are 0.
spec data Stage { filter: [F32], error: F32 }

// The best filter of order m.
spec fn best_filter(correlation: [F32], m: Int) -> Stage {
  require correlation.size == order + 1, 0 <= m <= order
  claim result.filter.size == order

  if m == 0 {
    return Stage {
      filter: range_list(0, order).map(_ => F32(0)),
      error: correlation[0] * F32(noise_floor),
    }
  }

  last = best_filter(correlation, m - 1)
  reflection = if_stable(-unexplained(last.filter, correlation, m - 1, m - 1) / last.error)
  Stage {
    filter: range_list(0, order).map(i => reflected(last.filter, reflection, m - 1, i)),
    error: last.error * (1.0 - reflection * reflection),
  }
}

spec fn if_stable(reflection: F32) -> F32 {
  if reflection.abs() < 1.0 { reflection } else { F32.nan() }
}

// What the first `count` coefficients leave of the correlation at lag m + 1.
spec fn unexplained(filter: [F32], correlation: [F32], m: Int, count: Int) -> F32 {
  require filter.size == order, correlation.size == order + 1, 0 <= count <= m < order

  if count == 0 { return correlation[m + 1] }
  filter[count - 1].mul_add(
    correlation[m + 1 - count],
    unexplained(filter, correlation, m, count - 1),
  )
}

spec fn reflected(filter: [F32], reflection: F32, m: Int, i: Int) -> F32 {
  if not (0 <= i < filter.size and m < filter.size) { return 0.0 }
  if i < m {
    reflection.mul_add(filter[m - 1 - i], filter[i])
  } else if i == m {
    reflection
  } else {
    filter[i]
  }
}

spec fn squares(filter: [F32], count: Int) -> F32 {
  require 0 <= count <= filter.size

  if count == 0 {
    1.0
  } else {
    filter[count - 1].mul_add(filter[count - 1], squares(filter, count - 1))
  }
}
