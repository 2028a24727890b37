// Fits a linear predictive filter to the frame in each lane.

part predictor_model

import math { tau }
import ./framing { hops_per_frame }
import ./lanes { Lane, Row, column }
import ./resampler { StepCount, step_from, steps_from }
import ./weights { reach }

// That's two poles for each of the five resonances in the band, and two for the voice itself.
pub const order = 12

// A frame takes its hops from its own lane and the next two, so the last two lanes hold no frame.
pub const frames_per_batch = lanes.count - (hops_per_frame - 1)

// This has the effect of white noise 40 dB below the frame. It keeps the equations solvable, even
// if the frame is a pure tone.
pub const noise_floor = 1.0001

// In each lane, the polynomial z^12 + a[0] z^11 + … + a[11], whose roots are the filter's poles.
// The lane of a frame that has no stable filter holds NaNs.
pub type Filters = [Row; order]

pub data Fit {
  filters: Filters,
  // The sum of the squares of the frame's steps, under the window.
  energy: Row,
  // How much a filter magnifies the rounding of its frame's sums. That's its prediction gain, times
  // the sum of the squares of its coefficients.
  sensitivity: Row,
}

pub inline fn Fit.set_filter(edit self, lane: Lane, filter: [F32; order]) {
  claim identical(column(@filters, lane), filter[..])
  claim every k in 0..lanes.count { k == lane or identical(@in_lane(k), (old self).in_lane(k)) }

  for i, coefficient in filter { @filters[i][lane] = coefficient }
}

// Returns a Hamming window. It leaves out the steps that depend on samples outside the frame.
pub fn new_window(steps_per_hop: StepCount) -> List<F32> {
  claim result.size == hops_per_frame * steps_per_hop - 2 * reach

  size = hops_per_frame * steps_per_hop - 2 * reach
  List.filled_by(size, i => F32(0.54 - 0.46 * (tau * F64(i) / F64(size - 1)).cos()))
}

// Takes the resampler's steps for each lane, and fits a filter to the frame that starts there.
pub fn fit(steps: [Row], window: [F32]) -> Fit {
  require steps.size >= 2 * reach, window.size == hops_per_frame * steps.size - 2 * reach
  claim every k in 0..frames_per_batch {
    identical(result.in_lane(k), fit_of(steps_from(steps, k), window))
  }

  levinson(autocorrelate(steps, window))
}

// The sums and the recent steps of this many lanes just fit in AVX-512's registers.
const half_count = lanes.count / 2

type HalfLane = Int where 0 <= it < half_count
type HalfRow = [F32; half_count]

// With several steps in a pass, the recent ones are moved along less often.
const pass_size = 6

// `recent` has the last steps under the window, newest first.
type Correlator { sums: [HalfRow; order + 1], recent: [HalfRow; order] }

simd fn autocorrelate(steps: [Row], window: [F32]) -> [Row; order + 1] {
  require steps.size >= 2 * reach, window.size == hops_per_frame * steps.size - 2 * reach
  claim every k in 0..frames_per_batch {
    identical(column(result, k), correlation_of(steps_from(steps, k), window))
  }

  var correlation = [lanes.zeros; order + 1]
  for half in 0..2 {
    invariant every k in 0..min(half * half_count, frames_per_batch) {
      every lag in 0..order + 1 {
        identical(correlation[lag][k], lagged_sum(steps_from(steps, k), window, lag, window.size))
      }
    }

    var correlator = Correlator {
      sums: [[0.0; half_count]; order + 1],
      recent: [[0.0; half_count]; order],
    }

    correlator.add<0>(steps, window, half * half_count)
    correlator.add<1>(steps, window, half * half_count)
    correlator.add<2>(steps, window, half * half_count)
    correlator.store(half * half_count, edit correlation)
  }

  correlation
}

inline fn Correlator.store(self, first: Size, edit correlation: [Row; order + 1]) {
  require first + half_count <= lanes.count
  claim every lag in 0..order + 1 {
    every k in 0..first + half_count {
      identical(
        correlation[lag][k],
        if k < first { (old correlation)[lag][k] } else { @sums[lag][k - first] },
      )
    }
  }

  for lag in 0..order + 1 {
    for k in 0..half_count { correlation[lag][first + k] = @sums[lag][k] }
  }
}

// Adds the steps of one of their hops to the frames from `first` on.
inline fn Correlator.add<hop>(edit self, steps: [Row], window: [F32], first: Size) {
  require steps.size >= 2 * reach,
    window.size == hops_per_frame * steps.size - 2 * reach,
    first <= half_count
  proved require @is_at(steps, window, first, hop * steps.size)
  claim @is_at(steps, window, first, min((hop + 1) * steps.size, window.size))

  start = hop * steps.size
  rows = if hop < 2 { steps } else { steps[..steps.size - 2 * reach] }
  weights = window[start..start + rows.size]
  whole = rows.size - rows.size % pass_size
  for pass in 0..rows.size / pass_size {
    // Each frame has had its steps so far, in order.
    invariant @is_at(steps, window, first, start + pass * pass_size)

    spec before = self
    newest = apply_window<pass_size>(rows, first + hop, weights, pass * pass_size)
    @add_pass(newest)
    proof pass_is_added(before, self, newest, steps, window, first, start + pass * pass_size)
  }

  for at in whole..rows.size {
    spec before = self
    newest = apply_window<1>(rows, first + hop, weights, at)
    @add_pass(newest)
    proof pass_is_added(before, self, newest, steps, window, first, start + at)
  }
}

// Returns n steps from `at` on, of the lanes that start at `first_lane`.
inline fn apply_window<n>(steps: [Row], first_lane: Size, window: [F32], at: Size) -> [HalfRow; n] {
  require window.size == steps.size, at + n <= steps.size
  claim every i in 0..n {
    every k in 0..min(half_count, lanes.count - first_lane) {
      identical(result[i][k], steps[at + i][first_lane + k] * window[at + i])
    }
  }

  var newest = [[F32(0); half_count]; n]
  for i in 0..n {
    for k in 0..half_count {
      newest[i][k] = steps[at + i][(first_lane + k) % lanes.count] * window[at + i]
    }
  }

  newest
}

inline fn Correlator.add_pass<n>(edit self, newest: [HalfRow; n]) {
  claim (old self).leads_to(self, newest)

  for lag in 0..order + 1 {
    for i in 0..n {
      invariant every other in 0..order + 1 {
        every k in 0..half_count {
          identical(
            @sums[other][k],
            (old self).sum_with(
              newest,
              k,
              other,
              if other < lag { n } else if other == lag { i } else { 0 },
            ),
          )
        }
      }

      earlier = if lag <= i { newest[i - lag] } else { @recent[lag - i - 1] }
      for k in 0..half_count {
        @sums[lag][k] = newest[i][k].mul_add(earlier[k], @sums[lag][k])
      }
    }
  }

  for back in 0..order {
    i = order - 1 - back
    @recent[i] = if i < n { newest[n - 1 - i] } else { @recent[i - n] }
  }
}

// The Levinson-Durbin recursion. Each pass turns the best filter of one order into that of the
// next.
simd fn levinson(correlation: [Row; order + 1]) -> Fit {
  claim every k in 0..lanes.count {
    identical(result.in_lane(k), levinson_of(column(correlation, k)))
  }

  var filter = [lanes.zeros; order], error = lanes.zeros
  for k in 0..lanes.count { error[k] = correlation[0][k] * F32(noise_floor) }

  for m in 0..order {
    invariant every k in 0..lanes.count {
      identical(column(filter, k), best_filter(column(correlation, k), m).filter)
        and identical(error[k], best_filter(column(correlation, k), m).error)
    }

    reflection = next_reflection(filter, correlation, m, edit error)
    reflect(reflection, m, edit filter)
  }

  var sensitivity = sum_squares(filter)
  for k in 0..lanes.count { sensitivity[k] *= correlation[0][k] / error[k] }
  Fit { filters: filter, energy: correlation[0], sensitivity }
}

inline fn next_reflection(
  filter: Filters,
  correlation: [Row; order + 1],
  m: Size,
  edit error: Row,
) -> Row {
  require m < order
  claim every k in 0..lanes.count {
    identical(
      result[k],
      if_stable(-unexplained(column(filter, k), column(correlation, k), m, m) / (old error)[k]),
    ) and identical(error[k], (old error)[k] * (1.0 - result[k] * result[k]))
  }

  var sum = correlation[m + 1], reflection = lanes.zeros
  for i in 0..m {
    invariant every k in 0..lanes.count {
      identical(sum[k], unexplained(column(filter, k), column(correlation, k), m, i))
    }

    for k in 0..lanes.count { sum[k] = filter[i][k].mul_add(correlation[m - i][k], sum[k]) }
  }

  for k in 0..lanes.count {
    ratio = -sum[k] / error[k]
    reflection[k] = if ratio.abs() < 1.0 { ratio } else { F32.nan() }
    error[k] *= 1.0 - reflection[k] * reflection[k]
  }

  reflection
}

inline fn reflect(reflection: Row, m: Size, edit filter: Filters) {
  require m < order
  claim every k in 0..lanes.count {
    identical(
      column(filter, k),
      range_list(0, order).map(i => reflected(column(old filter, k), reflection[k], m, i)),
    )
  }

  for i in 0..(m + 1) / 2 {
    invariant every row in 0..order {
      every k in 0..lanes.count {
        identical(
          filter[row][k],
          if row < i or m - i <= row < m {
            reflected(column(old filter, k), reflection[k], m, row)
          } else {
            (old filter)[row][k]
          },
        )
      }
    }

    front = filter[i]
    back = filter[m - 1 - i]
    for k in 0..lanes.count { filter[i][k] = reflection[k].mul_add(back[k], front[k]) }
    for k in 0..lanes.count {
      filter[m - 1 - i][k] = reflection[k].mul_add(front[k], back[k])
    }
  }

  filter[m] = reflection
}

// Counts the leading 1 too.
inline fn sum_squares(filter: Filters) -> Row {
  claim every k in 0..lanes.count { identical(result[k], squares(column(filter, k), order)) }

  var sum = lanes.ones
  for i in 0..order {
    for k in 0..lanes.count { sum[k] = filter[i][k].mul_add(filter[i][k], sum[k]) }
  }

  sum
}
