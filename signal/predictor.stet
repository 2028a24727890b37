// Fits a linear predictive filter to the frame in each lane.
import math { tau }
import ./framing { hops_per_frame }
import ./lanes { Row }
import ./resampler { StepCount }
import ./weights { reach }

// That's two poles for each of the five resonances in the band, and two for the voice itself.
pub const order = 12

// A frame takes its hops from its own lane and the next two, so the last two lanes hold no frame.
pub const frames_per_batch = lanes.count - (hops_per_frame - 1)

// This has the effect of white noise 40 dB below the frame. It keeps the equations solvable, even
// if the frame is a pure tone.
pub const noise_floor = 1.0001

// In each lane, the polynomial z^12 + a[0] z^11 + … + a[11], whose roots are the filter's poles.
// The lane of a frame that has no stable filter holds NaNs.
pub type Filters = [Row; order]

pub data Fit {
  filters: Filters,
  // The sum of the squares of the frame's steps, under the window.
  energy: Row,
  // How much a filter magnifies the rounding of its frame's sums. That's its prediction gain, times
  // the sum of the squares of its coefficients.
  sensitivity: Row,
}

// Returns a Hamming window. It leaves out the steps that depend on samples outside the frame.
pub fn new_window(steps_per_hop: StepCount) -> List<F32> {
  claim result.size == hops_per_frame * steps_per_hop - 2 * reach

  size = hops_per_frame * steps_per_hop - 2 * reach
  List.filled_by(size, i => F32(0.54 - 0.46 * (tau * F64(i) / F64(size - 1)).cos()))
}

// Takes the resampler's steps for each lane, and fits a filter to the frame that starts there.
pub fn fit(steps: [Row], window: [F32]) -> Fit {
  require steps.size >= 2 * reach, window.size == hops_per_frame * steps.size - 2 * reach

  levinson(autocorrelate(steps, window))
}

// The sums and the recent steps of this many lanes just fit in AVX-512's registers.
const half_count = lanes.count / 2

type HalfRow = [F32; half_count]

// With several steps in a pass, the recent ones are moved along less often.
const pass_size = 6

// `recent` has the last steps under the window, newest first.
type Correlator { sums: [HalfRow; order + 1], recent: [HalfRow; order] }

simd fn autocorrelate(steps: [Row], window: [F32]) -> [Row; order + 1] {
  require steps.size >= 2 * reach, window.size == hops_per_frame * steps.size - 2 * reach

  size = steps.size
  var correlation = [lanes.zeros; order + 1]
  for half in 0..2 {
    var correlator = Correlator {
      sums: [[0.0; half_count]; order + 1],
      recent: [[0.0; half_count]; order],
    }

    correlator.add(steps, half * half_count, window[..size])
    correlator.add(steps, half * half_count + 1, window[size..2 * size])
    correlator.add(steps[..size - 2 * reach], half * half_count + 2, window[2 * size..])
    for lag in 0..order + 1 {
      for k in 0..half_count {
        correlation[lag][half * half_count + k] = correlator.sums[lag][k]
      }
    }
  }

  correlation
}

// Adds the steps of one hop to each frame, from the lanes that start at `first_lane`.
inline fn Correlator.add(edit self, steps: [Row], first_lane: Size, window: [F32]) {
  require window.size == steps.size

  whole = window.size - window.size % pass_size
  for at in 0..whole by pass_size { @add_pass<pass_size>(steps, first_lane, window, at) }
  for at in whole..window.size { @add_pass<1>(steps, first_lane, window, at) }
}

inline fn Correlator.add_pass<n>(
  edit self,
  steps: [Row],
  first_lane: Size,
  window: [F32],
  at: Size,
) {
  require window.size == steps.size, at + n <= steps.size

  var newest = [[F32(0); half_count]; n]
  for i in 0..n {
    for k in 0..half_count {
      newest[i][k] = steps[at + i][(first_lane + k) % lanes.count] * window[at + i]
    }
  }

  for lag in 0..order + 1 {
    for i in 0..n {
      earlier = if lag <= i { newest[i - lag] } else { @recent[lag - i - 1] }
      for k in 0..half_count {
        @sums[lag][k] = newest[i][k].mul_add(earlier[k], @sums[lag][k])
      }
    }
  }

  for back in 0..order {
    i = order - 1 - back
    @recent[i] = if i < n { newest[n - 1 - i] } else { @recent[i - n] }
  }
}

// The Levinson-Durbin recursion. Each pass turns the best filter of one order into that of the
// next.
simd fn levinson(correlation: [Row; order + 1]) -> Fit {
  var filter = [lanes.zeros; order], error = lanes.zeros
  for k in 0..lanes.count { error[k] = correlation[0][k] * F32(noise_floor) }

  for m in 0..order {
    var sum = correlation[m + 1], reflection = lanes.zeros
    for i in 0..m {
      for k in 0..lanes.count { sum[k] = filter[i][k].mul_add(correlation[m - i][k], sum[k]) }
    }

    for k in 0..lanes.count {
      ratio = -sum[k] / error[k]
      reflection[k] = if ratio.abs() < 1.0 { ratio } else { F32.nan() }
      error[k] *= 1.0 - reflection[k] * reflection[k]
    }

    for i in 0..(m + 1) / 2 {
      front = filter[i]
      back = filter[m - 1 - i]
      for k in 0..lanes.count { filter[i][k] = reflection[k].mul_add(back[k], front[k]) }
      for k in 0..lanes.count {
        filter[m - 1 - i][k] = reflection[k].mul_add(front[k], back[k])
      }
    }

    filter[m] = reflection
  }

  var sensitivity = lanes.ones
  for i in 0..order {
    for k in 0..lanes.count {
      sensitivity[k] = filter[i][k].mul_add(filter[i][k], sensitivity[k])
    }
  }

  for k in 0..lanes.count { sensitivity[k] *= correlation[0][k] / error[k] }
  Fit { filters: filter, energy: correlation[0], sensitivity }
}
