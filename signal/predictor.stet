// Fits a linear predictive filter to the frame in each lane.
import math { tau }
import ./framing { hops_per_frame }
import ./lanes { Row }
import ./resampler { StepCount, reach }

// That's two poles for each of the five resonances in the band, and two for the voice itself.
pub const order = 12

// A frame takes its hops from its own lane and the next two, so the last two lanes hold no frame.
pub const frames_per_batch = lanes.count - (hops_per_frame - 1)

// This has the effect of white noise 40 dB below the frame. It keeps the equations well enough
// conditioned for 32-bit floats, even if the frame is a pure tone.
const noise_floor: F32 = 1.0001

// In each lane, the polynomial z^12 + a[0] z^11 + … + a[11], whose roots are the filter's poles.
// The lane of a frame that has no stable filter holds NaNs.
pub type Filters = [Row; order]

// Returns a Hamming window. It leaves out the steps that depend on samples outside the frame.
pub fn new_window(steps_per_hop: StepCount) -> List<F32> {
  size = hops_per_frame * steps_per_hop - 2 * reach
  List.filled_by(size, i => F32(0.54 - 0.46 * (tau * F64(i) / F64(size - 1)).cos()))
}

// Returns the scratch space that `fit` needs. Its first `order` rows stay zero.
pub fn new_scratch(window: [F32]) -> List<Row> { List.filled(order + window.size, lanes.zeros) }

// Takes the steps of one hop in each lane, and fits a filter to the frame that starts there.
pub fn fit(steps: [Row], window: [F32], edit scratch: [Row]) -> Filters {
  require window.size == hops_per_frame * steps.size - 2 * reach
  require scratch.size == order + window.size

  join_hops(steps, window, edit scratch[order..])
  levinson(autocorrelate(scratch))
}

simd fn join_hops(steps: [Row], window: [F32], edit frames: [Row]) {
  second = steps.size - reach
  third = second + steps.size
  apply_window(steps[reach..], 0, window[..second], edit frames[..second])
  apply_window(steps, 1, window[second..third], edit frames[second..third])
  apply_window(steps[..second], 2, window[third..], edit frames[third..])
}

inline fn apply_window(steps: [Row], shift: Size, window: [F32], edit out: [Row]) {
  require window.size == steps.size, out.size == steps.size

  for i, weight in window {
    var row = [F32(0); lanes.count]
    for k in 0..lanes.count { row[k] = steps[i][k] * weight }
    for k in 0..lanes.count { out[i][k] = row[(k + shift) % lanes.count] }
  }
}

// The frames have to start with `order` rows of zeros, so that every lag can take the same steps.
simd fn autocorrelate(frames: [Row]) -> [Row; order + 1] {
  var correlation = [lanes.zeros; order + 1]
  for half in 0..2 {
    var sums = [[F32(0); 16]; order + 1]
    for i in order..frames.size {
      for lag in 0..order + 1 {
        for k in 0..16 {
          lane = half * 16 + k
          sums[lag][k] = frames[i][lane].mul_add(frames[i - lag][lane], sums[lag][k])
        }
      }
    }

    for lag in 0..order + 1 {
      for k in 0..16 { correlation[lag][half * 16 + k] = sums[lag][k] }
    }
  }

  correlation
}

// The Levinson-Durbin recursion. Each pass turns the best filter of one order into that of the
// next.
simd fn levinson(correlation: [Row; order + 1]) -> Filters {
  var filter = [lanes.zeros; order], error = lanes.zeros
  for k in 0..lanes.count { error[k] = correlation[0][k] * noise_floor }

  for m in 0..order {
    var sum = correlation[m + 1], reflection = lanes.zeros
    for i in 0..m {
      for k in 0..lanes.count { sum[k] = filter[i][k].mul_add(correlation[m - i][k], sum[k]) }
    }

    for k in 0..lanes.count {
      ratio = -sum[k] / error[k]
      reflection[k] = if ratio.abs() < 1.0 { ratio } else { F32.nan() }
      error[k] *= 1.0 - reflection[k] * reflection[k]
    }

    for i in 0..(m + 1) / 2 {
      front = filter[i]
      back = filter[m - 1 - i]
      for k in 0..lanes.count { filter[i][k] = reflection[k].mul_add(back[k], front[k]) }
      for k in 0..lanes.count {
        filter[m - 1 - i][k] = reflection[k].mul_add(front[k], back[k])
      }
    }

    filter[m] = reflection
  }

  filter
}
