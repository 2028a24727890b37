// Fits a filter to one frame in 64-bit floats, for the few frames that 32 bits could get wrong. It
// takes over ten times as long as a lane does.
import arrays
import ./predictor { noise_floor, order }
import ./resampler { Resampler }

// In trials, rounding moved a root by up to 1 Hz for every 300 of sensitivity. A clean vowel seldom
// reaches that, but a few pure tones can have ten times as much.
const max_sensitivity: F32 = 300.0

// Says whether a lane's filter may be too far from the exact one. It is if the lane has none.
pub inline fn is_needed(sensitivity: F32) -> Bool { not (sensitivity < max_sensitivity) }

// Returns the coefficients after the leading 1, or none if the frame has no stable filter.
pub fn fit(frame: [i16], resampler: Resampler, window: [F32]) -> [F32; order]? {
  levinson(autocorrelate(resampler.run_precisely(frame), window))
}

// A few more lags than the filter needs make whole vectors.
const lag_count = 16

simd fn autocorrelate(steps: [F64], window: [F32]) -> [F64; lag_count] {
  require window.size == steps.size

  // They're stored newest first, so that each is followed by those that it's multiplied by.
  var windowed = List.filled(steps.size + lag_count, 0.0), sums = [0.0; lag_count]
  for i, step in steps { windowed[steps.size - 1 - i] = step * F64(window[i]) }
  for at in reverse 0..steps.size {
    recent = windowed[at..at + lag_count]
    for lag in 0..lag_count { sums[lag] = recent[0].mul_add(recent[lag], sums[lag]) }
  }

  sums
}

fn levinson(correlation: [F64; lag_count]) -> [F32; order]? {
  var filter = [0.0; order], error = correlation[0] * noise_floor
  for m in 0..order {
    var sum = correlation[m + 1]
    for i in 0..m { sum += filter[i] * correlation[m - i] }
    reflection = -sum / error
    if not (reflection.abs() < 1.0) { return none }

    error *= 1.0 - reflection * reflection
    before = filter
    for i in 0..m { filter[i] += reflection * before[m - 1 - i] }
    filter[m] = reflection
  }

  arrays.map(filter, coefficient => F32(coefficient))
}
