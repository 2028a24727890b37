// Fits a linear predictive filter to one frame, as predictor.stet does, but in 64-bit floats.
import ./predictor { noise_floor, order }

// A few more lags than the filter needs make whole vectors.
const lag_count = 16

pub simd fn autocorrelate(steps: [F64], window: [F32]) -> [F64; lag_count] {
  require window.size == steps.size

  // They're stored newest first, so that each is followed by those that it's multiplied by.
  var windowed = List.filled(steps.size + lag_count, 0.0), sums = [0.0; lag_count]
  for i, step in steps { windowed[steps.size - 1 - i] = step * F64(window[i]) }
  for at in reverse 0..steps.size {
    recent = windowed[at..at + lag_count]
    for lag in 0..lag_count { sums[lag] = recent[0].mul_add(recent[lag], sums[lag]) }
  }

  sums
}

// Returns the coefficients after the leading 1, or none if the filter isn't stable.
pub fn levinson(correlation: [F64; lag_count]) -> [F64; order]? {
  var filter = [0.0; order], error = correlation[0] * noise_floor
  for m in 0..order {
    var sum = correlation[m + 1]
    for i in 0..m { sum += filter[i] * correlation[m - i] }
    reflection = -sum / error
    if not (reflection.abs() < 1.0) { return none }

    error *= 1.0 - reflection * reflection
    before = filter
    for i in 0..m { filter[i] += reflection * before[m - 1 - i] }
    filter[m] = reflection
  }

  filter
}
