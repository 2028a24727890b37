// Fits a filter to one frame in 64-bit floats, for the few frames that the lanes could get wrong.
// It takes over ten times as long as a lane does.
import ./band
import ./complex_roots
import ./framing { Amplitude, Screening, hops_per_frame }
import ./predictor { noise_floor, order }
import ./resampler { Resampler }
import ./roots { Factorization }

// In trials, rounding moved a root by up to 1 Hz for every 300 of sensitivity. A clean vowel seldom
// reaches that, but a few pure tones can have ten times as much.
const max_sensitivity: F32 = 300.0

// Says whether a lane's filter may be too far from the exact one. It is if the lane has none.
pub inline fn is_needed(sensitivity: F32, energy: F32, doubtful_energy: F32) -> Bool {
  not ((sensitivity < max_sensitivity) & (energy > doubtful_energy))
}

// Returns the coefficients after the leading 1, or none if the frame has no sound in the voice's
// band or no stable filter.
pub fn fit(
  frame: [i16],
  screening: Screening,
  resampler: Resampler,
  window: [F32],
  silence: Amplitude,
) -> [F32; order]? {
  require frame.size == hops_per_frame * resampler.hop_size
  require window.size == resampler.steps_per_frame()
  claim never panics
  claim terminates

  filter = try precise_filter(frame, screening, resampler, window, silence)
  var rounded = [F32(0); order]
  for i in 0..order { rounded[i] = F32(filter[i]) }
  rounded
}

// Fits the filter and finds its roots too, for a frame whose roots the lanes can't find or place.
pub fn factorize(
  frame: [i16],
  screening: Screening,
  resampler: Resampler,
  window: [F32],
  silence: Amplitude,
) -> Factorization? {
  require frame.size == hops_per_frame * resampler.hop_size
  require window.size == resampler.steps_per_frame()
  claim never panics
  claim terminates

  complex_roots.factorize(try precise_filter(frame, screening, resampler, window, silence))
}

fn precise_filter(
  frame: [i16],
  screening: Screening,
  resampler: Resampler,
  window: [F32],
  silence: Amplitude,
) -> [F64; order]? {
  require frame.size == hops_per_frame * resampler.hop_size
  require window.size == resampler.steps_per_frame()

  mean = F64(screening.sum) / F64(frame.size)
  variance = F64(screening.squares) / F64(frame.size) - mean * mean
  steps = resampler.run_precisely(frame, mean)
  if band.is_nearly_silent(steps, window, silence) { return none }

  correlation = autocorrelate(steps, window)
  if band.is_drowned_out(correlation[0], variance, window.size) { return none }
  levinson(correlation)
}

// A few more lags than the filter needs make whole vectors.
const lag_count = 16

simd fn autocorrelate(steps: [F64], window: [F32]) -> [F64; lag_count] {
  require window.size == steps.size

  // They're stored newest first, so that each is followed by those that it's multiplied by.
  var windowed = List.filled(steps.size + lag_count, 0.0), sums = [0.0; lag_count]
  for i, step in steps { windowed[steps.size - 1 - i] = step * F64(window[i]) }
  for at in reverse 0..steps.size {
    recent = windowed[at..at + lag_count]
    for lag in 0..lag_count { sums[lag] = recent[0].mul_add(recent[lag], sums[lag]) }
  }

  sums
}

fn levinson(correlation: [F64; lag_count]) -> [F64; order]? {
  var filter = [0.0; order], error = correlation[0] * noise_floor
  for m in 0..order {
    var sum = correlation[m + 1]
    for i in 0..m { sum += filter[i] * correlation[m - i] }
    reflection = -sum / error
    if not (reflection.abs() < 1.0) { return none }

    error *= 1.0 - reflection * reflection
    before = filter
    for i in 0..m { filter[i] += reflection * before[m - 1 - i] }
    filter[m] = reflection
  }

  filter
}
