// Fits a filter to one frame in 64-bit floats, for the few frames that the lanes could get wrong.
// It takes over ten times as long as a lane does.
import ./complex_roots
import ./framing { Amplitude, Screening, hops_per_frame }
import ./predictor { noise_floor, order }
import ./resampler { Resampler }
import ./roots { Factorization }

// In trials, rounding moved a root by up to 1 Hz for every 300 of sensitivity. A clean vowel seldom
// reaches that, but a few pure tones can have ten times as much.
const max_sensitivity: F32 = 300.0

// A frame has no sound in the voice's band unless the mean square of its windowed steps is this
// much of its samples' variance. That's 40 dB down, as the window takes 4 dB. It's more than the
// resampler lets through of a sound that's well above the band.
const faintest = 4e-5

// Nor has it unless its sound within the band is at least half the silence level, since a rumble or
// a whine may be all that made it audible. This is that mean square under the window, as a share of
// the level's square.
const quietest = 0.1

// Returns the energy below which a frame might be too faint. It counts a constant offset as sound,
// since in a lane the rounding of that can drown the steps too.
pub inline fn doubtful_energy(
  squares: Int,
  sample_count: Size,
  step_count: Size,
  silence: Amplitude,
) -> F32 {
  beside_the_rest = F32(squares) * F32(faintest * F64(step_count) / F64(sample_count))

  // A sound's slope is at most twice its size.
  beside_silence = F32(4.0 * quietest * F64(silence * silence) * F64(step_count))
  if beside_the_rest > beside_silence { beside_the_rest } else { beside_silence }
}

// Says whether a lane's filter may be too far from the exact one. It is if the lane has none.
pub inline fn is_needed(sensitivity: F32, energy: F32, doubtful_energy: F32) -> Bool {
  not ((sensitivity < max_sensitivity) & (energy > doubtful_energy))
}

// Returns the coefficients after the leading 1, or none if the frame has no sound in the voice's
// band or no stable filter.
pub fn fit(
  frame: [i16],
  screening: Screening,
  resampler: Resampler,
  window: [F32],
  silence: Amplitude,
) -> [F32; order]? {
  require frame.size == hops_per_frame * resampler.hop_size
  require window.size == resampler.steps_per_frame()
  claim never panics
  claim terminates

  filter = try precise_filter(frame, screening, resampler, window, silence)
  var rounded = [F32(0); order]
  for i in 0..order { rounded[i] = F32(filter[i]) }
  rounded
}

// Fits the filter and finds its roots too, for a frame whose roots the lanes can't find or place.
pub fn factorize(
  frame: [i16],
  screening: Screening,
  resampler: Resampler,
  window: [F32],
  silence: Amplitude,
) -> Factorization? {
  require frame.size == hops_per_frame * resampler.hop_size
  require window.size == resampler.steps_per_frame()
  claim never panics
  claim terminates

  complex_roots.factorize(try precise_filter(frame, screening, resampler, window, silence))
}

fn precise_filter(
  frame: [i16],
  screening: Screening,
  resampler: Resampler,
  window: [F32],
  silence: Amplitude,
) -> [F64; order]? {
  require frame.size == hops_per_frame * resampler.hop_size
  require window.size == resampler.steps_per_frame()

  mean = F64(screening.sum) / F64(frame.size)
  variance = F64(screening.squares) / F64(frame.size) - mean * mean
  steps = resampler.run_precisely(frame, mean)
  if band_energy(steps, window) < quietest * F64(silence * silence) * F64(window.size) {
    return none
  }

  correlation = autocorrelate(steps, window)
  if correlation[0] < faintest * variance * F64(window.size) { return none }
  levinson(correlation)
}

// Turns the slope back into sound, without what's below about 100 Hz, and returns the sum of its
// squares under the window. That sound is what a second-order Butterworth high-pass filter gives.
fn band_energy(steps: [F64], window: [F32]) -> F64 {
  require window.size == steps.size

  var energy = 0.0, last_step = 0.0, last = 0.0, earlier = 0.0
  for i, step in steps {
    sound = step - last_step - 0.915 * earlier + 1.911 * last
    (last_step, last, earlier) = (step, sound, last)
    energy += (sound * F64(window[i])).powi(2)
  }

  energy
}

// A few more lags than the filter needs make whole vectors.
const lag_count = 16

simd fn autocorrelate(steps: [F64], window: [F32]) -> [F64; lag_count] {
  require window.size == steps.size

  // They're stored newest first, so that each is followed by those that it's multiplied by.
  var windowed = List.filled(steps.size + lag_count, 0.0), sums = [0.0; lag_count]
  for i, step in steps { windowed[steps.size - 1 - i] = step * F64(window[i]) }
  for at in reverse 0..steps.size {
    recent = windowed[at..at + lag_count]
    for lag in 0..lag_count { sums[lag] = recent[0].mul_add(recent[lag], sums[lag]) }
  }

  sums
}

fn levinson(correlation: [F64; lag_count]) -> [F64; order]? {
  var filter = [0.0; order], error = correlation[0] * noise_floor
  for m in 0..order {
    var sum = correlation[m + 1]
    for i in 0..m { sum += filter[i] * correlation[m - i] }
    reflection = -sum / error
    if not (reflection.abs() < 1.0) { return none }

    error *= 1.0 - reflection * reflection
    before = filter
    for i in 0..m { filter[i] += reflection * before[m - 1 - i] }
    filter[m] = reflection
  }

  filter
}
