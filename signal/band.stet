// The two rules that leave a frame unsolved for having too little sound in the voice's band.
//
// Only the 64-bit fit is exact enough to apply them. So the lanes pass on to it every frame that
// might break one, by `doubtful_energy`.
import ./framing { Amplitude }

// The least mean square of a frame's windowed steps, as a share of its samples' variance. That's
// 40 dB down, as the window takes 4 dB. It's more than the resampler lets through of a sound that's
// well above the band.
const min_share_of_frame = 4e-5

// The least mean square of the band's sound under the window, as a share of the silence level's
// square. That's half the silence level.
const min_share_of_silence = 0.1

// Says whether the frame's sound is nearly all outside the band. `energy` is the sum of the squares
// of its windowed steps, and `variance` is that of its samples.
pub fn is_drowned_out(energy: F64, variance: F64, step_count: Size) -> Bool {
  energy < min_share_of_frame * variance * F64(step_count)
}

// Says whether the sound within the band is under half the silence level. A rumble or a whine may
// be all that made the frame audible.
pub fn is_nearly_silent(steps: [F64], window: [F32], silence: Amplitude) -> Bool {
  require window.size == steps.size

  sound_energy(steps, window) < min_share_of_silence * F64(silence * silence) * F64(window.size)
}

// Turns the slope back into sound, without what's below about 100 Hz, and returns the sum of its
// squares under the window. That sound is what a second-order Butterworth high-pass filter gives.
fn sound_energy(steps: [F64], window: [F32]) -> F64 {
  require window.size == steps.size

  var energy = 0.0, last_step = 0.0, last = 0.0, earlier = 0.0
  for i, step in steps {
    sound = step - last_step - 0.915 * earlier + 1.911 * last
    (last_step, last, earlier) = (step, sound, last)
    energy += (sound * F64(window[i])).powi(2)
  }

  energy
}

// Returns the energy below which a frame might break either rule. It counts a constant offset as
// sound, since in a lane the rounding of that can drown the steps too.
pub inline fn doubtful_energy(
  squares: Int,
  sample_count: Size,
  step_count: Size,
  silence: Amplitude,
) -> F32 {
  beside_the_rest = F32(squares) * F32(min_share_of_frame * F64(step_count) / F64(sample_count))

  // A sound's slope is at most twice its size.
  beside_silence = F32(4.0 * min_share_of_silence * F64(silence * silence) * F64(step_count))
  if beside_the_rest > beside_silence { beside_the_rest } else { beside_silence }
}
