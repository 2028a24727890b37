// What can spoil a vowel on its way to the microphone, at 16 kHz.
import math { pi, tau }
import ../demo/synth

pub fn mix(first: [i16], second: [i16]) -> List<i16> {
  require first.size == second.size

  List.filled_by(first.size, i => synth.record(F64(first[i]) + F64(second[i])))
}

// The standard deviation of a sound that has no offset.
pub fn loudness(samples: [i16]) -> F64 {
  (math.sum(samples.map(sample => F64(sample).powi(2))) / F64(samples.size)).sqrt()
}

// Adds a copy that's `delay` samples later, as a hard desk does.
pub fn reflect(samples: [i16], delay: Size, strength: F64) -> List<i16> {
  List.filled_by(samples.size, i => {
    synth.record(F64(samples[i]) + if i < delay { 0.0 } else { strength * F64(samples[i - delay]) })
  })
}

// Passes a vowel through a nose: a resonance at 270 Hz and an antiresonance at 550, each 100 Hz
// wide.
pub fn nasalize(samples: [i16]) -> List<i16> {
  radius = (-pi * 100.0 / 16_000.0).exp()
  pole = 2.0 * radius * (tau * 270.0 / 16_000.0).cos()
  zero = 2.0 * radius * (tau * 550.0 / 16_000.0).cos()
  input = [0.0, 0.0] + samples.map(sample => F64(sample))
  var output = List.filled(input.size, 0.0)
  for i in 2..input.size {
    output[i] = input[i]
      - zero * input[i - 1]
      + pole * output[i - 1]
      + radius * radius * (input[i - 2] - output[i - 2])
  }

  output[2..].map(value => synth.record(value))
}
