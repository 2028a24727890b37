// What can spoil a vowel on its way to the microphone.
import math { pi, tau }
import ../demo/synth

// Adds the second sound to the first, from sample `at` on.
pub fn mix(take first: List<i16>, second: [i16], at: Size = 0) -> List<i16> {
  require at + second.size <= first.size

  for i, sample in second {
    first[at + i] = synth.record(F64(first[at + i]) + F64(sample))
  }

  first
}

// Weakens the high frequencies, by counting the last sample `drag` times in each new one.
pub fn muffle(take samples: List<i16>, drag: Int) -> List<i16> {
  for i in 1..samples.size {
    samples[i] = i16((samples[i] + drag * samples[i - 1]) / (drag + 1))
  }

  samples
}

// The standard deviation of a sound that has no offset.
pub fn loudness(samples: [i16]) -> F64 {
  (math.sum(samples.map(sample => F64(sample).powi(2))) / F64(samples.size)).sqrt()
}

// Adds a copy that's `delay` samples later, as a hard desk does.
pub fn reflect(samples: [i16], delay: Size, strength: F64) -> List<i16> {
  List.filled_by(samples.size, i => {
    synth.record(F64(samples[i]) + if i < delay { 0.0 } else { strength * F64(samples[i - delay]) })
  })
}

// Passes a vowel at 16 kHz through a nose: a resonance at 270 Hz and an antiresonance at 550, each
// 100 Hz wide.
pub fn nasalize(samples: [i16]) -> List<i16> {
  radius = (-pi * 100.0 / 16_000.0).exp()
  pole = 2.0 * radius * (tau * 270.0 / 16_000.0).cos()
  zero = 2.0 * radius * (tau * 550.0 / 16_000.0).cos()
  input = [0.0, 0.0] + samples.map(sample => F64(sample))
  var output = List.filled(input.size, 0.0)
  for i in 2..input.size {
    output[i] = input[i]
      - zero * input[i - 1]
      + pole * output[i - 1]
      + radius * radius * (input[i - 2] - output[i - 2])
  }

  output[2..].map(value => synth.record(value))
}
