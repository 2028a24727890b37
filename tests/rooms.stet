// What a room does to a vowel on its way to the microphone, at 16 kHz.
import math
import ../demo/synth

pub fn mix(first: [i16], second: [i16]) -> List<i16> {
  require first.size == second.size

  List.filled_by(first.size, i => synth.record(F64(first[i]) + F64(second[i])))
}

// The standard deviation of a sound that has no offset.
pub fn loudness(samples: [i16]) -> F64 {
  (math.sum(samples.map(sample => F64(sample).powi(2))) / F64(samples.size)).sqrt()
}

// Adds a copy that's `delay` samples later, as a hard desk does.
pub fn reflect(samples: [i16], delay: Size, strength: F64) -> List<i16> {
  List.filled_by(samples.size, i => {
    synth.record(F64(samples[i]) + if i < delay { 0.0 } else { strength * F64(samples[i - delay]) })
  })
}
