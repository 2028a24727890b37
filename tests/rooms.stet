// What a room does to a vowel on its way to the microphone, at 16 kHz.
import math
import ../demo/synth

pub fn mix(first: [i16], second: [i16]) -> List<i16> {
  require first.size == second.size

  List.filled_by(first.size, i => synth.record(F64(first[i]) + F64(second[i])))
}

// The standard deviation of a sound that has no offset.
pub fn loudness(samples: [i16]) -> F64 {
  (math.sum(samples.map(sample => F64(sample).powi(2))) / F64(samples.size)).sqrt()
}
