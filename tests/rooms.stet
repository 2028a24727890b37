// What a room does to a vowel on its way to the microphone, at 16 kHz.
import ../demo/synth

pub fn mix(first: [i16], second: [i16]) -> List<i16> {
  require first.size == second.size

  List.filled_by(first.size, i => synth.record(F64(first[i]) + F64(second[i])))
}
