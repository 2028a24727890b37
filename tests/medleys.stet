// Draws recordings of several sounds in a row, at 16 kHz.
import random
import ../demo/synth
import ./pulses
import ./speakers
import ./waves

type Source = silence | hiss | buzz | square(Int) | glide | rough

// A source that's listed twice is drawn twice as often.
const attempt_sources: List<Source> = [
  :silence,
  :buzz,
  :square(20),
  :square(20),
  :glide,
  :glide,
  :rough,
  :rough,
]

const drill_sources: List<Source> = [
  :hiss,
  :glide,
  :rough,
  :rough,
  :square(16),
  :square(16),
  :square(20),
  :square(20),
]

// A few sounds in a row, which may glide, swell, fade, be clipped or have an offset. Some are
// exactly four times as loud as others.
pub fn any_attempt(edit rng: random.Rng) -> List<i16> {
  var samples = List<i16>()
  for _ in 0..rng.between(1, 6) {
    (level, ms) = (125 * (1 << rng.below(8)) + rng.below(2), rng.between(10, 400))
    sound = any_sound(attempt_sources, level, ms, edit rng)
    doublings = if rng.below(3) == 0 { 4.0 * rng.normal() } else { 0.0 }
    offset = if rng.below(4) == 0 { 5000.0 * rng.normal() } else { 0.0 }
    samples += swell(sound, doublings, offset)
  }

  samples
}

// Sounds and gaps of any length, which may glide, swell, fade or be clipped. Some are exactly eight
// times as loud as others, and the square waves often tie for distance. A gap may have clicks.
pub fn any_drill(edit rng: random.Rng) -> List<i16> {
  var samples = List<i16>()
  for _ in 0..rng.between(1, 24) {
    (level, ms) = (63 * (1 << rng.below(10)) + rng.below(2), rng.between(5, 160))
    sound = any_sound(drill_sources, level, ms, edit rng)
    samples += swell(sound, if rng.below(4) == 0 { 4.0 * rng.normal() } else { 0.0 })
    if rng.below(4) > 0 { samples += waves.gap(rng.below(2000)) }
    while rng.below(3) == 0 {
      samples += synth.hiss(8000, 16_000, rng.between(1, 30), rng.below(1000))
      samples += waves.gap(rng.below(1500))
    }
  }

  samples
}

// `level` is its standard deviation.
fn any_sound(sources: [Source], level: Int, ms: Size, edit rng: random.Rng) -> List<i16> {
  formants = any_formants(edit rng)
  match sources[rng.below(sources.size)] {
    :silence => waves.gap(16 * ms)
    :hiss => synth.hiss(level, 16_000, ms, rng.below(1000))
    :buzz => pulses.buzz(formants[..2], F64(level), ms)
    :square(half_period) => waves.square(half_period, level, 16 * ms)
    :glide => pulses.glide(formants, any_formants(edit rng), F64(level), ms)
    :rough => pulses.rough(formants, F64(level), ms, rng.below(1000))
  }
}

fn any_formants(edit rng: random.Rng) -> List<Int> {
  vowel = speakers.man(rng.below(speakers.vowel_count))
  [vowel.f1, vowel.f2, vowel.f3]
}

// Doubles the sound's loudness this many times from its start to its end, and then adds the offset.
fn swell(sound: [i16], doublings: F64, offset: F64 = 0.0) -> List<i16> {
  List.filled_by(sound.size, i => {
    synth.record(offset + F64(sound[i]) * 2.0.pow(doublings * F64(i) / F64(sound.size)))
  })
}
