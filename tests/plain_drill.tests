import random
import vowels { Barks, Drill, Settings }
import ../demo/synth
import ./pulses
import ./speakers
import ./waves

// Sounds and gaps of any length, which may glide, swell, fade or be clipped. Some are exactly eight
// times as loud as others, and the square waves often tie for distance. A gap may have clicks.
fn session(edit rng: random.Rng) -> List<i16> {
  var samples = List<i16>()
  for _ in 0..rng.between(1, 24) {
    level = 63 * (1 << rng.below(10)) + rng.below(2)
    ms = rng.between(5, 160)
    vowel = speakers.man(rng.below(speakers.vowel_count))
    other = speakers.man(rng.below(speakers.vowel_count))
    formants = [vowel.f1, vowel.f2, vowel.f3]
    half_period = if rng.below(2) == 0 { 16 } else { 20 }
    sound = match rng.below(8) {
      0 => synth.hiss(level, 16_000, ms, rng.below(1000))
      1 => pulses.glide(formants, [other.f1, other.f2, other.f3], F64(level), ms)
      2..=3 => pulses.rough(formants, F64(level), ms, rng.below(1000))
      else => waves.square(half_period, level, 16 * ms)
    }

    swell = if rng.below(4) == 0 { 4.0 * rng.normal() } else { 0.0 }
    for i, sample in sound {
      samples.push(synth.record(F64(sample) * 2.0.pow(swell * F64(i) / F64(sound.size))))
    }

    if rng.below(4) > 0 { samples.grow_by(rng.below(2000), 0) }
    while rng.below(3) == 0 {
      samples += synth.hiss(8000, 16_000, rng.between(1, 30), rng.below(1000))
      samples.grow_by(rng.below(1500), 0)
    }
  }

  samples
}

test "after every piece, a drill has reported just what the plain version has" (seed: u32) {
  var rng = random.new(seed)
  samples = session(edit rng)
  settings = Settings {
    silence_level: rng.between(20, 200),
    stretch_frames: rng.between(2, 13),
    wobble_limit: Barks.units(rng.between(1, 30).pow(2)),
    pause_frames: rng.between(2, 8),
  }

  // At another rate, the same samples are just a higher or a lower voice.
  sample_rate = if rng.below(2) == 0 { 16_000 } else { rng.between(10_000, 22_050) }
  analyzer = Analyzer.new(sample_rate, :low, settings)
  target = Target.new(500, 1500, tolerance: 0.5 + 3.0 * rng.float())
  expected = reports(analyzer, target, samples)

  var drill = Drill.new(analyzer, target), tries = List<Try>(), at = 0
  largest_piece = 1 << rng.between(6, 16)
  while at < samples.size {
    end = min(at + max(rng.between(-4, largest_piece), 0), samples.size)
    tries += drill.add(samples[at..end])
    at = end
    expect tries == expected.filter(report => report.due <= end).map(report => report.spoken)
    expect drill.summary() == summary(tries, target)
  }

  if drill.end() is some(last) { tries.push(last) }
  expect tries == expected.map(report => report.spoken)
  expect drill.summary() == summary(tries, target)
  for i in 1..tries.size { expect tries[i - 1].end <= tries[i].start }
}
