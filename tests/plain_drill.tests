import random
import vowels { Barks, Drill, Settings }
import ./medleys

test "after every piece, a drill has reported just what the plain version has" (seed: u32) {
  var rng = random.new(seed)
  samples = medleys.any_drill(edit rng)
  settings = Settings {
    silence_level: rng.between(20, 200),
    stretch_frames: rng.between(2, 13),
    wobble_limit: Barks.units(rng.between(1, 30).pow(2)),
    pause_frames: rng.between(2, 8),
  }

  // At another rate, the same samples are just a higher or a lower voice.
  sample_rate = if rng.below(2) == 0 { 16_000 } else { rng.between(10_000, 22_050) }
  analyzer = Analyzer.new(sample_rate, :low, settings)
  target = Target.new(500, 1500, tolerance: 0.5 + 3.0 * rng.float())
  expected = reports(analyzer, target, samples)

  var drill = Drill.new(analyzer, target), tries = List<Try>(), at = 0
  largest_piece = 1 << rng.between(6, 16)
  while at < samples.size {
    end = min(at + max(rng.between(-4, largest_piece), 0), samples.size)
    tries += drill.add(samples[at..end])
    at = end
    expect tries == expected.filter(report => report.due <= end).map(report => report.spoken)
    expect drill.summary() == summary(tries, target)
  }

  if drill.end() is some(last) { tries.push(last) }
  expect tries == expected.map(report => report.spoken)
  expect drill.summary() == summary(tries, target)
  for i in 1..tries.size { expect tries[i - 1].end <= tries[i].start }
}
