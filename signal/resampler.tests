import math
import ../demo/synth
import ../tests/exact
import ../tests/plain

fn steps_of(resampler: Resampler, samples: [i16], first_hop: Size) -> List<Row> {
  var steps = List.filled(resampler.steps_per_hop, lanes.zeros)
  resampler.run(samples[first_hop * resampler.hop_size..], edit steps)
  steps
}

// These frames include the first and the last of the recording, and of a run.
test "each lane's steps are the plain version's" {
  hop_size = each(110, 160, 220, 441, 480)
  (first_hop, lane) = each((0, 0), (1, 14), (7, 29), (20, 17))
  samples = synth.hiss(8000, hop_size * 100, 400)
  steps = steps_of(Resampler.new(hop_size, 110), samples, first_hop)

  start = (first_hop + lane) * hop_size
  for i, expected in plain.resample(samples[start..start + 3 * hop_size], 110) {
    expect F64(steps[i % 110][lane + i / 110]).is_near(expected, 0.05)
  }
}

test "each lane's steps are exactly the model's" {
  (hop_size, count) = each((100, 100), (111, 110), (160, 110), (441, 100), (480, 110), (3840, 100))
  samples = synth.hiss(12_000, hop_size * 100, 320)
  steps = steps_of(Resampler.new(hop_size, count), samples, 0)
  model = exact.Model.new(hop_size * 100, count)
  for lane in [0, 15, 29] {
    expected = model.resample(samples[lane * hop_size..(lane + 3) * hop_size])
    expect List.filled_by(expected.size, i => steps[i % count][lane + i / count]) == expected
  }
}

test "a frame's precise steps are exactly the model's" {
  (hop_size, count) = each((100, 100), (111, 110), (441, 100), (3840, 110))
  frame = synth.hiss(12_000, hop_size * 100, 30)
  expect Resampler.new(hop_size, count).run_precisely(frame, 12.3)
    == exact.Model.new(hop_size * 100, count).precise_resample(frame, 12.3)
}

test "a constant offset leaves nothing behind" {
  steps = steps_of(Resampler.new(441, 100), List.filled(441 * 36, i16(30_000)), 1)
  expect steps.all(row => row.all(value => value.abs() < 0.01))
}

test "a tone that's too high for the new rate doesn't come back as a low one" {
  // At 10 kHz, 9 kHz would be taken for 1 kHz.
  tone = List.filled_by(480 * 36, i => {
    synth.record(30_000.0 * (math.tau * 9000.0 * F64(i) / 48_000.0).sin())
  })

  steps = steps_of(Resampler.new(480, 100), tone, 1)
  expect steps.all(row => row.all(value => value.abs() < 30.0))
}
