import ../demo/synth
import ../tests/plain

test "the filter of two pure tones is the plain version's" {
  (rate, count) = each((10_000, 100), (16_000, 110), (44_100, 100))
  frame = synth.tones([(2580.0, 5000.0), (3800.0, 6000.0)], rate, 30)
  [screening] = framing.screen(frame, rate / 100, framing.Limits { silence: 1, clipping: 32_767 })
    else panic("it's one frame")
  filter = fit(frame, screening, Resampler.new(rate / 100, count), predictor.new_window(count), 1)
    else panic("it's stable")
  expected =
    plain.levinson(plain.autocorrelation(plain.resample(frame, count))) else panic("it's stable")
  for i in 0..order { expect F64(filter[i]).is_near(expected[i + 1], 1e-5) }
}

expect levinson([0.0; lag_count]) is none
expect is_needed(F32.nan(), 1.0, 0.0)
