import ../demo/synth
import ../tests/plain

test "the 64-bit filter of two pure tones is the plain version's" {
  (rate, count) = each((10_000, 100), (16_000, 110), (44_100, 100))
  frame = synth.tones([(2580.0, 5000.0), (3800.0, 6000.0)], rate, 30)
  solver = Solver.new(rate, rate / 100, count, Limits { silence: 1, clipping: 32_767 })
  [screening] = framing.screen(frame, rate / 100, solver.limits) else panic("it's one frame")
  filter = solver.rounded_filter(frame, screening) else panic("it's stable")
  expected =
    plain.levinson(plain.autocorrelation(plain.resample(frame, count))) else panic("it's stable")
  for i in 0..order { expect F64(filter[i]).is_near(expected[i + 1], 1e-5) }
}

test "a lane that has no filter is doubtful, whatever its energy" {
  solver = Solver.new(16_000, 160, 100, Limits { silence: 1, clipping: 32_767 })
  screening = Screening { quality: :audible, sum: 0, squares: 480 }
  expect solver.is_doubtful(screening, F32.nan(), 1e9)
  expect not solver.is_doubtful(screening, 1.0, 1e9)
}
