test "a frame has the resonances that it was aimed at" {
  wanted = [430.0, 1200.0, 2100.0, 3050.0, 4400.0]
  factors = wanted.map(frequency => resonance(frequency, 150.0)) + [real_roots(-0.5, 0.3)]
  samples = frame(factors, each(0.0, -20_000.0)) else panic("its spectrum is even enough")
  found = plain.analyze(samples, sample_rate, 100).resonances
  for frequency in wanted {
    expect found.any(
      root => root.frequency.is_near(frequency, 0.5) and root.bandwidth.is_near(150.0, 1.0)
    )
  }
}
