import ./demo/synth { Vowel }
import ./tests/speakers

expect Analyzer.new(10_000, :low) succeeds
expect Analyzer.new(9999, :low) fails UnsupportedSampleRate { lowest: 10_000 }
expect Analyzer.new(10_999, :high) fails UnsupportedSampleRate { lowest: 11_000 }
expect Analyzer.new(384_001, :high) fails UnsupportedSampleRate { .. }

expect "{UnsupportedSampleRate { lowest: 10_000 }}"
  == "the sample rate has to be from 10000 to 384000 Hz"

// A drill's claims share this limit with its code, so they wouldn't notice if it changed.
expect max_samples == 1 << 48

test "a frame depends on its own samples alone" {
  analyzer = Analyzer.new(22_050, :low)
  samples = synth.say(speakers.man(2), 22_050, 350)
    + synth.hiss(4000, 22_050, 50)
    + synth.say(speakers.man(7), 22_050, 300)
  for i, frame in analyzer.frames(samples) {
    expect analyzer.frames(samples[i * 220..i * 220 + 660]) == [frame]
  }
}

test "a microphone's constant offset changes no resonance" {
  analyzer = Analyzer.new(44_100, :low)
  samples = synth.say(Vowel { ..speakers.man(7), peak: 600, noise: 2 }, 44_100, 100)
  shifted = analyzer.frames(samples.map(sample => sample + 25_000))
  for i, frame in analyzer.frames(samples) {
    expect frame is :good(a)
      and shifted[i] is :good(b)
      and (a.f1 - b.f1).abs() <= 1
      and (a.f2 - b.f2).abs() <= 1
  }
}

test "the levels for silence and clipping are the app's to choose" {
  samples = synth.say(speakers.man(4), 16_000, 30)
  expect Analyzer.new(16_000, :low).frames(samples) is [:good(_)]
  expect Analyzer.new(16_000, :low, Settings { silence_level: 9000 }).frames(samples) == [:silent]
  expect Analyzer.new(16_000, :low, Settings { clipping_level: 9000 }).frames(samples) == [:clipped]
}

test "a recording shorter than a frame has none" {
  expect Analyzer.new(16_000, :low).frames(List.filled(each(0, 1, 479), i16(500))) == []
}
