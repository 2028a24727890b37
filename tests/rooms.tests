// Vowels that a room has spoiled, which should be found as they'd be alone, or else be unclear.
import vowels { Analyzer, Formants, Target }
import ../demo/synth { Vowel }
import ./pulses

fn formants_in(samples: [i16]) -> Formants? {
  verdict = Analyzer.new(16_000, :low).assess(samples, Target.new(500, 1500)).verdict
  :scored(stretch, _) = verdict else return none
  stretch.formants
}

fn expect_unclear_or_like(spoiled: [i16], alone: [i16]) {
  wanted = formants_in(alone) else panic("the vowel alone is unclear")
  found = formants_in(spoiled) else return
  expect Target.new(wanted.f1, wanted.f2).compare(found).distance <= 0.5
}

test "a faint tone isn't taken for F2" {
  heed = synth.say(Vowel { f1: 270, f2: 2290, f3: 3010, peak: 2000, noise: 5 }, 16_000, 1000)
  expect formants_in(heed) == Formants { f1: 276, f2: 2288 }
  expect_unclear_or_like(mix(heed, synth.tones([(1400.0, 80.0)], 16_000, 1000)), heed)
}

test "a faint buzz isn't taken for F2" {
  heed = pulses.rough([270, 2290, 3010], 3000.0, 1000, each(0..10))
  expect_unclear_or_like(mix(heed, pulses.buzz([1300], 300.0, 1000)), heed)
}

test "over a hard desk, F3 isn't taken for F2" {
  hood = synth.say(Vowel { f1: 440, f2: 1020, f3: 2240 }, 16_000, 1000)
  expect formants_in(hood) == Formants { f1: 462, f2: 1017 }
  expect_unclear_or_like(reflect(hood, 8, 0.7), hood)
}

// Their harmonics crowd together as a tone and a vowel do, but none of them is faint.
test "a square wave keeps its formants, wherever it starts" {
  (half_period, f1, f2) = each(
    (13, 615, 1846),
    (14, 571, 1715),
    (15, 533, 1600),
    (16, 500, 1500),
    (17, 470, 1411),
    (18, 444, 1333),
    (19, 421, 1263),
    (20, 403, 1210),
  )
  wave = List.filled_by(8000, i => i16(if i / half_period % 2 == 0 { -4000 } else { 4000 }))
  expect formants_in(wave) == Formants { f1, f2 }

  analyzer = Analyzer.new(16_000, :low)
  for start in 0..2 * half_period {
    expect analyzer.frames(wave[start..start + 480]) is [:good(_)]
  }
}
