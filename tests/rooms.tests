// Vowels that were spoiled on their way to the package.
import random
import vowels { Analyzer, Formants, Settings, Target, Voice }
import ../demo/synth { Vowel }
import ./pulses
import ./speakers
import ./waves

fn formants_in(samples: [i16], voice: Voice = :low, settings: Settings = Settings {}) -> Formants? {
  verdict = Analyzer.new(16_000, voice, settings).assess(samples, Target.new(500, 1500)).verdict
  :scored(stretch, _) = verdict else return none
  stretch.formants
}

fn expect_unclear_or_like(spoiled: [i16], alone: [i16]) {
  wanted = formants_in(alone) else panic("the vowel alone is unclear")
  found = formants_in(spoiled) else return
  expect Target.new(wanted.f1, wanted.f2).compare(found).distance <= 0.5
}

test "a faint tone isn't taken for F2" {
  heed = synth.say(Vowel { f1: 270, f2: 2290, f3: 3010, peak: 2000, noise: 5 }, 16_000, 1000)
  expect formants_in(heed) == Formants { f1: 276, f2: 2288 }
  expect_unclear_or_like(mix(heed, synth.tones([(1400.0, 80.0)], 16_000, 1000)), heed)
}

test "a faint buzz isn't taken for F2" {
  heed = pulses.rough([270, 2290, 3010], 3000.0, 1000, each(0..10))
  expect_unclear_or_like(mix(heed, pulses.buzz([1300], 300.0, 1000)), heed)
}

test "over a hard desk, F3 isn't taken for F2" {
  hood = synth.say(Vowel { f1: 440, f2: 1020, f3: 2240 }, 16_000, 1000)
  expect formants_in(hood) == Formants { f1: 462, f2: 1017 }
  expect_unclear_or_like(reflect(hood, 8, 0.7), hood)
}

// Their harmonics crowd together as a tone and a vowel do, but none of them is faint.
test "a square wave keeps its formants, wherever it starts" {
  (half_period, f1, f2) = each(
    (13, 615, 1846),
    (14, 571, 1715),
    (15, 533, 1600),
    (16, 500, 1500),
    (17, 470, 1411),
    (18, 444, 1333),
    (19, 421, 1263),
    (20, 403, 1210),
  )
  wave = waves.square(half_period)
  expect formants_in(wave) == Formants { f1, f2 }

  analyzer = Analyzer.new(16_000, :low)
  for start in 0..2 * half_period {
    expect analyzer.frames(wave[start..start + 480]) is [:good(_)]
  }
}

// These four show limits that README.md warns of.
test "the rule for tones leaves a long throat's perfect heed unclear" {
  var rng = random.new(each(0..30))
  spacing = each(1000, 900)
  heed = pulses.breathe(Vowel { f1: 250, f2: 2100, f3: 2900, spacing }, 0.0, 2000.0, 1000, edit rng)
  is_hit = formants_in(heed).map(found => Target.new(250, 2100).compare(found).is_on_target)
  expect is_hit == if spacing == 1000 { true } else { none }
}

test "a nasal voice's F1 is found too low, which reverses the cue" {
  hud = synth.say(Vowel { f1: 640, f2: 1190, f3: 2390, peak: 6000 }, 16_000, 1000)
  target = Target.new(480, 1190)
  oral = formants_in(hud) else panic("it's unclear")
  nasal = formants_in(nasalize(hud)) else panic("it's unclear")
  expect Target.new(630, 1188).compare(oral).distance < 0.1
  expect Target.new(320, 1185).compare(nasal).distance < 0.1
  expect "{target.compare(oral).direction}" == "open your mouth less"
  expect "{target.compare(nasal).direction}" == "open your mouth more"
}

test "a hum can get a vowel scored that's silent by itself" {
  vowel = synth.say(Vowel { f1: 500, f2: 1500, peak: 150, noise: 1 }, 16_000, 1000)
  expect Analyzer.new(16_000, :low).frames(vowel).all(frame => frame is :silent)
  expect formants_in(mix(vowel, synth.tones([(50.0, 150.0)], 16_000, 1000))) is not none
}

test "sound that was clipped and turned down needs a lower clipping level" {
  clipped = synth.say(Vowel { ..speakers.woman(7), peak: 50_000 }, 16_000, 1000)
  halved = clipped.map(sample => sample / 2)
  expect formants_in(clipped, voice: :high) is none
  expect formants_in(halved, voice: :high) == Formants { f1: 453, f2: 1771 }
  expect formants_in(halved, :high, Settings { clipping_level: 16_000 }) is none
}

// Clipping flattens this one's F2, as a reflection would.
test "a man's who'd that was clipped is unclear, even if it's turned down" {
  clipped = synth.say(Vowel { f1: 300, f2: 870, f3: 2240, peak: 50_000 }, 16_000, 1000)
  samples = each(clipped, clipped.map(sample => sample / 2))
  expect formants_in(samples, :low, Settings { clipping_level: each(32_000, 16_000) }) is none
}
