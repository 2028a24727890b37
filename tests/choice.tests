// Which stretch of an attempt is scored, if any.
import random
import vowels { Analyzer, Settings, Target, Unclear, Verdict }
import ../demo/synth
import ./plain_choice
import ./pulses
import ./speakers

fn verdict_on(samples: [i16], f1: Int, f2: Int, settings: Settings = Settings {}) -> Verdict {
  (Analyzer.new(16_000, :low, settings).assess(samples, Target.new(f1, f2)).verdict) catch _ {
    panic("the rate and the target are valid")
  }
}

fn span_of(samples: [i16]) -> (Int, Int) {
  :scored(found, _) = verdict_on(samples, 403, 1210) else panic("the attempt is unclear")
  (found.start, found.end)
}

// Unless it's clipped, each of its frames is good, and has the amplitude as its loudness.
fn square(amplitude: Int, size: Size = 8000) -> List<i16> {
  List.filled_by(size, i => i16(if i % 40 < 20 { -amplitude } else { amplitude }))
}

fn zeros(size: Size) -> List<i16> { List.filled(size, i16(0)) }

test "a faint buzz isn't scored in place of a rough vowel" {
  var samples = pulses.buzz([600, 1300], 300.0, 3500)
  for i, sample in pulses.rough([270, 2290, 3010], 3000.0, 1500) { samples[16_000 + i] += sample }

  :scored(found, comparison) = verdict_on(samples, 270, 2290) else panic("the attempt is unclear")
  expect comparison.is_on_target
  expect 16_000 <= found.start and found.end <= 40_000
}

test "a stretch that's exactly a quarter as loud as the loudest stays in" {
  expect span_of(square(1000) + zeros(4000) + square(4000)) == (0, 3520)
}

// The second square's first frame begins with 160 zeros, and has the same formants.
test "a stretch that's any fainter is passed over" {
  expect span_of(square(1000) + zeros(4000) + square(4001)) == (11_840, 15_360)
}

test "a loud sound that's too short or clipped puts nothing out" {
  loud = each(square(20_000, 1600), square(32_000))
  expect span_of(square(1000) + zeros(4000) + loud) == (0, 3520)
}

// It goes from "hod" to "heed", as in "eye", and passes through "head".
fn glide(ms: Size = 250) -> List<i16> {
  pulses.glide([730, 1090, 2440], [270, 2290, 3010], 3000.0, ms)
}

test "a glide isn't praised as a vowel that it only passed through" {
  expect verdict_on(glide(), 530, 1840) == :unclear(:not_held)
  expect "{Unclear.not_held}" == "the vowel wasn't held steady for long enough"
}

test "a faint sound isn't scored in a glide's place" {
  expect verdict_on(square(300) + zeros(16_000) + glide(), 530, 1840) == :unclear(:not_held)
}

// A few sounds in a row, which may swell, fade, be clipped or have an offset. Some are exactly four
// times as loud as others.
fn medley(edit rng: random.Rng) -> List<i16> {
  var samples = List<i16>()
  for _ in 0..rng.between(1, 6) {
    level = 125 * (1 << rng.below(8)) + rng.below(2)
    ms = rng.between(10, 400)
    vowel = speakers.man(rng.below(speakers.vowel_count))
    sound = match rng.below(6) {
      0 => zeros(16 * ms)
      1 => pulses.buzz([vowel.f1, vowel.f2], F64(level), ms)
      2..=3 => square(level, 16 * ms)
      else => pulses.rough([vowel.f1, vowel.f2, vowel.f3], F64(level), ms, rng.below(1000))
    }

    swell = if rng.below(3) == 0 { 4.0 * rng.normal() } else { 0.0 }
    offset = if rng.below(4) == 0 { 5000.0 * rng.normal() } else { 0.0 }
    for i, sample in sound {
      samples.push(synth.record(offset + F64(sample) * 2.0.pow(swell * F64(i) / F64(sound.size))))
    }
  }

  samples
}

test "the stretch that's scored is the plain version's, wherever the target is" (seed: u32) {
  var rng = random.new(seed)
  samples = medley(edit rng)
  size = rng.between(2, 20)
  wanted = speakers.man(rng.below(speakers.vowel_count))
  analyzer = Analyzer.new(16_000, :low, Settings { stretch_frames: size })
  attempt = analyzer.assess(samples, Target.new(wanted.f1, wanted.f2))

  if plain_choice.choose(attempt.frames, samples, 160, size) is some(choice) {
    expect attempt.verdict is :scored(found, _) and found.start == 160 * choice.first
  } else {
    expect attempt.verdict is :unclear(_)
  }
}
