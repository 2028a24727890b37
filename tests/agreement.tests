// Compares the fast code with the plain version, frame by frame.
import math { tau }
import random
import vowels { Analyzer, Frame, Voice }
import ../demo/synth { Vowel }
import ./plain
import ./speakers

const tolerance = 2.0

// Expects that the resonances agree wherever both versions find them. Returns how many frames that
// was, and how many only one of them solved, which can happen to a root that's right at a limit.
fn compare(samples: [i16], sample_rate: Int, voice: Voice) -> (Int, Int) {
  analyzer = Analyzer.new(sample_rate, voice) catch _ { panic("the rate is supported") }
  var both = 0, only_one = 0
  for i, frame in analyzer.frames(samples) {
    if frame is :silent | :clipped { continue }

    start = i * analyzer.hop_size
    expected =
      plain.formants(samples[start..start + analyzer.frame_size()], sample_rate, voice.band / 50)
    if frame is :good(found) and expected is some((f1, f2)) {
      expect F64(found.f1).is_near(f1, tolerance) and F64(found.f2).is_near(f2, tolerance)
      both += 1
    } else if frame is :good(_) or expected is not none {
      only_one += 1
    }
  }

  (both, only_one)
}

test "every frame of every vowel agrees" {
  index = each(0..speakers.vowel_count)
  (vowel, voice) = each((speakers.man(index), Voice.low), (speakers.woman(index), Voice.high))
  expect compare(synth.say(vowel, 16_000, 400), 16_000, voice) == (38, 0)
}

test "every frame agrees at every sample rate" {
  rate = each(11_000, 11_025, 12_345, 22_050, 44_100, 48_000, 96_000, 384_000)
  expect compare(synth.say(speakers.woman(4), rate, 60), rate, each(Voice.all)) == (4, 0)
}

test "frames agree around pauses, in whichever lane they fall" {
  pause = synth.hiss(0, 16_000, each(10, 290, 300, 310, 700))
  first = synth.say(speakers.man(0), 16_000, 100)
  second = synth.say(speakers.man(4), 16_000, 350)
  (both, only_one) = compare(pause + first + pause + second, 16_000, :low)
  expect both >= 8 + 33 and only_one == 0
}

test "generated voices agree, however noisy or muffled" (seed: u32) {
  var rng = random.new(seed)
  vowel = Vowel {
    f1: rng.between(200, 1000),
    f2: rng.between(600, 2800),
    f3: rng.between(2000, 3400),
    pitch: rng.between(60, 400),
    peak: rng.between(200, 31_000),
    noise: rng.below(30).pow(2),
  }

  var samples = synth.say(vowel, 16_000, 80, seed)
  drag = rng.below(10)
  for i in 1..samples.size {
    samples[i] = i16((samples[i] + drag * samples[i - 1]) / (drag + 1))
  }

  expect compare(samples, 16_000, :high).1 <= 1
}

// Pure tones give the worst conditioned equations, where 32-bit floats are likeliest to drift.
test "generated pairs of tones agree" (seed: u32) {
  var rng = random.new(seed)
  (low, high, share) =
    (100.0 + 1200.0 * rng.float(), 400.0 + 4000.0 * rng.float(), rng.float().powi(4))
  samples = List.filled_by(1280, i => {
    turn = tau * F64(i) / 16_000.0
    synth.record(30_000.0 * ((1.0 - share) * (low * turn).sin() + share * (high * turn).sin()))
  })

  expect compare(samples, 16_000, :low).1 <= 1
}

// In 32-bit floats alone, a frame of each of these was 4 to 5 Hz off.
test "tones that magnify rounding agree" {
  parts: List<(F64, F64)> = each(
    [(2580.0, 5000.0), (3800.0, 6000.0)],
    [(1990.0, 2000.0), (2400.0, 7000.0), (2490.0, 2000.0), (4730.0, 2000.0)],
    [(3000.0, 3000.0), (3210.0, 8000.0), (3870.0, 2000.0), (4630.0, 8000.0)],
  )
  (both, only_one) = compare(synth.tones(parts, 16_000, 100), 16_000, :low)
  expect both > 0 and only_one == 0
}

// Rounding was all that the fast code found in these, which are far above the voice's band.
test "a short pattern that's repeated agrees" {
  pattern: List<i16> = each([4702, 1876, 5026], [5105, 4455, 4903])
  samples = List.filled_by(22_050, i => pattern[i % pattern.size])
  expect compare(samples, 44_100, :low) == (0, 0)
}
