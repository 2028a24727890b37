// Compares the fast code with the plain version, frame by frame.
import random
import vowels { Formants }
import ../demo/synth { Vowel }
import ./aimed { Factor, real_roots, resonance }
import ./plain { Resonance }
import ./rooms
import ./sounds { Kind }
import ./speakers

test "every frame of every vowel agrees" {
  index = each(0..speakers.vowel_count)
  (vowel, voice) = each((speakers.man(index), Voice.low), (speakers.woman(index), Voice.high))
  expect compare(synth.say(vowel, 16_000, 400), 16_000, voice) == FrameCounts { both: 38 }
}

test "every frame agrees at every sample rate" {
  rate = each(11_000, 11_025, 12_345, 22_050, 44_100, 48_000, 96_000, 384_000)
  expect compare(synth.say(speakers.woman(4), rate, 60), rate, each(Voice.all))
    == FrameCounts { both: 4 }
}

test "frames agree around pauses, in whichever lane they fall" {
  pause = synth.hiss(0, 16_000, each(10, 290, 300, 310, 700))
  first = synth.say(speakers.man(0), 16_000, 100)
  second = synth.say(speakers.man(4), 16_000, 350)
  counts = compare(pause + first + pause + second, 16_000, :low)
  expect counts.both >= 8 + 33 and counts == FrameCounts { both: counts.both }
}

fn expect_agreement(samples: [i16], sample_rate: Int, voice: Voice) {
  counts = compare(samples, sample_rate, voice)
  expect counts.wrong == [] and counts.at_a_limit <= 1
}

test "generated voices agree, however noisy or muffled" (seed: u32, voice: Voice) {
  var rng = random.new(seed)
  rate = sounds.any_rate(voice, edit rng)
  vowel = Vowel {
    f1: rng.between(200, 1000),
    f2: rng.between(600, 2800),
    f3: rng.between(2000, 3400),
    pitch: rng.between(60, 400),
    peak: rng.between(200, 31_000),
    noise: rng.below(30).pow(2),
  }

  samples = rooms.muffle(synth.say(vowel, rate, 80, seed), rng.below(10))
  expect_agreement(samples, rate, voice)
}

// Pure tones give the worst conditioned equations, where 32-bit floats are likeliest to drift.
test "generated pairs of tones agree" (seed: u32, voice: Voice) {
  var rng = random.new(seed)
  rate = sounds.any_rate(voice, edit rng)
  (low, high, share) =
    (100.0 + 1200.0 * rng.float(), 400.0 + 4000.0 * rng.float(), rng.float().powi(4))
  samples = synth.tones([(low, 30_000.0 * (1.0 - share)), (high, 30_000.0 * share)], rate, 80)
  expect_agreement(samples, rate, voice)
}

test "generated odd sounds agree" (seed: u32, kind: Kind, voice: Voice) {
  var rng = random.new(seed)
  rate = sounds.any_rate(voice, edit rng)
  counts = compare(sounds.make(kind, rate, 60, edit rng), rate, voice)
  expect counts.wrong == []
}

test "generated odd sounds agree near the silence level" (seed: u32, kind: Kind, voice: Voice) {
  var rng = random.new(seed)
  rate = sounds.any_rate(voice, edit rng)
  samples = sounds.make(kind, rate, 60, edit rng)
  range = Int(samples.max() else 0) - Int(samples.min() else 0)
  expect compare(samples, rate, voice, 1 + rng.below(1 + range / 4)).wrong == []
}

// In 32-bit floats alone, a frame of each of these was 4 to 5 Hz off.
test "tones that magnify rounding agree" {
  parts: List<(F64, F64)> = each(
    [(2580.0, 5000.0), (3800.0, 6000.0)],
    [(1990.0, 2000.0), (2400.0, 7000.0), (2490.0, 2000.0), (4730.0, 2000.0)],
    [(3000.0, 3000.0), (3210.0, 8000.0), (3870.0, 2000.0), (4630.0, 8000.0)],
  )
  counts = compare(synth.tones(parts, 16_000, 100), 16_000, :low)
  expect counts.both > 0 and counts == FrameCounts { both: counts.both }
}

// Rounding was all that the fast code found in these, which are far above the voice's band.
test "a short pattern that's repeated agrees" {
  pattern: List<i16> = each([4702, 1876, 5026], [5105, 4455, 4903])
  samples = List.filled_by(22_050, i => pattern[i % pattern.size])
  expect compare(samples, 44_100, :low) == FrameCounts {}
}

fn compare_aimed(factors: [Factor]) -> FrameCounts {
  compare(aimed.frame(factors) else panic("its spectrum is even enough"), aimed.sample_rate, :low)
}

// The lanes' search for these roots gets stuck, whichever guess it starts from.
test "a filter with several real roots agrees" {
  factors = each(
    [
      resonance(500.0, 100.0),
      resonance(2100.0, 100.0),
      resonance(3500.0, 1100.0),
      resonance(100.0, 1400.0),
      real_roots(-0.1, -0.3),
      real_roots(-0.8, -0.1),
    ],
    [
      resonance(700.0, 250.0),
      resonance(2200.0, 200.0),
      resonance(1500.0, 1500.0),
      resonance(4900.0, 1100.0),
      real_roots(-0.3, 0.4),
      real_roots(-0.9, 0.4),
    ],
  )
  expect compare_aimed(factors) == FrameCounts { both: 1 }
}

// In the lanes, F2 is 3 Hz off in the first of these and 5 Hz off in the second.
test "a filter whose roots nearly coincide agrees" {
  resonances: List<(F64, F64)> = each(
    [
      (600.0, 300.0),
      (2700.0, 350.0),
      (2700.0, 350.0),
      (1900.0, 1400.0),
      (3300.0, 1500.0),
      (3700.0, 100.0),
    ],
    [
      (350.0, 150.0),
      (2300.0, 350.0),
      (2300.0, 350.0),
      (2300.0, 350.0),
      (4400.0, 1400.0),
      (3700.0, 100.0),
    ],
  )
  factors = resonances.map(((frequency, bandwidth)) => resonance(frequency, bandwidth))
  expect compare_aimed(factors) == FrameCounts { both: 1 }
}

// Says which of a good frame and an unsolved one would agree with these roots, beside one at 1500
// Hz.
fn allowed(f1: Int, others: [(F64, F64)]) -> (Bool, Bool) {
  resonances =
    ([(1500.0, 90.0)] + others).map(((frequency, bandwidth)) => Resonance { frequency, bandwidth })
  analysis = Analysis { share: 1.0, power: 1.0, resonances }
  (agrees(:good(Formants { f1, f2: 1500 }), analysis), agrees(:unsolved, analysis))
}

test "the versions may differ only over a root that's at a limit" {
  expect allowed(500, [(501.9, 70.0)]) == (true, false)
  expect allowed(500, [(502.1, 70.0)]) == (false, false)

  expect allowed(500, [(500.0, 395.0)]) == (true, false)
  expect allowed(500, [(500.0, 401.0)]) == (true, true)
  expect allowed(500, [(500.0, 405.0)]) == (false, true)

  expect allowed(1197, [(1197.0, 70.0)]) == (true, false)
  expect allowed(1200, [(1201.0, 70.0)]) == (true, true)

  expect allowed(500, [(500.0, 70.0), (1497.0, 500.0)]) == (false, true)
  expect allowed(500, [(500.0, 70.0), (1500.5, 500.0)]) == (true, true)
  expect allowed(500, [(500.0, 70.0), (1503.0, 500.0)]) == (true, false)
}
