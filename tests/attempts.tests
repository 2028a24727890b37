// Whole attempts, as a practice app would pass them in.
import math { tau }
import random
import vowels { Analyzer, Formants, Settings, Stretch, Target, Verdict, Voice }
import ../demo/synth { Vowel }
import ./rooms
import ./sounds { Kind }
import ./speakers

const rate = 16_000

fn verdict_on(samples: [i16], wanted: Vowel = speakers.man(0), voice: Voice = :low) -> Verdict {
  (Analyzer.new(rate, voice).assess(samples, Target.new(wanted.f1, wanted.f2)).verdict) catch _ {
    panic("the rate and the target are valid")
  }
}

fn stretch_of(samples: [i16]) -> Stretch {
  :scored(found, _) = verdict_on(samples) else panic("the attempt is unclear")
  found
}

fn pause(ms: Size) -> List<i16> { synth.hiss(20, rate, ms) }

test "each vowel hits its own target, and misses the far corner of the chart" {
  index = each(0..speakers.vowel_count)
  (vowel, voice) = each((speakers.man(index), Voice.low), (speakers.woman(index), Voice.high))
  samples = pause(200) + synth.say(vowel, rate, 500) + pause(200)
  expect verdict_on(samples, vowel, voice) is :scored(_, hit) and hit.is_on_target

  far = speakers.man(if vowel.f2 > 1500 { 5 } else { 0 })
  :scored(_, miss) = verdict_on(samples, far, voice) else panic("unclear")
  expect not miss.is_on_target
  expect miss.direction.f2 == if vowel.f2 > 1500 { :lower } else { :raise }
}

test "the stretch is where the vowel was held, and not where it was being searched for" {
  var samples = pause(137)
  for step in 0..8 {
    samples.append(synth.say(Vowel { f1: 300 + 30 * step, f2: 2200 - 60 * step }, rate, 50))
  }

  held_from = samples.size
  samples.append(synth.say(speakers.man(2), rate, 300))
  found = stretch_of(samples + pause(100))
  expect held_from - 160 <= found.start and found.end <= samples.size + 160
  expect found.end - found.start == 22 * 160
}

test "the stretch, cut out by its positions, gets the very same score" {
  sample_rate = each(11_025, 22_050, 44_100, 48_000)
  analyzer = Analyzer.new(sample_rate, :high)
  target = Target.new(600, 2200)
  samples = synth.hiss(20, sample_rate, 333) + synth.say(speakers.woman(2), sample_rate, 600)
  :scored(found, comparison) = analyzer.assess(samples, target).verdict else panic("unclear")

  cut = samples[found.start..found.end]
  whole = Stretch { ..found, start: 0, end: cut.size }
  expect analyzer.assess(cut, target).verdict == :scored(whole, comparison)
  expect analyzer.assess(cut[1..], target).verdict == :unclear(:too_few_good_frames)
}

test "a clipped or silent vowel earns nothing, though it's right on target" {
  spoiled = synth.say(Vowel { ..speakers.man(0), peak: each(60_000, 100), noise: 0 }, rate, 600)
  expect verdict_on(spoiled) == :unclear(:too_few_good_frames)

  other = synth.say(speakers.man(4), rate, 300)
  expect verdict_on(spoiled + other) is :scored(_, comparison) and not comparison.is_on_target
}

test "one clipped sample splits a vowel in two" {
  var samples = synth.say(speakers.man(0), rate, 400)
  samples[3200] = -32_768
  expect verdict_on(samples) == :unclear(:not_held)
}

test "an app can ask for a shorter hold" {
  samples = synth.say(speakers.man(0), rate, 100)
  analyzer = Analyzer.new(rate, :low, Settings { stretch_frames: 8 })
  expect verdict_on(samples) == :unclear(:too_few_good_frames)
  :scored(found, _) = analyzer.assess(samples, Target.new(270, 2290)).verdict else panic("unclear")
  expect (found.start, found.end) == (0, 1600)
}

expect verdict_on([]) == :unclear(:too_few_good_frames)

test "hiss and rumble are unclear" (seed: u32) {
  samples = rooms.muffle(synth.hiss(3000, rate, 1000, seed), each(0, 1, 9))
  expect verdict_on(samples) is :unclear(_)
}

test "a hum or a beep is unclear" {
  frequency = each(50.0, 60.0, 120.0, 250.0, 440.0, 1000.0, 3000.0)
  noise = each(0.0, 30.0, 300.0)
  var rng = random.new(1)
  samples = List.filled_by(rate, i => {
    synth.record(8000.0 * (tau * frequency * F64(i) / F64(rate)).sin() + noise * rng.normal())
  })

  expect verdict_on(samples) is :unclear(_)
}

test "no sound above the voice's band has a good frame" {
  (sample_rate, voice) = (each(22_050, 44_100, 48_000), each(Voice.all))
  analyzer = Analyzer.new(sample_rate, voice)

  // At the lower rate, this tone would be taken for a first formant.
  second = (F64(2 * voice.band - 500), each(0.0, 9000.0))
  for frequency in voice.band * 7 / 5..sample_rate / 2 by 350 {
    samples = synth.tones([(F64(frequency), 9000.0), second], sample_rate, 40)
    expect analyzer.frames(samples) == [:unsolved, :unsolved]
  }
}

test "a tone of 14,700 Hz is unclear" {
  samples = synth.tones([(14_700.0, each(500.0, 8000.0, 30_000.0))], 44_100, 500)
  attempt = Analyzer.new(44_100, :low).assess(samples, Target.new(597, 1265))
  expect attempt.verdict == :unclear(:too_few_good_frames)
}

test "a silent vowel earns nothing beside a rumble or a whine that nobody hears" {
  analyzer = Analyzer.new(48_000, :low)
  target = Target.new(500, 1500)
  vowel = synth.say(Vowel { f1: 500, f2: 1500, peak: 30, noise: 0 }, 48_000, 400)
  expect analyzer.frames(vowel).all(frame => frame is :silent)

  other = synth.tones([each((19_000.0, 200.0), (5.0, 3000.0))], 48_000, 400)
  expect analyzer.assess(rooms.mix(vowel, other), target).verdict == :unclear(:too_few_good_frames)
}

test "a room's faint tones aren't scored in place of the vowel, because of its hum" {
  room = synth.tones([(50.0, 200.0), (900.0, 20.0), (1700.0, 20.0)], rate, 1000)
  samples = rooms.mix(room, synth.say(speakers.man(7), rate, 500), at: 8000)
  expect verdict_on(samples, speakers.man(7)) is :scored(_, comparison) and comparison.is_on_target
}

// The rounding of these tones' samples has two resonances.
test "a tone that's just above the band is unclear" {
  tone = each((6250.0, 145.0), (6200.0, 500.0), (6880.0, 2000.0))
  expect verdict_on(synth.tones([tone], rate, 300)) == :unclear(:too_few_good_frames)
}

test "no sound outside the band gives a silent one a good frame" (
  seed: u32,
  kind: Kind,
  voice: Voice,
) {
  var rng = random.new(seed)
  sample_rate = rng.between(16_000, 48_000)
  level = rng.between(4, 30).pow(2)
  sound = sounds.make(kind, sample_rate, 60, edit rng)
  (low, high) = (F64(sound.min() else 0), F64(sound.max() else 0))

  lowest_whine = 1.3 * F64(voice.band)
  whine = lowest_whine + (F64(sample_rate) / 2.0 - lowest_whine) * rng.float()
  others = synth.tones(
    [
      (20.0 * rng.float(), F64(level) * 4.0 * rng.float()),
      (whine, F64(level) * 30.0 * rng.float().powi(3)),
    ],
    sample_rate,
    60,
  )

  // None of the sound's samples is more than a quarter of the silence level from their middle.
  silent = sound.map(sample => {
    synth.record(F64(level) / 2.0 * (F64(sample) - low) / (high - low + 1.0))
  })

  analyzer = Analyzer.new(sample_rate, voice, Settings { silence_level: level })
  expect analyzer.frames(rooms.mix(others, silent)).all(frame => frame is not :good(_))
}

test "a vowel that only just reaches the silence level loses no frame" (seed: u32, voice: Voice) {
  var rng = random.new(seed)
  index = rng.below(speakers.vowel_count)
  usual = if voice is :low { speakers.man(index) } else { speakers.woman(index) }
  vowel = Vowel { ..usual, pitch: rng.between(70, 260), peak: rng.between(200, 400), noise: 2 }
  samples = synth.say(vowel, rate, 100, seed)
  unscreened = Analyzer.new(rate, voice, Settings { silence_level: 1 }).frames(samples)
  for i, frame in Analyzer.new(rate, voice).frames(samples) {
    expect frame is :silent or (frame is :good(_)) == (unscreened[i] is :good(_))
  }
}

test "a vowel is still scored under a whine that's several times as loud" {
  vowel = speakers.man(each(0..speakers.vowel_count))
  whine = synth.tones([(14_700.0, 5000.0)], 44_100, 300)
  samples = rooms.mix(synth.say(Vowel { ..vowel, peak: 1500, noise: 2 }, 44_100, 300), whine)

  attempt = Analyzer.new(44_100, :low).assess(samples, Target.new(vowel.f1, vowel.f2))
  expect attempt.verdict is :scored(_, comparison) and comparison.is_on_target
}

test "any samples at all get a verdict" (pattern: List<i16>, size: u8, voice: Voice) {
  if pattern.is_empty() { return }

  samples = List.filled_by(size * 25, i => pattern[i % pattern.size])
  expect verdict_on(samples, voice: voice) is not :scored(found, comparison)
    or (found.wobble.is_finite() and comparison.distance.is_finite())
}
