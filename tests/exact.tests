// Expects the package's frames to be exactly the model's, with no tolerance.
import random
import vowels { Analyzer, Formants, Frame, Settings, Voice }
import ../demo/synth { Vowel }
import ./aimed { real_roots, resonance }
import ./rooms
import ./sounds { Kind }
import ./speakers

fn expected_frame(model: Model, samples: [i16], settings: Settings) -> Frame {
  if samples.any(sample => Int(sample).abs() >= settings.clipping_level) { return :clipped }

  var sum = 0, squares = 0
  for sample in samples {
    (sum, squares) = (sum + sample, squares + Int(sample).pow(2))
  }

  if samples.size * squares - sum * sum < (samples.size * settings.silence_level).pow(2) {
    return :silent
  }

  if model.formants(samples, settings.silence_level) is some((f1, f2)) {
    :good(Formants { f1, f2 })
  } else {
    :unsolved
  }
}

fn expect_same(samples: [i16], sample_rate: Int, voice: Voice, settings: Settings = Settings {}) {
  analyzer = Analyzer.new(sample_rate, voice, settings) catch _ { panic("the rate is supported") }
  model = Model.new(sample_rate, voice.band / 50)
  hop_size = sample_rate / 100
  expect analyzer.frames(samples) == List.filled_by(max(samples.size / hop_size - 2, 0), i => {
    expected_frame(model, samples[i * hop_size..(i + 3) * hop_size], settings)
  })
}

test "every vowel's frames are the model's" {
  index = each(0..speakers.vowel_count)
  (vowel, voice) = each((speakers.man(index), Voice.low), (speakers.woman(index), Voice.high))
  expect_same(synth.say(Vowel { ..vowel, noise: 150 }, 16_000, 400), 16_000, voice)
}

test "the frames are the model's at every sample rate" {
  rate = each(11_000, 11_025, 12_345, 12_800, 22_050, 44_100, 48_000, 96_000, 384_000)
  expect_same(synth.say(speakers.woman(4), rate, 60), rate, each(Voice.all))
}

test "the frames are the model's wherever a vowel starts and ends" {
  pause = synth.hiss(30, 11_025, each(0, 15, 140, 160, 290, 310, 620))
  vowel = synth.say(speakers.man(3), 11_025, each(30, 160, 170, 320, 330, 950))
  expect_same(pause + vowel + pause, 11_025, :low)
}

test "the frames that are fitted again in 64-bit floats are the model's" {
  rate = each(11_025, 16_000, 44_100)
  tones = synth.tones([(700.0, 3000.0), (2580.0, 5000.0), (3800.0, 6000.0)], rate, 200)
  expect_same(tones + synth.say(speakers.man(2), rate, 100) + tones, rate, each(Voice.all))
}

test "a frame whose search for roots gets stuck is the model's" {
  factors = [
    resonance(500.0, 100.0),
    resonance(2100.0, 100.0),
    resonance(3500.0, 1100.0),
    resonance(100.0, 1400.0),
    real_roots(-0.1, -0.3),
    real_roots(-0.8, -0.1),
  ]
  frame = aimed.frame(factors) else panic("its spectrum is even enough")
  before = synth.say(speakers.man(2), aimed.sample_rate, each(0, 10, 290, 300))
  expect_same(before + frame + before, aimed.sample_rate, :low)
}

test "the frames of generated filters are the model's" (seed: u32) {
  var rng = random.new(seed), samples = List<i16>()
  while samples.size < 1200 {
    samples.append(aimed.frame(aimed.any_factors(edit rng)) else [])
  }

  expect_same(samples, aimed.sample_rate, :low)
}

test "the frames that are faint beside an offset or a whine are the model's" {
  vowel = synth.say(Vowel { ..speakers.man(7), peak: each(150, 600), noise: 1 }, 44_100, 100)
  whine = synth.tones([(14_700.0, each(0.0, 2000.0, 6000.0))], 44_100, 100)
  offset = i16(each(0, 25_000))
  samples = rooms.mix(vowel, whine).map(sample => sample + offset)
  expect_same(samples, 44_100, :low, Settings { silence_level: 10 })
}

// Hiss makes the search for roots slow, and now and then makes it start again.
test "the frames of a long hiss are the model's" {
  expect_same(rooms.muffle(synth.hiss(3000, 10_000, 4000), each(0, 3)), 10_000, :low)
}

test "generated recordings' frames are the model's" (seed: u32, voice: Voice) {
  var rng = random.new(seed), samples = List<i16>()
  rate = rng.between(11_000, 14_000)
  for _ in 0..rng.between(1, 4) {
    level = F64(1 << rng.below(16)) * (1.0 + rng.float())
    offset = if rng.below(3) == 0 { F64(rng.between(-32_000, 32_000)) } else { 0.0 }
    (pull, drag) = (3.6 * rng.float() - 1.8, 0.85 + 0.14 * rng.float())
    var last = 0.0, earlier = 0.0
    for _ in 0..rng.below(600) {
      (last, earlier) = (pull * last - drag * earlier + 0.1 * rng.normal(), last)
      samples.push(synth.record(offset + level * last))
    }
  }

  settings = Settings {
    silence_level: rng.between(1, 180).pow(rng.between(1, 2)),
    clipping_level: 32_767 - rng.below(180).pow(2),
  }

  expect_same(samples, rate, voice, settings)
}

test "generated odd sounds' frames are the model's" (seed: u32, kind: Kind, voice: Voice) {
  var rng = random.new(seed)
  rate = sounds.any_rate(voice, edit rng)
  expect_same(sounds.make(kind, rate, 60, edit rng), rate, voice, Settings { silence_level: 1 })
}
