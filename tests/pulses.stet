// Makes sounds at 16 kHz by passing pulses through resonances. Unlike demo/synth's vowels, these
// can be rough, glide or be as regular as a machine, and their loudness is a standard deviation.
import math { pi, tau }
import random
import ../demo/synth { Vowel }

const sample_rate = 16_000
const higher_formants: List<Int> = [3500, 4500]

// A machine's buzz, which repeats exactly with every hop.
pub fn buzz(resonances: [Int], deviation: F64, ms: Size) -> List<i16> {
  resonate(train(100, 0.0, ms, 0), resonances, resonances, deviation)
}

// A held vowel, each of whose periods is off by about 5%.
pub fn rough(formants: [Int], deviation: F64, ms: Size, seed: Int = 0) -> List<i16> {
  all = formants + higher_formants
  resonate(train(120, 0.05, ms, seed), all, all, deviation)
}

// A vowel whose formants move evenly from its first sample to its last.
pub fn glide(from: [Int], to: [Int], deviation: F64, ms: Size) -> List<i16> {
  resonate(train(120, 0.0, ms, 0), from + higher_formants, to + higher_formants, deviation)
}

// Any speaker's rough vowel. `breath` is the share of its power that comes from noise and not from
// pulses, which is 1 for a whisper.
pub fn breathe(
  vowel: Vowel,
  breath: F64,
  deviation: F64,
  ms: Size,
  edit rng: random.Rng,
) -> List<i16> {
  noise = (breath * F64(vowel.pitch) / F64(sample_rate)).sqrt()
  source = train(vowel.pitch, 0.05, ms, rng.below(1_000_000))
    .map(pulse => (1.0 - breath).sqrt() * pulse + noise * rng.normal())
  all = [vowel.f1, vowel.f2, vowel.f3, 7 * vowel.spacing / 2, 9 * vowel.spacing / 2]
  resonate(source, all, all, deviation)
}

fn train(pitch: Int, waver: F64, ms: Size, seed: Int) -> List<F64> {
  var wave = List.filled(sample_rate * ms / 1000, 0.0), rng = random.new(seed), next = 0.0
  for i, edit value in wave {
    if F64(i) < next { continue }
    value = 1.0
    next += F64(sample_rate) / F64(pitch) * (1.0 + waver * rng.normal())
  }

  wave
}

fn resonate(take wave: List<F64>, from: [Int], to: [Int], deviation: F64) -> List<i16> {
  // Like a voice, it's weaker at higher frequencies.
  for i in 1..wave.size { wave[i] += 0.95 * wave[i - 1] }
  size = F64(wave.size)
  for k in 0..from.size {
    radius = (-pi * F64(70 + 40 * k) / F64(sample_rate)).exp()
    var last = 0.0, earlier = 0.0
    for i, edit value in wave {
      hertz = F64(from[k]) + F64(to[k] - from[k]) * F64(i) / size
      pull = 2.0 * radius * (tau * hertz / F64(sample_rate)).cos()
      value = (1.0 - pull + radius * radius) * value + pull * last - radius * radius * earlier
      (last, earlier) = (value, last)
    }
  }

  mean = math.sum(wave) / size
  variance = math.sum(wave.map(value => (value - mean).powi(2))) / size
  wave.map(value => synth.record((value - mean) * deviation / variance.sqrt()))
}
