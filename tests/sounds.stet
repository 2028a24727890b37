// Makes the sounds on which the fast code is likeliest to stray from the plain version.
import math { pi, tau }
import random
import vowels { Voice }
import ../demo/synth { Vowel }

pub type Kind = pattern | tones | high_tones | close_tones | voice | hiss | knocks

// Most rates are low, since the plain version is slow at a high one.
pub fn any_rate(voice: Voice, edit rng: random.Rng) -> Int {
  match rng.below(32) {
    0 => rng.between(48_000, 384_000)
    1..=3 => 44_100
    4..=5 => 48_000
    6..=11 => rng.between(16_000, 48_000)
    else => rng.between(2 * voice.band, 16_000)
  }
}

// Returns a sound of any loudness, which may be muffled and may have a large constant offset.
pub fn make(kind: Kind, sample_rate: Int, ms: Size, edit rng: random.Rng) -> List<i16> {
  var wave = shape(kind, sample_rate, ms, edit rng)
  for _ in 0..if rng.below(3) == 0 { rng.between(1, 3) } else { 0 } {
    drag = 1.0 - rng.float().powi(3)
    for i in 1..wave.size { wave[i] += drag * wave[i - 1] }
  }

  var peak = 1e-30
  for value in wave { peak = max(peak, value.abs()) }
  level = 2.0.pow(1.0 + 13.9 * rng.float())
  offset = if rng.below(2) == 0 { (32_000.0 - level) * (2.0 * rng.float() - 1.0) } else { 0.0 }
  wave.map(value => synth.record(offset + level * value / peak))
}

fn shape(kind: Kind, sample_rate: Int, ms: Size, edit rng: random.Rng) -> List<F64> {
  size = sample_rate * ms / 1000
  match kind {
    :pattern => {
      period = rng.between(2, if rng.below(2) == 0 { 12 } else { 300 })
      pattern = List.filled_by(period, _ => rng.normal())
      List.filled_by(size, i => pattern[i % period])
    }
    :tones => chord(0.0, 5000.0, sample_rate, size, edit rng)
    :high_tones => chord(0.0, F64(sample_rate) / 2.0, sample_rate, size, edit rng)
    :close_tones => {
      low = 150.0 + 3400.0 * rng.float()
      first = chord(0.0, 1200.0, sample_rate, size, edit rng)
      rest = chord(low, low + 300.0 * rng.float(), sample_rate, size, edit rng)
      List.filled_by(size, i => first[i] + rest[i])
    }
    :voice => {
      vowel = Vowel {
        f1: rng.between(200, 1000),
        f2: rng.between(600, 2800),
        f3: rng.between(2000, 3400),
        pitch: rng.between(60, 400),
        peak: 28_000,
        noise: rng.below(30).pow(2),
      }

      synth.say(vowel, sample_rate, ms, rng.below(1000)).map(sample => F64(sample))
    }
    :hiss => List.filled_by(size, _ => rng.normal())
    :knocks => knocks(sample_rate, size, edit rng)
  }
}

// A few tones between two frequencies, some of which are far fainter than others.
fn chord(low: F64, high: F64, sample_rate: Int, size: Size, edit rng: random.Rng) -> List<F64> {
  var wave = List.filled(size, 0.0)
  for _ in 0..rng.between(1, 6) {
    turn = tau * (low + (high - low) * rng.float()) / F64(sample_rate)
    (amplitude, phase) = (rng.float().powi(rng.below(7)), tau * rng.float())
    for i, edit value in wave { value += amplitude * (phase + turn * F64(i)).sin() }
  }

  wave
}

// Clicks, which may ring at a few frequencies.
fn knocks(sample_rate: Int, size: Size, edit rng: random.Rng) -> List<F64> {
  var wave = List.filled(size, 0.0)
  for _ in 0..rng.between(1, 40) { wave[rng.below(size)] = rng.normal() }
  for _ in 0..rng.below(4) {
    radius = (-pi * 600.0 * rng.float() / F64(sample_rate)).exp()
    pull = 2.0 * radius * (tau * 3500.0 * rng.float() / F64(sample_rate)).cos()
    for i in 2..size {
      wave[i] += pull * wave[i - 1] - radius * radius * wave[i - 2]
    }
  }

  wave
}
