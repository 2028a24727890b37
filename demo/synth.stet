// Makes vowel sounds whose resonances are known, so that the demo, the benchmark and the tests need
// no recordings.
import math { tau }
import random

pub data Vowel {
  f1: Int,
  f2: Int,
  f3: Int = 2500,
  // The gap in Hz between the higher resonances, which is wider for a shorter throat.
  spacing: Int = 1000,
  pitch: Int = 120,
  // The largest sample, before noise is added. Above 32,767 the sound is clipped.
  peak: Int = 12_000,
  // The standard deviation of the background hiss.
  noise: Int = 20,
}

const period_size = 2048
const highest_harmonic = 8000

// The pitch wavers by 2% five times a second, as a held note's does.
pub fn say(vowel: Vowel, sample_rate: Int, ms: Size, seed: Int = 0) -> List<i16> {
  period = one_period(vowel, min(highest_harmonic, sample_rate * 48 / 100))
  var samples = List<i16>(), rng = random.new(seed), phase = 0.0
  for i in 0..sample_rate * ms / 1000 {
    waver = 1.0 + 0.02 * (tau * 5.0 * F64(i) / F64(sample_rate)).sin()
    phase = (phase + waver * F64(vowel.pitch) / F64(sample_rate)).floor_mod(1.0)
    value = F64(vowel.peak) * value_at(period, phase) + F64(vowel.noise) * rng.normal()
    samples.push(record(value))
  }

  samples
}

pub fn hiss(noise: Int, sample_rate: Int, ms: Size, seed: Int = 0) -> List<i16> {
  var rng = random.new(seed)
  List.filled_by(sample_rate * ms / 1000, _ => record(F64(noise) * rng.normal()))
}

// Adds up pure tones, each of which is a frequency and an amplitude.
pub fn tones(parts: [(F64, F64)], sample_rate: Int, ms: Size) -> List<i16> {
  List.filled_by(sample_rate * ms / 1000, i => {
    turn = tau * F64(i) / F64(sample_rate)
    record(math.sum(parts.map(((frequency, amplitude)) => amplitude * (frequency * turn).sin())))
  })
}

// Rounds and clips a value, as a 16-bit recorder does.
pub fn record(value: F64) -> i16 { i16(value.round().to_int_clamped(-32_768, 32_767)) }

fn value_at(period: [F64], phase: F64) -> F64 {
  position = phase * F64(period_size)
  at = position.floor().to_int() else panic("the phase is between 0 and 1")
  before = period[at % period_size]
  before + (period[(at + 1) % period_size] - before) * (position - F64(at))
}

const sines: List<F64> = List.filled_by(period_size, i => (tau * F64(i) / F64(period_size)).sin())

// Adds up the harmonics of the pitch, and scales their peak to 1.
fn one_period(vowel: Vowel, top: Int) -> List<F64> {
  var period = List.filled(period_size, 0.0)
  for harmonic in 1..=top / vowel.pitch {
    (gain, shift) = response(vowel, F64(harmonic * vowel.pitch))
    (in_phase, ahead) = (gain * shift.cos(), gain * shift.sin())
    for i, edit value in period {
      value += in_phase * sines[harmonic * i % period_size]
        + ahead * sines[(harmonic * i + period_size / 4) % period_size]
    }
  }

  var peak = 0.0
  for value in period { peak = max(peak, value.abs()) }
  period.map(value => value / peak)
}

// Returns the gain and the phase shift of the vocal folds, the mouth and the lips at a frequency.
fn response(vowel: Vowel, frequency: F64) -> (F64, F64) {
  // Each is a center and a bandwidth. The first shapes the pulses of the vocal folds.
  var resonators: List<(Int, Int)> = [
    (vowel.pitch, 2 * vowel.pitch),
    (vowel.f1, 70),
    (vowel.f2, 100),
    (vowel.f3, 150),
  ]

  for n in 4..60 { resonators.push(((2 * n - 1) * vowel.spacing / 2, 60 * n)) }

  var gain = frequency, shift = 0.0
  for (center, bandwidth) in resonators {
    real = 1.0 - (frequency / F64(center)).powi(2)
    imaginary = frequency * F64(bandwidth) / F64(center * center)
    gain /= real.hypot(imaginary)
    shift -= imaginary.atan2(real)
  }

  (gain, shift)
}
