// Makes a frame whose filter has the roots that you choose. Sounds that are drawn at random hardly
// ever have the arrangements of roots that are hardest to find.
import math { pi, tau }
import random
import ../demo/synth
import ./plain

// The frames are for a `:low` voice at this rate, so there are two samples to a step.
pub const sample_rate = 20_000

const step_rate = 10_000.0
const step_count = 288

// The p and the q of z^2 + p z + q.
pub type Factor = (F64, F64)

pub fn resonance(frequency: F64, bandwidth: F64) -> Factor {
  radius = (-pi * bandwidth / step_rate).exp()
  (-2.0 * radius * (tau * frequency / step_rate).cos(), radius * radius)
}

pub fn real_roots(first: F64, second: F64) -> Factor { (-first - second, first * second) }

// Takes six factors. Returns none if their spectrum is too uneven for the fit's noise floor.
pub fn frame(factors: [Factor], offset: F64 = 0.0) -> List<i16>? {
  wanted = product(factors)

  // The noise floor pulls a fit away from the filter that made the sound, so this aims past it.
  var aim = copy wanted
  for _ in 0..30 {
    steps = ringing(aim)
    fitted = try plain.levinson(plain.autocorrelation(steps))
    misses = List.filled_by(wanted.size, i => wanted[i] - fitted[i])
    if misses.all(miss => miss.abs() < 1e-7) { return samples_of(steps, offset) }
    for i, miss in misses { aim[i] += miss }
  }

  none
}

// Returns the coefficients, starting with 1.
pub fn product(factors: [Factor]) -> List<F64> {
  var coefficients = List.filled(2 * factors.size + 1, 0.0)
  coefficients[0] = 1.0
  for (p, q) in factors {
    for i in reverse 2..coefficients.size {
      coefficients[i] += p * coefficients[i - 1] + q * coefficients[i - 2]
    }

    coefficients[1] += p
  }

  coefficients
}

// Returns the steps that are the filter's response to one click, once they're under the window.
fn ringing(filter: [F64]) -> List<F64> {
  click = 60
  var steps = List.filled(step_count, 0.0)
  steps[click] = 1.0
  for i in click + 1..step_count {
    for k in 1..filter.size { steps[i] -= filter[k] * steps[i - k] }
  }

  for i, edit step in steps {
    step /= 0.54 - 0.46 * (tau * F64(i) / F64(step_count - 1)).cos()
  }

  steps
}

// A step is the difference between two odd samples, provided that the even ones are all alike.
fn samples_of(steps: [F64], offset: F64) -> List<i16> {
  var wave = List.filled(600, 0.0), sum = 0.0, peak = 0.0
  for i, step in steps {
    sum += step
    wave[2 * i + 13] = sum
    peak = max(peak, sum.abs())
  }

  wave.map(value => synth.record(offset + (31_000.0 - offset.abs()) * value / peak))
}

// Returns a vowel's two resonances, and eight more roots that may be anywhere. Some of those are
// real or nearly so, and some crowd around others, at any distance down to none.
pub fn any_factors(edit rng: random.Rng) -> List<Factor> {
  var factors: List<Factor> = [
    resonance(150.0 + 1100.0 * rng.float(), 60.0 + 360.0 * rng.float()),
    resonance(450.0 + 3000.0 * rng.float(), 60.0 + 360.0 * rng.float()),
  ]

  while factors.size < 6 {
    (x, y) = (1.9 * rng.float() - 0.95, 1.9 * rng.float() - 0.95)
    (p, q) = factors[rng.below(factors.size)]
    gap = 0.2 * rng.float().powi(8)
    factors.push(match rng.below(5) {
      0 => real_roots(x, y)
      1 => (-2.0 * x, x * x + 0.02 * y * y)
      2 => (p + gap * x, q - gap * y.abs())
      else => resonance(5000.0 * rng.float(), 60.0 + 1500.0 * rng.float().powi(2))
    })
  }

  factors
}
