// The plain version, which the fast code is tested and timed against. It takes one frame at a time,
// in 64-bit floats, and finds complex roots where the fast code finds quadratic factors. It shares
// no code and no constant with the package, so that one slip can't change both.
import math { pi, tau }

const order = 12

pub data Resonance { frequency: F64, bandwidth: F64 }

// `share` says how much of a frame's sound is in the voice's band, and `power` how loud that part
// is. `poles` has all of the filter's roots, and `rate` is its sample rate.
pub data Analysis {
  share: F64,
  power: F64,
  resonances: List<Resonance>,
  poles: List<Complex> = [],
  rate: F64 = 10_000.0,
}

// Returns the lowest two resonances of a frame, which is three hops long. `steps_per_hop` is how
// many samples a hop is resampled to.
pub fn formants(frame: [i16], sample_rate: Int, steps_per_hop: Int) -> (F64, F64)? {
  analyze(frame, sample_rate, steps_per_hop).formants()
}

pub fn analyze(frame: [i16], sample_rate: Int, steps_per_hop: Int) -> Analysis {
  rate = F64(sample_rate * steps_per_hop) / F64(frame.size / 3)
  steps = resample(frame, steps_per_hop)
  correlation = autocorrelation(steps)
  poles = if levinson(correlation) is some(predictor) {
    roots(predictor) else panic("the plain version finds the roots of every stable filter")
  } else {
    []
  }

  Analysis {
    share: correlation[0] / F64(steps.size) / variance(frame),
    power: power(steps),
    resonances: poles.filter(root => root.im > 0.0).map(root => Resonance {
      frequency: root.im.atan2(root.re) * rate / tau,
      bandwidth: -root.size().ln() * rate / pi,
    }),
    poles,
    rate,
  }
}

// Picks the formants. A leeway eases each limit by as much as moving a root that many Hz could,
// which changes its bandwidth by twice as many. A negative one tightens them.
pub fn Analysis.formants(self, leeway: F64 = 0.0, silence_level: Int = 1) -> (F64, F64)? {
  if @share < 4e-5 * (1.0 - leeway / 10_000.0) { return none }
  if @power < 0.1 * F64(silence_level).powi(2) * (1.0 - leeway / 10_000.0) { return none }

  // It also matters whether a root that's too broad comes just before a sharp one or just after.
  broadest = 400.0 + 2.0 * leeway
  candidates = @resonances
    .filter(each => each.frequency > 150.0 + leeway and each.bandwidth < 700.0 - 2.0 * leeway)
    .sorted_by(each => each.frequency + if each.bandwidth >= broadest { leeway } else { 0.0 })

  [first, second, ..] = candidates else return none
  if first.bandwidth >= broadest or second.bandwidth >= broadest { return none }

  (f1, f2) = (first.frequency.round(), second.frequency.round())
  if not (180.0 - leeway <= f1 <= 1200.0 + leeway) { return none }
  if not (500.0 - leeway <= f2 <= 3400.0 + leeway) { return none }
  if f2 - f1 < 100.0 - leeway { return none }
  if @may_be_tone(second, leeway) or @may_be_f3(second, leeway) { return none }
  (first.frequency, second.frequency)
}

// A mouth has three resonances in the lowest 63% of the band, so a weaker fourth may not be its
// own.
fn Analysis.may_be_tone(self, second: Resonance, leeway: F64) -> Bool {
  height = @height(second, leeway)
  @low_resonances(-leeway).count(each => @height(each, -leeway) > 1.5 * height) >= 3
}

// If one of the three is missing, it may be a broad root that was passed over.
fn Analysis.may_be_f3(self, second: Resonance, leeway: F64) -> Bool {
  @low_resonances(leeway).size < 3 and @resonances.any(each => {
    150.0 + leeway < each.frequency < second.frequency - leeway
      and 700.0 - 2.0 * leeway <= each.bandwidth < 1200.0 - 2.0 * leeway
  })
}

fn Analysis.low_resonances(self, leeway: F64) -> List<Resonance> {
  @resonances.filter(each => {
    150.0 - leeway < each.frequency < 0.63 * @rate / 2.0 + leeway
      and each.bandwidth < 700.0 + 2.0 * leeway
  })
}

// The filter's gain in power at a resonance, if each root were `leeway` Hz nearer to it.
fn Analysis.height(self, peak: Resonance, leeway: F64) -> F64 {
  angle = tau * peak.frequency / @rate
  var gain = 1.0
  for pole in @poles {
    distance = pole.minus(Complex { re: angle.cos(), im: angle.sin() }).size()
    gain /= max(distance - tau * leeway / @rate, 0.0).powi(2)
  }

  gain
}

fn variance(frame: [i16]) -> F64 {
  mean = math.sum(frame.map(sample => F64(sample))) / F64(frame.size)
  math.sum(frame.map(sample => (F64(sample) - mean).powi(2))) / F64(frame.size)
}

// Adds up the steps through a high-pass filter, and returns the mean square under the window.
fn power(steps: [F64]) -> F64 {
  var ringing = [0.0, 0.0] + copy steps
  for i in 2..ringing.size {
    ringing[i] += 1.911 * ringing[i - 1] - 0.915 * ringing[i - 2]
  }

  sound = List.filled_by(steps.size, i => ringing[i + 2] - ringing[i + 1])
  math.sum(windowed(sound).map(value => value * value)) / F64(steps.size)
}

// Returns the slope of the sound at each step, apart from the six at each end.
pub fn resample(frame: [i16], steps_per_hop: Int) -> List<F64> {
  step = F64(frame.size) / F64(3 * steps_per_hop)
  List.filled_by(3 * steps_per_hop - 12, i => {
    interpolate(frame, (F64(i) + 6.5) * step, step)
      - interpolate(frame, (F64(i) + 5.5) * step, step)
  })
}

// Returns the sound at a position between samples, through a Hann-windowed sinc filter.
fn interpolate(frame: [i16], position: F64, step: F64) -> F64 {
  first = (position - 5.5 * step).ceil().to_int_clamped(0, frame.size)
  end = (position + 5.5 * step).ceil().to_int_clamped(0, frame.size)
  var sum = 0.0, weights = 0.0
  for n in first..end {
    x = pi * (F64(n) - position) / step
    weight = (if x == 0.0 { 1.0 } else { x.sin() / x }) * (1.0 + (x / 5.5).cos())
    sum += weight * F64(frame[n])
    weights += weight
  }

  sum / weights
}

fn windowed(signal: [F64]) -> List<F64> {
  List.filled_by(signal.size, i => {
    signal[i] * (0.54 - 0.46 * (tau * F64(i) / F64(signal.size - 1)).cos())
  })
}

pub fn autocorrelation(signal: [F64]) -> List<F64> {
  tapered = windowed(signal)
  List.filled_by(order + 1, lag => {
    var sum = 0.0
    for i in lag..tapered.size { sum += tapered[i] * tapered[i - lag] }
    if lag == 0 { sum * 1.0001 } else { sum }
  })
}

// Returns the filter's coefficients, starting with 1, or none if it isn't stable.
pub fn levinson(correlation: [F64]) -> List<F64>? {
  var filter: List<F64> = [1.0], error = correlation[0]
  for m in 1..correlation.size {
    var sum = 0.0
    for i, coefficient in filter { sum += coefficient * correlation[m - i] }
    reflection = -sum / error
    if not (reflection.abs() < 1.0) { return none }

    filter.push(0.0)
    filter = List.filled_by(m + 1, i => filter[i] + reflection * filter[m - i])
    error *= 1.0 - reflection * reflection
  }

  filter
}

pub data Complex { re: F64, im: F64 }

pub fn Complex.size(self) -> F64 { @re.hypot(@im) }
fn Complex.minus(self, z: Complex) -> Complex { Complex { re: @re - z.re, im: @im - z.im } }

fn Complex.times(self, z: Complex) -> Complex {
  Complex { re: @re * z.re - @im * z.im, im: @re * z.im + @im * z.re }
}

fn Complex.over(self, z: Complex) -> Complex {
  norm = z.re * z.re + z.im * z.im
  @times(Complex { re: z.re / norm, im: -z.im / norm })
}

// The Durand-Kerner method. The coefficients start with the highest power's, which is 1.
pub fn roots(polynomial: [F64]) -> List<Complex>? {
  degree = polynomial.size - 1
  var found = List.filled_by(degree, i => {
    angle = 0.3 + tau * F64(i) / F64(degree)
    Complex { re: 0.9 * angle.cos(), im: 0.9 * angle.sin() }
  })

  // Twelve equal roots, which a single click gives, take about 250 sweeps.
  for _ in 0..1000 {
    var moved = 0.0
    for i in 0..degree {
      z = found[i]
      var step = Complex { re: 0.0, im: 0.0 }
      for coefficient in polynomial {
        step = step.times(z)
        step.re += coefficient
      }

      for j, other in found {
        if j != i { step = step.over(z.minus(other)) }
      }

      found[i] = z.minus(step)
      moved += step.re.abs() + step.im.abs()
    }

    if moved < 1e-9 { return found }
  }

  none
}
