// Gives exactly the package's answers, one frame at a time. Where plain.stet says what's right to
// within a tolerance, this fixes each rounding, so that making the package faster changes no score.
// It shares no code and no constant with the package.
import math { pi, tau }
import ./plain

const order = 12

// `weights[s]` has the first sample that step s of a hop reads, and the weights from there on.
pub type Model { hop_size: Int, rate: F64, pub readonly weights: List<(Int, List<F32>)> }

pub fn Model.new(sample_rate: Int, steps_per_hop: Int) -> Model {
  hop_size = sample_rate / 100
  step_size = F64(hop_size) / F64(steps_per_hop)
  weights = List.filled_by(steps_per_hop, step => {
    pair = step - step % 2
    first = ((pair - 6) * hop_size).floor_div(steps_per_hop) + 1
    end = ((pair + 7) * hop_size).ceil_div(steps_per_hop)
    before = low_pass(first, end, (F64(step) - 0.5) * step_size, step_size)
    after = low_pass(first, end, (F64(step) + 0.5) * step_size, step_size)
    (first, List.filled_by(end - first, i => F32(after[i] - before[i])))
  })

  Model { hop_size, rate: F64(sample_rate * steps_per_hop) / F64(hop_size), weights }
}

fn low_pass(first: Int, end: Int, center: F64, step_size: F64) -> List<F64> {
  weights = List.filled_by(end - first, i => {
    offset = (F64(first + i) - center) / step_size
    if offset.abs() >= 5.5 { return 0.0 }
    sinc = if offset == 0.0 { 1.0 } else { (pi * offset).sin() / (pi * offset) }
    sinc * (1.0 + (pi * offset / 5.5).cos())
  })

  total = math.sum(weights)
  weights.map(weight => weight / total)
}

// Returns the two formants of a frame, which is three hops long.
pub fn Model.formants(self, frame: [i16], silence_level: Int) -> (Int, Int)? {
  if factorize(try @fit(frame, silence_level)) is some(factors) and not is_crowded(factors) {
    return @pick(factors)
  }

  // These are so near the true roots that the way they're found makes no difference.
  roots = try plain.roots([1.0] + try @precise_fit(frame, silence_level))
  var factors = roots.filter(z => z.im > 1e-6).map(z => (-2.0 * z.re, z.re * z.re + z.im * z.im))
  reals = roots.sorted_by(z => z.im.abs()).map(z => z.re)
  for i in 0..6 - factors.size {
    factors.push((-reals[2 * i] - reals[2 * i + 1], reals[2 * i] * reals[2 * i + 1]))
  }

  @pick(factors.map(((p, q)) => (F32(p), F32(q))))
}

fn Model.fit(self, frame: [i16], silence_level: Int) -> List<F32>? {
  (size, step_count) = (F64(frame.size), F64(3 * @weights.size - 12))
  squares = frame.sum(sample => Int(sample).pow(2))
  rough = autocorrelation(@resample(frame))
  if rough[0] > F32(squares) * F32(4e-5 * step_count / size)
      and rough[0] > F32(0.4 * F64(silence_level.pow(2)) * step_count)
      and levinson(rough) is some((filter, sensitivity))
      and sensitivity < 300.0 {
    return filter
  }

  (try @precise_fit(frame, silence_level)).map(coefficient => F32(coefficient))
}

fn Model.precise_fit(self, frame: [i16], silence_level: Int) -> List<F64>? {
  (size, step_count) = (F64(frame.size), F64(3 * @weights.size - 12))
  squares = frame.sum(sample => Int(sample).pow(2))
  mean = F64(frame.sum(sample => Int(sample))) / size
  steps = @precise_resample(frame, mean)
  if band_energy(steps) < 0.1 * F64(silence_level.pow(2)) * step_count { return none }

  precise = precise_autocorrelation(steps)
  if precise[0] < 4e-5 * (F64(squares) / size - mean * mean) * step_count { return none }
  precise_levinson(precise)
}

fn band_energy(steps: [F64]) -> F64 {
  var sound = List.filled(steps.size + 2, 0.0), energy = 0.0
  for i, step in steps {
    bend = if i == 0 { step } else { step - steps[i - 1] }
    sound[i + 2] = bend - 0.915 * sound[i] + 1.911 * sound[i + 1]
    energy += (sound[i + 2] * F64(hamming(i, steps.size))).powi(2)
  }

  energy
}

pub fn Model.resample(self, frame: [i16]) -> List<F32> {
  List.filled_by(3 * @weights.size - 12, i => {
    (first, weights) = @weights[(i + 6) % @weights.size]
    start = (i + 6) / @weights.size * @hop_size + first
    var sum = F32(0)
    for tap, weight in weights {
      if weight != 0.0 { sum = F32(frame[start + tap]).mul_add(weight, sum) }
    }

    sum
  })
}

fn hamming(i: Size, size: Size) -> F32 { F32(0.54 - 0.46 * (tau * F64(i) / F64(size - 1)).cos()) }

pub fn autocorrelation(signal: [F32]) -> List<F32> {
  windowed = List.filled_by(signal.size, i => signal[i] * hamming(i, signal.size))
  List.filled_by(order + 1, lag => {
    var sum = F32(0)
    for i in lag..windowed.size { sum = windowed[i].mul_add(windowed[i - lag], sum) }
    sum
  })
}

// Returns the filter's coefficients after the leading 1 and its sensitivity, or none if it isn't
// stable.
pub fn levinson(correlation: [F32]) -> (List<F32>, F32)? {
  var filter = List<F32>(), error = correlation[0] * 1.0001
  for m in 0..order {
    var sum = correlation[m + 1]
    for i in 0..m { sum = filter[i].mul_add(correlation[m - i], sum) }
    reflection = -sum / error
    if not (reflection.abs() < 1.0) { return none }

    error *= 1.0 - reflection * reflection
    filter = List.filled_by(m, i => reflection.mul_add(filter[m - 1 - i], filter[i]))
    filter.push(reflection)
  }

  var squares = F32(1)
  for coefficient in filter { squares = coefficient.mul_add(coefficient, squares) }
  (filter, squares * (correlation[0] / error))
}

// These three repeat the steps above in 64-bit floats.
pub fn Model.precise_resample(self, frame: [i16], mean: F64) -> List<F64> {
  List.filled_by(3 * @weights.size - 12, i => {
    (first, weights) = @weights[(i + 6) % @weights.size]
    start = (i + 6) / @weights.size * @hop_size + first

    // The samples between two steps are added up by themselves first.
    var shares = [0.0; 12], sum = 0.0
    for tap, weight in weights {
      if weight == 0.0 { continue }
      edit share = shares[(start + tap) * @weights.size / @hop_size - i]
      share = (F64(frame[start + tap]) - mean).mul_add(F64(weight), share)
    }

    for share in shares { sum += share }
    sum
  })
}

fn precise_autocorrelation(signal: [F64]) -> List<F64> {
  windowed = List.filled_by(signal.size, i => signal[i] * F64(hamming(i, signal.size)))
  List.filled_by(order + 1, lag => {
    var sum = 0.0
    for i in lag..windowed.size { sum = windowed[i].mul_add(windowed[i - lag], sum) }
    sum
  })
}

fn precise_levinson(correlation: [F64]) -> List<F64>? {
  var filter = List<F64>(), error = correlation[0] * 1.0001
  for m in 0..order {
    var sum = correlation[m + 1]
    for i in 0..m { sum += filter[i] * correlation[m - i] }
    reflection = -sum / error
    if not (reflection.abs() < 1.0) { return none }

    error *= 1.0 - reflection * reflection
    filter = List.filled_by(m, i => filter[i] + reflection * filter[m - 1 - i])
    filter.push(reflection)
  }

  filter
}

// Returns the p and the q of each factor z^2 + p z + q.
pub fn factorize(filter: [F32]) -> List<(F32, F32)>? {
  guesses = [
    tube(6, 0.5),
    with_real_roots(-0.8, 0.6),
    with_real_roots(0.2, 0.8),
    with_real_roots(-0.8, -0.2),
    tube(6, 0.15),
  ]

  for guess in guesses {
    var factors = copy guess
    for _ in 0..14 {
      var moved = F32(0)
      for i in 0..6 { correct(filter, i, edit factors, edit moved) }
      if moved < 0.001 { return factors }
    }
  }

  none
}

fn tube(count: Size, offset: F64) -> List<(F32, F32)> {
  List.filled_by(count, i => (F32(-1.8 * ((F64(i) + offset) / F64(count) * pi).cos()), F32(0.81)))
}

fn with_real_roots(low: F32, high: F32) -> List<(F32, F32)> {
  tube(5, 0.5) + [(-(low + high), low * high)]
}

fn correct(filter: [F32], i: Size, edit factors: [(F32, F32)], edit moved: F32) {
  (p, q) = factors[i]
  var a = F32(1), b = filter[0]
  for n in 1..order { (a, b) = ((-a).mul_add(p, b), (-a).mul_add(q, filter[n])) }

  (c, d) = others(factors, i)
  (g, h) = ((-c).mul_add(p, d), c * q)
  determinant = d.mul_add(g, c * h)
  (x, y) = (a.mul_add(d, -b * c), b.mul_add(g, a * h))
  size = x.abs() + y.abs()
  limit = 2.0 * size
  scale = 1.0 / if determinant.abs() > limit { determinant } else { limit.copysign(determinant) }
  factors[i] = (x.mul_add(scale, p), y.mul_add(scale, q))
  moved = size.mul_add(scale.abs(), moved)
}

fn others(factors: [(F32, F32)], i: Size) -> (F32, F32) {
  (p, q) = factors[i]
  var c = F32(0), d = F32(1)
  for offset in 1..6 {
    other = factors[(i + offset) % 6]
    (e, f) = (other.0 - p, other.1 - q)
    (c, d) = (c.mul_add((-e).mul_add(p, f), d * e), (-c).mul_add(e * q, d * f))
  }

  (c, d)
}

fn is_crowded(factors: [(F32, F32)]) -> Bool {
  for i, (p, q) in factors {
    (c, d) = others(factors, i)
    if d.mul_add((-c).mul_add(p, d), c * (c * q)).abs() <= 0.01 { return true }
  }

  false
}

fn Model.pick(self, factors: [(F32, F32)]) -> (Int, Int)? {
  max_cosine = F32((tau * 150.0 / @rate).cos())
  all = factors.map(((p, q)) => (-0.5 * p / q.sqrt(), q))
  candidates = all
    .filter(((cosine, q)) => q > @q_of(700.0) and -1.0 < cosine < max_cosine)
    .sorted_by(((cosine, _)) => -cosine)

  [first, second, ..] = candidates else return none
  if first.1 <= @q_of(400.0) or second.1 <= @q_of(400.0) { return none }

  low = candidates.filter(((cosine, _)) => cosine > F32((0.63 * pi).cos()))
  if low.count(((cosine, _)) => 1.5 * loss(factors, cosine) < loss(factors, second.0)) >= 3 {
    return none
  }

  if low.size < 3
      and all.any(
        ((cosine, q)) => second.0 < cosine < max_cosine and @q_of(1200.0) < q <= @q_of(700.0)
      ) {
    return none
  }

  (f1, f2) = (try @hertz(first.0), try @hertz(second.0))
  if 180 <= f1 <= 1200 and 500 <= f2 <= 3400 and f2 - f1 >= 100 { (f1, f2) } else { none }
}

fn loss(factors: [(F32, F32)], cosine: F32) -> F32 {
  var product = F32(1)
  for (p, q) in factors {
    real = (1.0 + q).mul_add(cosine, p)
    product *= real.mul_add(real, (1.0 - q) * (1.0 - q) * (-cosine).mul_add(cosine, 1.0))
  }

  product
}

fn Model.q_of(self, bandwidth: F64) -> F32 { F32((-tau * bandwidth / @rate).exp()) }

fn Model.hertz(self, cosine: F32) -> Int? { (cosine.acos() * F32(@rate / tau) + 0.5).to_int() }
