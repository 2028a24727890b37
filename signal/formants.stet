// Picks a vowel's two lowest resonances, its formants, from the roots of a frame's filter.

part formants_model

import math { pi, tau }
import ./lanes { Lane, Row }
import ./roots { Factors, Quadratics, factor_count }

// These cover the vowels of adult voices, in Hz.
pub type FirstFormant = Int where 180 <= it <= 1200
pub type SecondFormant = Int where 500 <= it <= 3400

// F1 rises as the mouth opens. F2 rises as the tongue moves forward and the lips spread.
pub data Formants { f1: FirstFormant, f2: SecondFormant }

// Two roots that are nearer than this, in Hz, are one peak. A pure tone gives such a pair.
const min_separation = 100

// A root that's lower or broader than these shapes the voice as a whole, and is passed over.
const lowest_candidate = 150.0
const broadest_candidate = 700.0

// A formant has to be sharper than this. The gaps between the limits on candidates and those on
// formants are deliberate. A root in a gap leaves the frame unsolved, so a rounding error can never
// turn one pair of formants into another.
const broadest_formant = 400.0

// A mouth has three resonances in the lowest 63% of the band. A candidate there is low, and has a
// larger cosine than `min_low_cosine`.
const usual_low_count = 3
const min_low_cosine = F32((0.63 * pi).cos())

// A low candidate is stronger than F2 if it peaks at over this many times F2's power.
const stronger_ratio: F32 = 1.5

// A root below F2 is flattened if it's too broad to be a candidate, but sharper than this. One
// that's any broader is usual in a clean vowel.
const broadest_flattened = 1200.0

// Holds those limits in terms of a factor z^2 + p z + q, whose roots have a size of sqrt(q), and an
// angle whose cosine is -p / 2 sqrt(q).
pub type Picker {
  hertz_per_radian: F32,
  max_cosine: F32,
  min_flattened_q: F32,
  min_candidate_q: F32,
  min_formant_q: F32,
}

// `rate` is the filter's sample rate.
pub fn Picker.new(rate: F64) -> Picker {
  Picker {
    hertz_per_radian: F32(rate / tau),
    max_cosine: F32((tau * lowest_candidate / rate).cos()),
    min_flattened_q: F32((-tau * broadest_flattened / rate).exp()),
    min_candidate_q: F32((-tau * broadest_candidate / rate).exp()),
    min_formant_q: F32((-tau * broadest_formant / rate).exp()),
  }
}

// The lowest two resonances in each lane, in Hz. Both are 0 unless it has two that are sharp
// enough, and aren't in doubt.
pub data Peaks {
  f1: [u16; lanes.count] = [0; lanes.count],
  f2: [u16; lanes.count] = [0; lanes.count],
}

// Returns none if the lane is unsolved, or its resonances aren't those of a vowel.
pub fn Peaks.formants(self, lane: Size) -> Formants? {
  require lane < lanes.count

  formants_of(@f1[lane], @f2[lane])
}

pub simd fn Picker.pick(self, factors: Factors) -> Peaks {
  claim every k in 0..lanes.count { result.formants(k) == @formants_in(factors.in_lane(k)) }

  (first, second) = @lowest_two(factors)
  stronger_counts = @count_stronger(factors, second.cosine)
  (low_counts, flattened_counts) = @count_low_and_flattened(factors, second.cosine)
  var peaks = Peaks {}
  for k in 0..lanes.count {
    is_sharp = (first.q[k] > @min_formant_q) & (second.q[k] > @min_formant_q)
    is_in_doubt = may_be_tone(stronger_counts[k]) | may_be_f3(low_counts[k], flattened_counts[k])
    is_sure = is_sharp & (not is_in_doubt)
    (f1, f2) = (@hertz(first.cosine[k]), @hertz(second.cosine[k]))
    peaks.f1[k] = if is_sure { f1 } else { 0 }
    peaks.f2[k] = if is_sure { f2 } else { 0 }
  }

  peaks
}

// The rule for a tone. If the mouth's low resonances are all accounted for by candidates that are
// stronger than F2, then F2 may be a faint tone in the room.
inline fn may_be_tone(stronger_count: u32) -> Bool { stronger_count >= usual_low_count }

// The rule for a reflection. If a low resonance is missing, a root that a reflection has flattened
// may be the true F2, so that what was picked is F3.
inline fn may_be_f3(low_count: u32, flattened_count: u32) -> Bool {
  (low_count < usual_low_count) & (flattened_count > 0)
}

// Returns none unless these frequencies could be a vowel's.
pub fn formants_of(f1: Int, f2: Int) -> Formants? {
  pair = Formants { f1: try FirstFormant.of(f1), f2: try SecondFormant.of(f2) }
  if pair.f2 - pair.f1 >= min_separation { pair } else { none }
}

// No root is clamped, but the prover can't bound an arccosine. Neither end could be a formant.
inline fn Picker.hertz(self, cosine: F32) -> u16 {
  u16((cosine.acos() * @hertz_per_radian + 0.5).to_int_clamped(0, 65_535))
}

inline fn cosine_of(p: F32, q: F32) -> F32 { -0.5 * p / q.sqrt() }

inline fn Picker.is_candidate(self, cosine: F32, q: F32) -> Bool {
  (q > @min_candidate_q) & (cosine < @max_cosine)
}

inline fn Picker.is_low(self, cosine: F32, q: F32) -> Bool {
  @is_candidate(cosine, q) & (cosine > min_low_cosine)
}

inline fn Picker.is_flattened(self, cosine: F32, q: F32, f2_cosine: F32) -> Bool {
  (q > @min_flattened_q) & (q <= @min_candidate_q) & (cosine < @max_cosine) & (cosine > f2_cosine)
}

type Counts = [u32; lanes.count]

// One root in each lane. A lane that has none has a q of 0.
type Candidates { cosine: Row, q: Row }

inline fn Picker.lowest_two(self, factors: Factors) -> (Candidates, Candidates) {
  claim every k in 0..lanes.count {
    identical(
      (result.0.in_lane(k), result.1.in_lane(k)),
      @lowest_of(factors.in_lane(k), factor_count),
    )
  }

  // The lower a root is, the larger its cosine. A NaN fails every comparison, and so do real roots,
  // whose "cosine" is beyond 1 or -1.
  var first = Candidates { cosine: [-1.0; lanes.count], q: lanes.zeros }
  var second = first
  for i in 0..factor_count {
    for k in 0..lanes.count {
      q = factors.q[i][k]
      cosine = cosine_of(factors.p[i][k], q)
      is_candidate = @is_candidate(cosine, q)
      is_first = is_candidate & (cosine > first.cosine[k])
      is_in_two = is_candidate & (cosine > second.cosine[k])
      second.cosine[k] = if is_first {
        first.cosine[k]
      } else if is_in_two {
        cosine
      } else {
        second.cosine[k]
      }

      second.q[k] = if is_first { first.q[k] } else if is_in_two { q } else { second.q[k] }
      first.cosine[k] = if is_first { cosine } else { first.cosine[k] }
      first.q[k] = if is_first { q } else { first.q[k] }
    }
  }

  (first, second)
}

// Counts each lane's low candidates, and its flattened roots below F2.
inline fn Picker.count_low_and_flattened(
  self,
  factors: Factors,
  f2_cosines: Row,
) -> (Counts, Counts) {
  claim every k in 0..lanes.count {
    (Int(result.0[k]), Int(result.1[k]))
      == @low_and_flattened(factors.in_lane(k), f2_cosines[k], factor_count)
  }

  var low_counts: Counts = [0; lanes.count], flattened_counts = low_counts
  for i in 0..factor_count {
    for k in 0..lanes.count {
      q = factors.q[i][k]
      cosine = cosine_of(factors.p[i][k], q)
      low_counts[k] += u32(@is_low(cosine, q))
      flattened_counts[k] += u32(@is_flattened(cosine, q, f2_cosines[k]))
    }
  }

  (low_counts, flattened_counts)
}

// Counts each lane's low candidates that are stronger than F2.
inline fn Picker.count_stronger(self, factors: Factors, f2_cosines: Row) -> Counts {
  claim every k in 0..lanes.count {
    result[k] == @stronger_count(factors.in_lane(k), f2_cosines[k], factor_count)
  }

  f2_loss = losses(factors, f2_cosines)
  var stronger_counts: Counts = [0; lanes.count]
  for i in 0..factor_count {
    invariant every k in 0..lanes.count {
      stronger_counts[k] == @stronger_count(factors.in_lane(k), f2_cosines[k], i)
    }

    var cosines = lanes.zeros
    for k in 0..lanes.count { cosines[k] = cosine_of(factors.p[i][k], factors.q[i][k]) }
    loss = losses(factors, cosines)
    for k in 0..lanes.count {
      stronger_counts[k] += u32(
        @is_low(cosines[k], factors.q[i][k]) & (stronger_ratio * loss[k] < f2_loss[k])
      )
    }
  }

  stronger_counts
}

// Returns what each lane's filter divides a tone's power by, at the angle that has this cosine.
inline fn losses(factors: Factors, cosines: Row) -> Row {
  claim every k in 0..lanes.count {
    identical(result[k], loss_of(factors.in_lane(k), cosines[k], factor_count))
  }

  var loss = lanes.ones
  for i in 0..factor_count {
    invariant every k in 0..lanes.count {
      identical(loss[k], loss_of(factors.in_lane(k), cosines[k], i))
    }

    for k in 0..lanes.count {
      loss[k] *= factor_loss(factors.p[i][k], factors.q[i][k], cosines[k])
    }
  }

  loss
}

// The square of the size of z^2 + p z + q, where z is on the unit circle.
inline fn factor_loss(p: F32, q: F32, cosine: F32) -> F32 {
  real = (1.0 + q).mul_add(cosine, p)
  real.mul_add(real, (1.0 - q) * (1.0 - q) * (-cosine).mul_add(cosine, 1.0))
}
