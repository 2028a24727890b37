// The lanes work in 32-bit floats. The few frames that they could get wrong are solved again here,
// one at a time and in 64 bits, which takes over ten times as long.
part of solver

// In trials, rounding moved a root by up to 1 Hz for every 300 of sensitivity. A clean vowel seldom
// reaches that, but a few pure tones can have ten times as much.
const max_sensitivity: F32 = 300.0

// Says whether a lane's filter may be too far from the exact one, or its frame may have too little
// sound in the voice's band. A lane that has no filter is doubtful.
inline fn Solver.is_doubtful(self, screening: Screening, sensitivity: F32, energy: F32) -> Bool {
  frame_size = hops_per_frame * @hop_size()
  floor = band.doubtful_energy(screening.squares, frame_size, @window.size, @limits.silence)
  not ((sensitivity < max_sensitivity) & (energy > floor))
}

// Replaces each doubtful filter, and returns the lanes of the audible frames that then have one.
inline fn Solver.correct_filters(
  self,
  sound: [i16],
  screenings: [Screening],
  audible: u32,
  edit fit: Fit,
) -> u32 {
  proved require @are_screenings(screenings, sound)
  proved require every k, screening in screenings {
    has_lane(audible, k) == (screening.quality is :audible)
      and identical(fit.in_lane(k), @rough_fit_of(frame_samples(sound, @hop_size(), k)))
  }

  claim @has_filters(fit.filters, result, sound, screenings)

  var fitted = audible
  for lane, screening in screenings {
    invariant every k in lane..screenings.size {
      identical(fit.in_lane(k), (old fit).in_lane(k))
        and has_lane(fitted, k) == has_lane(audible, k)
    }

    invariant @has_filters(fit.filters, fitted, sound, screenings[..lane])

    if screening.quality is not :audible { continue }
    if not @is_doubtful(screening, fit.sensitivity[lane], fit.energy[lane]) { continue }

    if @rounded_filter(@frame_at(sound, lane), screening) is some(filter) {
      fit.set_filter(lane, filter)
    } else {
      fitted = without_lane(fitted, lane)
    }
  }

  fitted
}

// Replaces the roots of each fitted lane whose search got stuck, or whose roots are crowded.
inline fn Solver.correct_roots(
  self,
  sound: [i16],
  screenings: [Screening],
  filters: Filters,
  fitted: u32,
  edit factors: Factors,
) {
  proved require @are_screenings(screenings, sound),
    @has_filters(filters, fitted, sound, screenings)
  proved require every k in 0..lanes.count {
    identical(factors.in_lane(k), roots.answer(filters, fitted, k))
  }

  claim @has_factors(factors, sound, screenings)

  doubtful = fitted & factors.doubtful_lanes()
  for lane, screening in screenings {
    invariant every k in lane..screenings.size {
      identical(factors.in_lane(k), roots.answer(filters, fitted, k))
    }

    invariant @has_factors(factors, sound, screenings[..lane])

    if (doubtful >> lane) & 1 == 0 { continue }

    factors.set_lane(lane, @precise_factors(@frame_at(sound, lane), screening))
  }
}

// Returns the precise filter in the form that a lane holds.
fn Solver.rounded_filter(self, frame: [i16], screening: Screening) -> [F32; order]? {
  require frame.size == hops_per_frame * @hop_size()
  claim never panics
  claim terminates

  filter = try @precise_filter(frame, screening)
  var rounded = [F32(0); order]
  for i in 0..order { rounded[i] = F32(filter[i]) }
  rounded
}

fn Solver.precise_factors(self, frame: [i16], screening: Screening) -> Factorization {
  require frame.size == hops_per_frame * @hop_size()
  claim never panics
  claim terminates

  filter = @precise_filter(frame, screening) else return roots.no_factorization
  complex_roots.factorize(filter) else roots.no_factorization
}

// Returns the coefficients after the leading 1, or none if the frame has too little sound in the
// voice's band, or no stable filter.
fn Solver.precise_filter(self, frame: [i16], screening: Screening) -> [F64; order]? {
  require frame.size == hops_per_frame * @hop_size()

  mean = F64(screening.sum) / F64(frame.size)
  variance = F64(screening.squares) / F64(frame.size) - mean * mean
  steps = @resampler.run_precisely(frame, mean)
  if band.is_nearly_silent(steps, @window, @limits.silence) { return none }

  correlation = precise_predictor.autocorrelate(steps, @window)
  if band.is_drowned_out(correlation[0], variance, @window.size) { return none }
  precise_predictor.levinson(correlation)
}
