// What the solver gives for one frame, without lanes, and the terms that tie the code to that.
part of solver

pub spec fn quality_of(frame: Frame) -> Quality {
  match frame {
    :silent => :silent
    :clipped => :clipped
    :unsolved | :good(_) => :audible
  }
}

// Says whether there's a frame for each hop, which is silent or clipped just when its samples are.
pub spec fn is_screened(
  frames: [Frame],
  samples: [i16],
  hop_size: HopSize,
  limits: Limits,
) -> Bool {
  frames.size == frame_count(samples.size, hop_size) and every i, frame in frames {
    quality_of(frame) == framing.quality_of(frame_samples(samples, hop_size, i), limits)
  }
}

// Says whether each frame is what its own samples give, when they're analyzed by themselves.
pub spec fn Solver.has_solved(self, frames: [Frame], samples: [i16]) -> Bool {
  frames.size == frame_count(samples.size, @hop_size())
    and every i, frame in frames { frame == @frame_of(frame_samples(samples, @hop_size(), i)) }
}

// This has no lanes, batches or cores, and sees no other samples.
pub spec fn Solver.frame_of(self, frame: [i16]) -> Frame {
  require frame.size == hops_per_frame * @hop_size()

  match framing.quality_of(frame, @limits) {
    :silent => :silent
    :clipped => :clipped
    :audible => if @picker.formants_in(@factors_of(frame)) is some(pair) {
      :good(pair)
    } else {
      :unsolved
    }
  }
}

spec fn Solver.factors_of(self, frame: [i16]) -> Quadratics {
  require frame.size == hops_per_frame * @hop_size()

  filter = @filter_of(frame) else return roots.no_factors()
  rough = roots.factors_of(filter)
  if not roots.is_doubtful(rough) { return rough }
  roots.quadratics_of(@precise_factors(frame, screening_of(frame)))
}

spec fn screening_of(frame: [i16]) -> Screening {
  require frame.size <= framing.max_frame_size

  proof framing.totals_are_bounded(frame)

  Screening { quality: :audible, sum: frame.sum(), squares: framing.sum_of_squares(frame) }
}

spec fn Solver.filter_of(self, frame: [i16]) -> [F32]? {
  require frame.size == hops_per_frame * @hop_size()

  screening = screening_of(frame)
  rough = @rough_fit_of(frame)
  if not @is_doubtful(screening, rough.sensitivity, rough.energy) { return rough.filter }
  if @rounded_filter(frame, screening) is some(filter) { filter[..] } else { none }
}

spec fn Solver.rough_fit_of(self, frame: [i16]) -> predictor.FrameFit {
  require frame.size == hops_per_frame * @hop_size()

  predictor.fit_of(@resampler.steps_of(frame), @window)
}

// Says whether these have the totals of a batch of frames at the start of the sound.
spec fn Solver.are_screenings(self, screenings: [Screening], sound: [i16]) -> Bool {
  @is_batch(screenings.size, sound)
    and every k, screening in screenings { screening.adds_up(frame_samples(sound, @hop_size(), k)) }
}

spec fn Solver.is_batch(self, count: Int, sound: [i16]) -> Bool {
  count <= frames_per_batch and (count + hops_per_frame - 1) * @hop_size() <= sound.size
}

// Says whether each audible frame's lane has its filter, or isn't `fitted` if it has none.
spec fn Solver.has_filters(
  self,
  filters: Filters,
  fitted: u32,
  sound: [i16],
  screenings: [Screening],
) -> Bool {
  @is_batch(screenings.size, sound) and every k, screening in screenings {
    if screening.quality is :audible {
      identical(
        @filter_of(frame_samples(sound, @hop_size(), k)),
        if has_lane(fitted, k) { column(filters, k) } else { none },
      )
    }
  }
}

// Says whether each audible frame's lane has its factors.
spec fn Solver.has_factors(self, factors: Factors, sound: [i16], screenings: [Screening]) -> Bool {
  @is_batch(screenings.size, sound) and every k, screening in screenings {
    if screening.quality is :audible {
      identical(factors.in_lane(k), @factors_of(frame_samples(sound, @hop_size(), k)))
    }
  }
}
