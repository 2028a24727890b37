// What the solver gives for one frame, without lanes.
part of solver

pub spec fn quality_of(frame: Frame) -> Quality {
  match frame {
    :silent => :silent
    :clipped => :clipped
    :unsolved | :good(_) => :audible
  }
}

// Says whether there's a frame for each hop, which is silent or clipped just when its samples are.
pub spec fn is_screened(
  frames: [Frame],
  samples: [i16],
  hop_size: HopSize,
  limits: Limits,
) -> Bool {
  frames.size == frame_count(samples.size, hop_size) and every i, frame in frames {
    quality_of(frame) == framing.quality_of(frame_samples(samples, hop_size, i), limits)
  }
}

// Says whether each frame is what its own samples give, when they're analyzed by themselves.
pub spec fn Solver.has_solved(self, frames: [Frame], samples: [i16]) -> Bool {
  frames.size == frame_count(samples.size, @hop_size())
    and every i, frame in frames { frame == @frame_of(frame_samples(samples, @hop_size(), i)) }
}

// This has no lanes, batches or cores, and sees no other samples.
pub spec fn Solver.frame_of(self, frame: [i16]) -> Frame {
  require frame.size == hops_per_frame * @hop_size()

  match framing.quality_of(frame, @limits) {
    :silent => :silent
    :clipped => :clipped
    :audible => if @picker.formants_in(@factors_of(frame)) is some(pair) {
      :good(pair)
    } else {
      :unsolved
    }
  }
}

spec fn Solver.factors_of(self, frame: [i16]) -> Quadratics {
  require frame.size == hops_per_frame * @hop_size()

  filter = @filter_of(frame) else return roots.no_factors()
  rough = roots.factors_of(filter)
  if not roots.is_doubtful(rough) { return rough }
  roots.quadratics_of(@factorize_precisely(frame, screening_of(frame)))
}

spec fn screening_of(frame: [i16]) -> Screening {
  require frame.size <= 11_520

  proof framing.totals_are_bounded(frame)

  Screening { quality: :audible, sum: frame.sum(), squares: framing.sum_of_squares(frame) }
}

spec fn Solver.filter_of(self, frame: [i16]) -> [F32]? {
  require frame.size == hops_per_frame * @hop_size()

  screening = screening_of(frame)
  rough = predictor.fit_of(@resampler.steps_of(frame), @window)
  floor = band.doubtful_energy(screening.squares, frame.size, @window.size, @limits.silence)
  if not refit.is_needed(rough.sensitivity, rough.energy, floor) { return rough.filter }
  if refit.fit(frame, screening, @resampler, @window, @limits.silence) is some(filter) {
    filter[..]
  } else {
    none
  }
}
