// Screens a recording's frames and runs the audible ones through the vector code, a batch at a
// time. The batches share nothing, so idle cores take some of them.

part solver_model

import parallel
import ./band
import ./formants { Formants, Peaks, Picker }
import ./framing {
  HopSize, Limits, Power, Quality, Screening, frame_count, frame_samples, hops_per_frame,
}
import ./lanes { Lane, column, has_lane, without_lane }
import ./predictor { Filters, Fit, frames_per_batch }
import ./refit
import ./resampler { Resampler, StepCount }
import ./roots { Factors, Quadratics }

// An unsolved frame was loud enough, but a vowel's resonances couldn't be found in it.
pub type Frame = silent | clipped | unsolved | good(Formants)

pub type Solver {
  pub readonly limits: Limits,
  resampler: Resampler,
  window: List<F32>,
  picker: Picker,
}
  claim @window.size == @resampler.steps_per_frame()

pub fn Solver.hop_size(self) -> HopSize { @resampler.hop_size }

pub fn Solver.new(
  sample_rate: Int,
  hop_size: HopSize,
  steps_per_hop: StepCount,
  limits: Limits,
) -> Solver {
  require 0 < sample_rate < 100 * (hop_size + 1), steps_per_hop <= hop_size
  claim result.hop_size() == hop_size and result.limits == limits

  Solver {
    limits,
    resampler: Resampler.new(hop_size, steps_per_hop),
    window: predictor.new_window(steps_per_hop),
    picker: Picker.new(F64(sample_rate * steps_per_hop) / F64(hop_size)),
  }
}

// The two lists have an item for each frame.
pub data Solution { frames: List<Frame>, powers: List<Power> }

pub fn Solver.solve(self, samples: [i16]) -> Solution {
  claim is_screened(result.frames, samples, @hop_size(), @limits)
  claim @has_solved(result.frames, samples)
  claim result.powers == framing.frame_powers(samples, @hop_size())

  hop_size = @hop_size()
  count = frame_count(samples.size, hop_size)
  var frames = List<Frame>.filled(count, :silent), powers = List<Power>.filled(count, 0)
  parallel.each_index(count.ceil_div(frames_per_batch), batch => {
    invariant every i in 0..min(batch * frames_per_batch, count) {
      frames[i] == @frame_of(frame_samples(samples, hop_size, i))
        and powers[i] == framing.power_of(frame_samples(samples, hop_size, i))
    }

    @solve_batch(
      samples[batch * frames_per_batch * hop_size..],
      edit frames.chunk_up_to(batch, frames_per_batch),
      edit powers.chunk_up_to(batch, frames_per_batch),
    )
  })

  // Other cores wrote most of these. Asking for all at once is quicker than waiting for each.
  for i in 0..count by 3 { frames.prefetch(i) }
  for i in 0..count by 8 { powers.prefetch(i) }
  Solution { frames, powers }
}

// Solves and measures the frames at the start of the sound.
fn Solver.solve_batch(self, sound: [i16], edit batch: [Frame], edit powers: [Power]) {
  require batch.size <= frames_per_batch,
    (batch.size + hops_per_frame - 1) * @hop_size() <= sound.size
  require powers.size == batch.size
  claim every lane, frame in batch { frame == @frame_of(frame_samples(sound, @hop_size(), lane)) }
  claim every lane, power in powers {
    power == framing.power_of(frame_samples(sound, @hop_size(), lane))
  }

  screened = sound[..(batch.size + hops_per_frame - 1) * @hop_size()]
  screenings = framing.screen(screened, @hop_size(), @limits)
  peaks = @find_peaks(sound, screenings)
  for lane, edit frame in batch {
    frame = label(screenings[lane].quality, peaks.formants(lane))
  }

  for lane, edit power in powers {
    power = screenings[lane].power(sound[lane * @hop_size()..(lane + hops_per_frame) * @hop_size()])
  }
}

// Solves the audible frames at the start of the sound.
fn Solver.find_peaks(self, sound: [i16], screenings: [Screening]) -> Peaks {
  require screenings.size <= frames_per_batch
  require (screenings.size + hops_per_frame - 1) * @hop_size() <= sound.size
  proved require every lane, screening in screenings {
    screening.adds_up(frame_samples(sound, @hop_size(), lane))
  }

  claim every lane, screening in screenings {
    if screening.quality is :audible {
      result.formants(lane)
        == @picker.formants_in(@factors_of(frame_samples(sound, @hop_size(), lane)))
    }
  }

  var wanted = audible_lanes(screenings)
  if wanted == 0 { return Peaks {} }

  var rows = [[F32(0); lanes.count]; resampler.max_steps]
  edit steps = rows[..@resampler.steps_per_hop]
  @resampler.run(sound, edit steps)
  var fit = predictor.fit(steps, @window)
  spec rough = fit

  // So far, each lane has the fit of its own frame's samples.
  prove every lane in 0..screenings.size {
    identical(
      rough.in_lane(lane),
      predictor.fit_of(@resampler.steps_of(frame_samples(sound, @hop_size(), lane)), @window),
    )
  }

  for lane, screening in screenings {
    invariant every k in lane..screenings.size {
      identical(fit.in_lane(k), rough.in_lane(k))
        and has_lane(wanted, k) == (screenings[k].quality is :audible)
    }

    invariant every k in 0..lane {
      if screenings[k].quality is :audible {
        identical(
          @filter_of(frame_samples(sound, @hop_size(), k)),
          if has_lane(wanted, k) { column(fit.filters, k) } else { none },
        )
      }
    }

    if screening.quality is not :audible { continue }

    frame = sound[lane * @hop_size()..(lane + hops_per_frame) * @hop_size()]
    if not @correct_filter(frame, screening, lane, edit fit) { wanted = without_lane(wanted, lane) }
  }

  @picker.pick(@find_roots(sound, screenings, fit.filters, wanted))
}

// Finds the roots of the wanted lanes' filters, and solves a frame by itself if they're in doubt.
inline fn Solver.find_roots(
  self,
  sound: [i16],
  screenings: [Screening],
  filters: Filters,
  wanted: u32,
) -> Factors {
  require screenings.size <= frames_per_batch
  require (screenings.size + hops_per_frame - 1) * @hop_size() <= sound.size
  proved require every k, screening in screenings {
    frame = frame_samples(sound, @hop_size(), k)
    screening.adds_up(frame)
      and if screening.quality is :audible {
        identical(@filter_of(frame), if has_lane(wanted, k) { column(filters, k) } else { none })
      }
  }

  claim every k, screening in screenings {
    if screening.quality is :audible {
      identical(result.in_lane(k), @factors_of(frame_samples(sound, @hop_size(), k)))
    }
  }

  var factors = roots.factorize(filters, wanted)
  doubtful = factors.doubtful_lanes()
  for lane, screening in screenings {
    invariant every k in lane..screenings.size {
      identical(factors.in_lane(k), roots.answer(filters, wanted, k))
    }

    invariant every k in 0..lane {
      if screenings[k].quality is :audible {
        identical(factors.in_lane(k), @factors_of(frame_samples(sound, @hop_size(), k)))
      }
    }

    if ((wanted & doubtful) >> lane) & 1 == 0 { continue }

    frame = sound[lane * @hop_size()..(lane + hops_per_frame) * @hop_size()]
    factors.set_lane(lane, @factorize_precisely(frame, screening))
  }

  factors
}

fn Solver.factorize_precisely(self, frame: [i16], screening: Screening) -> roots.Factorization {
  require frame.size == hops_per_frame * @hop_size()

  refit.factorize(frame, screening, @resampler, @window, @limits.silence)
    else roots.no_factorization
}

// Fits the lane's filter again if it needs that. Returns false if the frame has none.
inline fn Solver.correct_filter(
  self,
  frame: [i16],
  screening: Screening,
  lane: Lane,
  edit fit: Fit,
) -> Bool {
  require frame.size == hops_per_frame * @hop_size()
  proved require screening.quality is :audible, screening.adds_up(frame)
  proved require identical(fit.in_lane(lane), predictor.fit_of(@resampler.steps_of(frame), @window))
  claim identical(@filter_of(frame), if result { column(fit.filters, lane) } else { none })
  claim every k in 0..lanes.count { k == lane or identical(fit.in_lane(k), (old fit).in_lane(k)) }

  floor = band.doubtful_energy(screening.squares, frame.size, @window.size, @limits.silence)
  if not refit.is_needed(fit.sensitivity[lane], fit.energy[lane], floor) { return true }

  filter = refit.fit(frame, screening, @resampler, @window, @limits.silence) else return false
  for i, coefficient in filter { fit.filters[i][lane] = coefficient }
  true
}

fn label(quality: Quality, found: Formants?) -> Frame {
  match quality {
    :silent => :silent
    :clipped => :clipped
    :audible => if found is some(pair) { :good(pair) } else { :unsolved }
  }
}

fn audible_lanes(batch: [Screening]) -> u32 {
  require batch.size <= lanes.count
  claim every lane, screening in batch { has_lane(result, lane) == (screening.quality is :audible) }

  var mask: u32 = 0
  for lane, screening in batch { mask |= u32(screening.quality is :audible) << lane }
  mask
}
