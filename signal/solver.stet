// Screens a recording's frames and runs the audible ones through the vector code, a batch at a
// time. The batches share nothing, so idle cores take some of them.

part solver_fallback, solver_model

import parallel
import ./band
import ./complex_roots
import ./formants { Formants, Peaks, Picker }
import ./framing {
  HopSize, Limits, Power, Quality, Screening, frame_count, frame_samples, hops_per_frame,
}
import ./lanes { Lane, column, has_lane, without_lane }
import ./precise_predictor
import ./predictor { Filters, Fit, frames_per_batch, order }
import ./resampler { Resampler, StepCount }
import ./roots { Factorization, Factors, Quadratics }

// An unsolved frame was loud enough, but a vowel's resonances couldn't be found in it.
pub type Frame = silent | clipped | unsolved | good(Formants)

pub type Solver {
  pub readonly limits: Limits,
  resampler: Resampler,
  window: List<F32>,
  picker: Picker,
}
  claim @window.size == @resampler.steps_per_frame()

pub fn Solver.hop_size(self) -> HopSize { @resampler.hop_size }

pub fn Solver.new(
  sample_rate: Int,
  hop_size: HopSize,
  steps_per_hop: StepCount,
  limits: Limits,
) -> Solver {
  require 0 < sample_rate < 100 * (hop_size + 1), steps_per_hop <= hop_size
  claim result.hop_size() == hop_size and result.limits == limits

  Solver {
    limits,
    resampler: Resampler.new(hop_size, steps_per_hop),
    window: predictor.new_window(steps_per_hop),
    picker: Picker.new(F64(sample_rate * steps_per_hop) / F64(hop_size)),
  }
}

// The two lists have an item for each frame.
pub data Solution { frames: List<Frame>, powers: List<Power> }

pub fn Solver.solve(self, samples: [i16]) -> Solution {
  claim is_screened(result.frames, samples, @hop_size(), @limits)
  claim @has_solved(result.frames, samples)
  claim result.powers == framing.frame_powers(samples, @hop_size())

  hop_size = @hop_size()
  count = frame_count(samples.size, hop_size)
  var frames = List<Frame>.filled(count, :silent), powers = List<Power>.filled(count, 0)
  parallel.each_index(count.ceil_div(frames_per_batch), batch => {
    invariant every i in 0..min(batch * frames_per_batch, count) {
      frames[i] == @frame_of(frame_samples(samples, hop_size, i))
        and powers[i] == framing.power_of(frame_samples(samples, hop_size, i))
    }

    @solve_batch(
      samples[batch * frames_per_batch * hop_size..],
      edit frames.chunk_up_to(batch, frames_per_batch),
      edit powers.chunk_up_to(batch, frames_per_batch),
    )
  })

  // Other cores wrote most of these. Asking for all at once is quicker than waiting for each.
  for i in 0..count by 3 { frames.prefetch(i) }
  for i in 0..count by 8 { powers.prefetch(i) }
  Solution { frames, powers }
}

// Solves and measures the frames at the start of the sound.
fn Solver.solve_batch(self, sound: [i16], edit batch: [Frame], edit powers: [Power]) {
  require batch.size <= frames_per_batch,
    (batch.size + hops_per_frame - 1) * @hop_size() <= sound.size
  require powers.size == batch.size
  claim every lane, frame in batch { frame == @frame_of(frame_samples(sound, @hop_size(), lane)) }
  claim every lane, power in powers {
    power == framing.power_of(frame_samples(sound, @hop_size(), lane))
  }

  screened = sound[..(batch.size + hops_per_frame - 1) * @hop_size()]
  screenings = framing.screen(screened, @hop_size(), @limits)
  peaks = @find_peaks(sound, screenings)
  for lane, edit frame in batch {
    frame = label(screenings[lane].quality, peaks.formants(lane))
  }

  for lane, edit power in powers { power = screenings[lane].power(@frame_at(sound, lane)) }
}

// Solves the audible frames at the start of the sound.
fn Solver.find_peaks(self, sound: [i16], screenings: [Screening]) -> Peaks {
  proved require @are_screenings(screenings, sound)
  claim every lane, screening in screenings {
    if screening.quality is :audible {
      result.formants(lane)
        == @picker.formants_in(@factors_of(frame_samples(sound, @hop_size(), lane)))
    }
  }

  audible = audible_lanes(screenings)
  if audible == 0 { return Peaks {} }

  var rows = [[F32(0); lanes.count]; resampler.max_steps]
  edit steps = rows[..@resampler.steps_per_hop]
  @resampler.run(sound, edit steps)

  var fit = predictor.fit(steps, @window)
  fitted = @correct_filters(sound, screenings, audible, edit fit)

  var factors = roots.factorize(fit.filters, fitted)
  @correct_roots(sound, screenings, fit.filters, fitted, edit factors)
  @picker.pick(factors)
}

inline fn Solver.frame_at(self, sound: [i16], lane: Lane) -> [i16] {
  require (lane + hops_per_frame) * @hop_size() <= sound.size

  sound[lane * @hop_size()..(lane + hops_per_frame) * @hop_size()]
}

fn label(quality: Quality, found: Formants?) -> Frame {
  match quality {
    :silent => :silent
    :clipped => :clipped
    :audible => if found is some(pair) { :good(pair) } else { :unsolved }
  }
}

fn audible_lanes(batch: [Screening]) -> u32 {
  require batch.size <= lanes.count
  claim every lane, screening in batch { has_lane(result, lane) == (screening.quality is :audible) }

  var mask: u32 = 0
  for lane, screening in batch { mask |= u32(screening.quality is :audible) << lane }
  mask
}
