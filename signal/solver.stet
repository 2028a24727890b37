// Screens a recording's frames and runs the audible ones through the vector code, a batch at a
// time. The batches share nothing, so idle cores take some of them.
import ./formants { Formants, Peaks, Picker }
import ./framing { HopSize, Limits, Quality, Screening, frame_count, frame_samples, hops_per_frame }
import ./lanes
import ./predictor { frames_per_batch }
import ./refit
import ./resampler { Resampler, StepCount }
import ./roots

// An unsolved frame was loud enough, but a vowel's resonances couldn't be found in it.
pub type Frame = silent | clipped | unsolved | good(Formants)

pub type Solver { resampler: Resampler, window: List<F32>, picker: Picker }
  claim @window.size == @resampler.steps_per_frame()

pub fn Solver.hop_size(self) -> HopSize { @resampler.hop_size }

pub fn Solver.new(sample_rate: Int, hop_size: HopSize, steps_per_hop: StepCount) -> Solver {
  require 0 < sample_rate < 100 * (hop_size + 1), steps_per_hop <= hop_size
  claim result.hop_size() == hop_size

  Solver {
    resampler: Resampler.new(hop_size, steps_per_hop),
    window: predictor.new_window(steps_per_hop),
    picker: Picker.new(F64(sample_rate * steps_per_hop) / F64(hop_size)),
  }
}

pub spec fn quality_of(frame: Frame) -> Quality {
  match frame {
    :silent => :silent
    :clipped => :clipped
    :unsolved | :good(_) => :audible
  }
}

// Says whether there's a frame for each hop, which is silent or clipped just when its samples are.
pub spec fn is_screened(
  frames: [Frame],
  samples: [i16],
  hop_size: HopSize,
  limits: Limits,
) -> Bool {
  frames.size == frame_count(samples.size, hop_size) and every i, frame in frames {
    quality_of(frame) == framing.quality_of(frame_samples(samples, hop_size, i), limits)
  }
}

pub fn Solver.solve(self, samples: [i16], hop_size: HopSize, limits: Limits) -> List<Frame> {
  require hop_size == @hop_size()
  claim is_screened(result, samples, hop_size, limits)

  var frames = List<Frame>.filled(frame_count(samples.size, hop_size), :silent)
  frames.parallel_chunks(frames_per_batch, (first, edit batch) => {
    sound = samples[first * hop_size..]
    screenings =
      framing.screen(sound[..(batch.size + hops_per_frame - 1) * hop_size], hop_size, limits)
    peaks = @find_peaks(sound, screenings)
    for lane, edit frame in batch {
      frame = label(screenings[lane].quality, peaks.formants(lane))
    }
  })

  // Other cores wrote most of these. Asking for all at once is quicker than waiting for each.
  for i in 0..frames.size by 3 { frames.prefetch(i) }
  frames
}

// Solves the audible frames at the start of the sound.
fn Solver.find_peaks(self, sound: [i16], screenings: [Screening]) -> Peaks {
  require screenings.size <= frames_per_batch
  require (screenings.size + hops_per_frame - 1) * @hop_size() <= sound.size

  var wanted = audible_lanes(screenings)
  if wanted == 0 { return Peaks {} }

  var rows = [[F32(0); lanes.count]; resampler.max_steps]
  edit steps = rows[..@resampler.steps_per_hop]
  @resampler.run(sound, edit steps)
  var fit = predictor.fit(steps, @window)

  hop_size = @hop_size()
  for lane, screening in screenings {
    floor = refit.doubtful_energy(screening.squares, hops_per_frame * hop_size, @window.size)
    if screening.quality is not :audible { continue }
    if not refit.is_needed(fit.sensitivity[lane], fit.energy[lane], floor) { continue }

    frame = sound[lane * hop_size..(lane + hops_per_frame) * hop_size]
    if refit.fit(frame, screening, @resampler, @window) is some(filter) {
      for i, coefficient in filter { fit.filters[i][lane] = coefficient }
    } else {
      wanted &= ~(u32(1) << lane)
    }
  }

  @picker.pick(roots.factorize(fit.filters, wanted))
}

fn label(quality: Quality, found: Formants?) -> Frame {
  match quality {
    :silent => :silent
    :clipped => :clipped
    :audible => if found is some(pair) { :good(pair) } else { :unsolved }
  }
}

fn audible_lanes(batch: [Screening]) -> u32 {
  require batch.size <= lanes.count

  var mask: u32 = 0
  for lane, screening in batch { mask |= u32(screening.quality is :audible) << lane }
  mask
}
