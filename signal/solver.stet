// Screens a recording's frames and runs the audible ones through the vector code, a batch at a
// time. The batches share nothing, so idle cores take some of them.
import masks
import ./formants { Formants, Peaks, Picker }
import ./framing { HopSize, Limits, Quality, frame_count, frame_samples, hops_per_frame }
import ./lanes
import ./predictor { frames_per_batch }
import ./refit
import ./resampler { Resampler, StepCount }
import ./roots

// An unsolved frame was loud enough, but a vowel's resonances couldn't be found in it.
pub type Frame = silent | clipped | unsolved | good(Formants)

pub type Solver { resampler: Resampler, window: List<F32>, picker: Picker }

pub fn Solver.new(sample_rate: Int, hop_size: HopSize, steps_per_hop: StepCount) -> Solver {
  Solver {
    resampler: Resampler.new(hop_size, steps_per_hop),
    window: predictor.new_window(steps_per_hop),
    picker: Picker.new(F64(sample_rate * steps_per_hop) / F64(hop_size)),
  }
}

pub spec fn quality_of(frame: Frame) -> Quality {
  match frame {
    :silent => :silent
    :clipped => :clipped
    :unsolved | :good(_) => :audible
  }
}

// Says whether there's a frame for each hop, which is silent or clipped just when its samples are.
pub spec fn is_screened(
  frames: [Frame],
  samples: [i16],
  hop_size: HopSize,
  limits: Limits,
) -> Bool {
  frames.size == frame_count(samples.size, hop_size) and every i, frame in frames {
    quality_of(frame) == framing.quality_of(frame_samples(samples, hop_size, i), limits)
  }
}

pub fn Solver.solve(self, samples: [i16], hop_size: HopSize, limits: Limits) -> List<Frame> {
  require hop_size == @resampler.hop_size
  claim is_screened(result, samples, hop_size, limits)

  var frames = List<Frame>.filled(frame_count(samples.size, hop_size), :silent)
  frames.parallel_chunks(frames_per_batch, (first, edit batch) => {
    sound = samples[first * hop_size..]
    qualities =
      framing.screen(sound[..(batch.size + hops_per_frame - 1) * hop_size], hop_size, limits)
    peaks = @find_peaks(sound, audible_lanes(qualities))
    for lane, edit frame in batch { frame = label(qualities[lane], peaks.formants(lane)) }
  })

  // Other cores wrote most of these. Asking for all at once is quicker than waiting for each.
  for i in 0..frames.size by 3 { frames.prefetch(i) }
  frames
}

// Solves the frames at the start of the sound whose bit is set in `wanted`.
fn Solver.find_peaks(self, sound: [i16], wanted: u32) -> Peaks {
  if wanted == 0 { return Peaks {} }

  var rows = [[F32(0); lanes.count]; resampler.max_steps]
  edit steps = rows[..@resampler.steps_per_hop]
  @resampler.run(sound, edit steps)
  var fit = predictor.fit(steps, @window), solvable = wanted
  doubtful = wanted & masks.bitmask_x32(k => refit.is_needed(fit.sensitivity[k]))
  for lane in 0..frames_per_batch {
    if (doubtful >> lane) & 1 == 0 { continue }

    frame = sound[lane * @resampler.hop_size..(lane + hops_per_frame) * @resampler.hop_size]
    if refit.fit(frame, @resampler, @window) is some(filter) {
      for i, coefficient in filter { fit.filters[i][lane] = coefficient }
    } else {
      solvable &= ~(u32(1) << lane)
    }
  }

  @picker.pick(roots.factorize(fit.filters, solvable))
}

fn label(quality: Quality, found: Formants?) -> Frame {
  match quality {
    :silent => :silent
    :clipped => :clipped
    :audible => if found is some(pair) { :good(pair) } else { :unsolved }
  }
}

fn audible_lanes(batch: [Quality]) -> u32 {
  require batch.size <= lanes.count

  var mask: u32 = 0
  for lane, quality in batch { mask |= u32(quality is :audible) << lane }
  mask
}
