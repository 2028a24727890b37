// Runs the audible frames of a recording through the vector code, a batch at a time.
import ./formants { Formants, Picker }
import ./framing { HopSize, Quality }
import ./lanes
import ./predictor { frames_per_batch }
import ./resampler { Resampler, StepCount }
import ./roots

// An unsolved frame was loud enough, but a vowel's resonances couldn't be found in it.
pub type Frame = silent | clipped | unsolved | good(Formants)

pub type Solver { resampler: Resampler, window: List<F32>, picker: Picker }

pub fn Solver.new(sample_rate: Int, hop_size: HopSize, steps_per_hop: StepCount) -> Solver {
  Solver {
    resampler: Resampler.new(hop_size, steps_per_hop),
    window: predictor.new_window(steps_per_hop),
    picker: Picker.new(F64(sample_rate * steps_per_hop) / F64(hop_size)),
  }
}

pub spec fn quality_of(frame: Frame) -> Quality {
  match frame {
    :silent => :silent
    :clipped => :clipped
    :unsolved | :good(_) => :audible
  }
}

// `qualities` has an item for each frame of the samples.
pub fn Solver.solve(self, samples: [i16], qualities: [Quality]) -> List<Frame> {
  claim result.size == qualities.size
  claim every i, frame in result { quality_of(frame) == qualities[i] }

  found = @find_formants(samples, qualities)
  List.filled_by(qualities.size, i => label(qualities[i], found[i]))
}

fn label(quality: Quality, found: Formants?) -> Frame {
  match quality {
    :silent => :silent
    :clipped => :clipped
    :audible => if found is some(pair) { :good(pair) } else { :unsolved }
  }
}

fn Solver.find_formants(self, samples: [i16], qualities: [Quality]) -> List<Formants?> {
  var found = List<Formants?>.filled(qualities.size, none)
  var steps = List.filled(@resampler.steps_per_hop, lanes.zeros)

  // Each batch starts at an audible frame, so a pause costs nothing here.
  var next: Size = 0
  while qualities[next..].find(:audible) is some(skipped) {
    decreases qualities.size - next

    first = next + skipped
    next = min(first + frames_per_batch, qualities.size)
    @resampler.run(samples[first * @resampler.hop_size..], edit steps)
    filters = predictor.fit(steps, @window)
    factors = roots.factorize(filters, audible_lanes(qualities[first..next]))
    peaks = @picker.pick(factors)
    for lane, edit pair in found[first..next] { pair = peaks.formants(lane) }
  }

  found
}

fn audible_lanes(batch: [Quality]) -> u32 {
  require batch.size <= lanes.count

  var mask: u32 = 0
  for lane, quality in batch { mask |= u32(quality is :audible) << lane }
  mask
}
