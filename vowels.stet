// Finds the resonances in a recorded vowel, and says how near it came to a target.

pub module

// No call of this package can crash the app, whatever the recording or the target.
must not panic

part drill, drill_lemmas, drill_promises

import ./feedback/misses
import ./feedback/splitting { Span, Splitter, TryFrames }
import ./feedback/stretch
import ./feedback/tally as tallies { Tally }
import ./feedback/target as targets
import ./feedback/verdict as verdicts
import ./signal/formants
import ./signal/framing { Limits, hops_per_frame, max_samples }
import ./signal/solver { Solution, Solver }

pub type Amplitude = framing.Amplitude
pub type HopSize = framing.HopSize
pub type StretchFrames = stretch.StretchFrames
pub type PauseFrames = splitting.PauseFrames
pub type Barks = verdicts.Barks
pub type WobbleLimit = verdicts.WobbleLimit

pub type FirstFormant = formants.FirstFormant
pub type SecondFormant = formants.SecondFormant
pub type Formants = formants.Formants
pub type Frame = solver.Frame

pub type Target = targets.Target
pub type InvalidTarget = targets.InvalidTarget
pub type Comparison = targets.Comparison
pub type Direction = targets.Direction
pub type Move = targets.Move
pub type Progress = targets.Progress

pub type Verdict = verdicts.Verdict
pub type Stretch = verdicts.Stretch
pub type Unclear = verdicts.Unclear

pub type Try = tallies.Try
pub type Summary = tallies.Summary
pub type AverageMiss = misses.AverageMiss

// A shorter throat spreads its resonances over a wider band, in Hz. `low` suits most men, and
// `high` most women.
pub table Voice | band: Int {
  low           | 5000
  high          | 5500
}

// The two levels are on the scale of the samples, where 32,767 is full.
pub data Settings {
  // A frame is silent if its samples' standard deviation is less. 100 is 50 dB below full scale.
  // It's unsolved if the part of its sound that's in the voice's band is less than half of this.
  silence_level: Amplitude = 100,
  // A frame is clipped if any sample is this far from zero. Some recorders clip short of full
  // scale.
  clipping_level: Amplitude = 32_000,
  // An attempt is scored on this many good frames in a row. 20 of them last about 220 ms.
  stretch_frames: StretchFrames = 20,
  // An attempt is unclear if its stretch's wobble is more than this many Bark.
  wobble_limit: WobbleLimit = 0.5,
  // In a drill, this many quiet frames end a try, whatever knocks are among them. 40 of them last
  // about 420 ms.
  pause_frames: PauseFrames = 40,
}

// This is the most that audio hardware commonly offers.
pub const max_sample_rate = 384_000

// A recording at less than `lowest` doesn't hold the voice's whole band.
pub data UnsupportedSampleRate { lowest: Int }

UnsupportedSampleRate is Shown {
  fn text(self) -> Text {
    "the sample rate has to be from {@lowest} to {max_sample_rate} Hz"
  }
}

const hops_per_second = 100

// Holds the filters for one sample rate and voice. Make it once, and use it for every attempt.
pub type Analyzer {
  // The number of samples from the start of one frame to the start of the next.
  pub readonly hop_size: HopSize,
  pub readonly settings: Settings,
  solver: Solver,
}
  claim @hop_size == @solver.hop_size()
  claim @solver.limits.silence == @settings.silence_level
  claim @solver.limits.clipping == @settings.clipping_level

pub fn Analyzer.new(sample_rate: Int, voice: Voice, settings: Settings = Settings {}) -> Analyzer
    fails UnsupportedSampleRate {
  claim succeeds == (2 * voice.band <= sample_rate <= max_sample_rate)
  claim if succeeds {
    result.hop_size == sample_rate / 100 and result.settings == settings
  }

  lowest = 2 * voice.band
  if not (lowest <= sample_rate <= max_sample_rate) { fail UnsupportedSampleRate { lowest } }

  hop_size = sample_rate / hops_per_second
  limits = Limits { silence: settings.silence_level, clipping: settings.clipping_level }
  Analyzer {
    hop_size,
    settings,
    solver: Solver.new(sample_rate, hop_size, lowest / hops_per_second, limits),
  }
}

// The number of samples in a frame, which lasts about 30 ms.
pub fn Analyzer.frame_size(self) -> Size {
  claim result == 3 * @hop_size

  hops_per_frame * @hop_size
}

// Analyzes a mono recording. Frame i is the `frame_size()` samples from `i * hop_size` on.
pub fn Analyzer.frames(self, samples: [i16]) -> List<Frame> {
  claim never panics
  claim terminates
  claim @is_screened(result, samples)
  claim @solver.has_solved(result, samples)

  solution = @solver.solve(samples)
  solution.frames
}

// The same samples make the same frame, wherever they are in whichever recording.
pub proof fn frame_depends_on_its_samples_alone(
  analyzer: Analyzer,
  first: [i16],
  i: Size,
  second: [i16],
  j: Size,
) {
  spec hop_size = analyzer.hop_size

  require (i + 3) * hop_size <= first.size, (j + 3) * hop_size <= second.size
  require first[i * hop_size..(i + 3) * hop_size] == second[j * hop_size..(j + 3) * hop_size]

  claim analyzer.frames(first)[i] == analyzer.frames(second)[j]
}

pub data Attempt { frames: List<Frame>, verdict: Verdict }

// Analyzes a mono recording of one attempt at a vowel, and scores it against the target.
pub fn Analyzer.assess(self, samples: [i16], target: Target) -> Attempt {
  spec loudness = framing.frame_powers(samples, @hop_size)

  claim never panics
  claim terminates
  claim @is_screened(result.frames, samples)
  claim result.frames == @frames(samples)
  claim verdicts.is_fair(
    result.verdict, result.frames, loudness, @hop_size, @settings.stretch_frames,
    @settings.wobble_limit, target,
  )

  // A drill's tries are judged by the same function.
  claim identical(result.verdict, @verdict_on(result.frames, loudness, target))

  // Whatever is scored can be played back, and not one sample of it is clipped.
  claim if result.verdict is :scored(found, _) {
    found.start < found.end <= samples.size
      and not framing.is_clipped(samples[found.start..found.end], @settings.clipping_level)
  }

  // Nobody is scored on a sound if another, which could have been, is over four times as loud.
  claim if result.verdict is :scored(found, _) {
    stretch.is_contender(result.frames, loudness, found.start / @hop_size, @settings.stretch_frames)
  }

  // Nobody is scored on a vowel that they didn't hold: no score shows a wobble beyond the limit.
  claim if result.verdict is :scored(found, _) {
    found.wobble <= F64(@settings.wobble_limit.units) / 1000.0 + 1e-8
  }

  Solution { frames, powers } = @solver.solve(samples)
  verdict = verdicts.judge(
    frames, powers, @hop_size, @settings.stretch_frames, @settings.wobble_limit, target,
  )
  proof if verdict is :scored(found, _) {
    first = found.start / @hop_size
    framing.run_is_unclipped(
      samples, @hop_size, first, @settings.stretch_frames, @settings.clipping_level,
    )
  }

  Attempt { frames, verdict }
}

spec fn Analyzer.is_screened(self, frames: [Frame], samples: [i16]) -> Bool {
  limits = Limits { silence: @settings.silence_level, clipping: @settings.clipping_level }
  solver.is_screened(frames, samples, @hop_size, limits)
}

spec fn Analyzer.verdict_on(
  self,
  frames: [Frame],
  powers: [framing.Power],
  target: Target,
) -> Verdict {
  require powers.size == frames.size, frames.size * @hop_size <= max_samples

  verdicts.judge(
    frames, powers, @hop_size, @settings.stretch_frames, @settings.wobble_limit, target,
  )
}
