// Decides whether an attempt can be scored, and scores it.
import ../signal/formants { Formants }
import ../signal/framing { HopSize, Power, hops_per_frame }
import ../signal/solver { Frame }
import ./bark
import ./stretch { StretchFrames, is_held, is_steadiest }
import ./target { Comparison, Target }

// The part of an attempt that's scored, which is `samples[start..end]`.
pub data Stretch {
  start: Size,
  end: Size,
  // The mean over its frames, to the nearest Hz.
  formants: Formants,
  // The standard deviation of its frames' places on the vowel chart, in Bark. Less is steadier.
  wobble: F64,
}

// An exact number of Bark, in thousandths, which is written like 0.75.
pub type Barks = Decimal(3)
pub type WobbleLimit = Barks where 0.001 <= it <= 24

pub type Unclear =
  | too_few_good_frames
  | not_held  // There were enough good frames, but with gaps, jumps or too much wobble.

Unclear is Shown {
  fn text(self) -> Text {
    match self {
      :too_few_good_frames => "too little of the recording was a clear vowel"
      :not_held => "the vowel wasn't held steady for long enough"
    }
  }
}

pub type Verdict = scored(Stretch, Comparison) | unclear(Unclear)

// Says whether the two verdicts are the same, but for the first's stretch being `offset` later.
pub spec fn is_delayed(later: Verdict, verdict: Verdict, offset: Int) -> Bool {
  :scored(found, comparison) = verdict else return identical(later, verdict)
  later is :scored(moved, same)
    and moved.start == found.start + offset
    and moved.end == found.end + offset
    and identical(Stretch { ..moved, start: found.start, end: found.end }, found)
    and identical(same, comparison)
}

// Returns the same verdict, with its stretch this many samples later.
pub fn delayed(verdict: Verdict, offset: Size) -> Verdict {
  proved require if verdict is :scored(found, _) {
    found.start <= found.end <= (1 << 56) - 1 - offset
  }

  claim is_delayed(result, verdict, offset)

  :scored(found, comparison) = verdict else return verdict
  :scored(Stretch { ..found, start: found.start + offset, end: found.end + offset }, comparison)
}

// Says whether these are the mean formants of the frames, which are all good.
pub spec fn is_mean(mean: Formants, frames: [Frame]) -> Bool {
  is_within_half(mean.f1, frames.sum(frame => f1_of(frame)), frames.size)
    and is_within_half(mean.f2, frames.sum(frame => f2_of(frame)), frames.size)
}

// Says whether sum / count is at most a half from the mean, so a tie may go either way.
spec fn is_within_half(mean: Int, sum: Int, count: Int) -> Bool {
  2 * (mean * count - sum).abs() <= count
}

spec fn f1_of(frame: Frame) -> Int {
  if frame is :good(pair) { pair.f1 } else { 0 }
}

spec fn f2_of(frame: Frame) -> Int {
  if frame is :good(pair) { pair.f2 } else { 0 }
}

// Says whether this is the standard deviation of the frames' places on the chart, in Bark, apart
// from rounding.
pub spec fn is_wobble(wobble: F64, spread: Int, size: Int) -> Bool {
  opaque
  0 <= spread <= size * size * bark.max_squared_distance
    and 2 <= size <= stretch.max_frames
    and 0.0 <= wobble <= bark.max_distance
    and (wobble * wobble - F64(spread) / (F64(size) * F64(size)) / 1e6).abs() <= 1e-11
}

// Says whether the stretch runs from the first sample of the steadiest `size` frames to their last,
// and has their formants and their wobble.
pub spec fn is_exact(
  found: Stretch,
  frames: [Frame],
  powers: [Int],
  hop_size: HopSize,
  size: Int,
) -> Bool {
  require powers.size == frames.size, size >= 1

  first = found.start / hop_size
  found.start == first * hop_size
    and found.end == (first + size - 1 + hops_per_frame) * hop_size
    and is_steadiest(frames, powers, first, size)
    and is_mean(found.formants, frames[first..first + size])
    and is_wobble(found.wobble, stretch.spread(frames[first..first + size]), size)
}

// Says whether the frames' wobble is no more than the limit, with no rounding.
spec fn is_steady(frames: [Frame], limit: WobbleLimit) -> Bool {
  stretch.spread(frames) <= (frames.size * limit.units) * (frames.size * limit.units)
}

// Says whether there's no stretch, or the one that would be scored wobbles too much.
spec fn is_unclear(frames: [Frame], powers: [Int], size: Int, limit: WobbleLimit) -> Bool {
  require powers.size == frames.size, size >= 1

  (every first in 0..frames.size { not is_held(frames, first, size) })
    or any first in 0..frames.size {
      is_steadiest(frames, powers, first, size)
        and not is_steady(frames[first..first + size], limit)
    }
}

// Says whether this is the verdict that the frames call for.
pub spec fn is_fair(
  verdict: Verdict,
  frames: [Frame],
  powers: [Int],
  hop_size: HopSize,
  size: Int,
  limit: WobbleLimit,
  target: Target,
) -> Bool {
  require powers.size == frames.size, size >= 1

  match verdict {
    :scored(found, comparison) => is_exact(found, frames, powers, hop_size, size)
      and is_steady(frames[found.start / hop_size..found.start / hop_size + size], limit)
      and identical(comparison, target.compare(found.formants))
    :unclear(reason) => is_unclear(frames, powers, size, limit)
      and (reason is :too_few_good_frames) == (frames.count(frame => frame is :good(_)) < size)
  }
}

pub fn judge(
  frames: [Frame],
  powers: [Power],
  hop_size: HopSize,
  size: StretchFrames,
  limit: WobbleLimit,
  target: Target,
) -> Verdict {
  require powers.size == frames.size

  // A position has to be a Size, which is below 2^56. Half of that leaves room for the last frame.
  proved require frames.size * hop_size <= 1 << 55
  claim never panics
  claim terminates
  claim is_fair(result, frames, powers, hop_size, size, limit, target)
  claim if result is :scored(found, _) { found.wobble <= F64(limit.units) / 1000.0 + 1e-8 }

  best = stretch.steadiest(frames, powers, size) else {
    has_enough = frames.count(frame => frame is :good(_)) >= size
    return :unclear(if has_enough { :not_held } else { :too_few_good_frames })
  }

  // A stretch has enough good frames, so the reason can't be that there were too few.
  prove frames[best.first..best.first + size].count(frame => frame is :good(_)) == size

  // This compares whole numbers, so that a wobble of exactly the limit is scored.
  if best.spread > (size * limit.units) * (size * limit.units) { return :unclear(:not_held) }

  proof stretch.spread_is_bounded(frames[best.first..best.first + size])
  found = Stretch {
    start: best.first * hop_size,
    end: (best.first + size - 1 + hops_per_frame) * hop_size,
    formants: mean_formants(frames[best.first..best.first + size]),
    wobble: wobble_of(best.spread, size),
  }

  :scored(found, target.compare(found.formants))
}

fn wobble_of(spread: Int, size: StretchFrames) -> F64 {
  proved require 0 <= spread <= size * size * bark.max_squared_distance
  claim is_wobble(result, spread, size)

  F64(spread).sqrt() / F64(size * bark.unit)
}

fn mean_formants(frames: [Frame]) -> Formants {
  require frames.size > 0
  proved require frames.size <= stretch.max_frames, every frame in frames { frame is :good(_) }
  claim is_mean(result, frames)

  var f1 = 0, f2 = 0
  for frame in frames {
    :good(pair) = frame else panic("a stretch has only good frames")
    f1 += pair.f1
    f2 += pair.f2
  }

  Formants { f1: (f1 + frames.size / 2) / frames.size, f2: (f2 + frames.size / 2) / frames.size }
}
