// Cuts a recording into overlapping frames, and screens out the silent and clipped ones.
//
// A frame starts at every hop, which is about 10 ms, and lasts for three hops.

part framing_lemmas

pub const hops_per_frame = 3

// The number of samples in a hop, for sample rates from 10 to 384 kHz.
pub type HopSize = Int where 100 <= it <= 3840

// A size on the scale of 16-bit samples.
pub type Amplitude = Int where 1 <= it <= 32_767

pub data Limits { silence: Amplitude, clipping: Amplitude }

pub type Quality = silent | clipped | audible

// Counts whole frames only, so the last few samples may be in none.
pub fn frame_count(sample_count: Size, hop_size: HopSize) -> Size {
  claim result == 0 or (result - 1 + hops_per_frame) * hop_size <= sample_count
  claim (result + hops_per_frame) * hop_size > sample_count

  max(sample_count / hop_size - (hops_per_frame - 1), 0)
}

pub spec fn frame_samples(samples: [i16], hop_size: Int, frame: Int) -> [i16] {
  samples[frame * hop_size..(frame + hops_per_frame) * hop_size]
}

pub spec fn is_clipped(samples: [i16], limit: Int) -> Bool {
  any sample in samples { sample >= limit or sample <= -limit }
}

// Says whether the samples' standard deviation is below the limit. That ignores a constant offset,
// which some microphones add and nobody hears.
pub spec fn is_silent(samples: [i16], limit: Int) -> Bool {
  size = samples.size
  size * sum_of_squares(samples) - samples.sum() * samples.sum() < size * size * limit * limit
}

spec fn sum_of_squares(samples: [i16]) -> Int { samples.sum(sample => Int(sample) * Int(sample)) }

pub spec fn quality_of(samples: [i16], limits: Limits) -> Quality {
  if is_clipped(samples, limits.clipping) { return :clipped }
  if is_silent(samples, limits.silence) { :silent } else { :audible }
}

// Returns the quality of each frame. It reads a sample once, though three frames share it.
pub fn screen(samples: [i16], hop_size: HopSize, limits: Limits) -> List<Quality> {
  claim result.size == frame_count(samples.size, hop_size)
  claim every frame, quality in result {
    quality == quality_of(frame_samples(samples, hop_size, frame), limits)
  }

  count = frame_count(samples.size, hop_size)
  if count == 0 { return [] }

  levels = measure_hops(samples, hop_size, limits.clipping)
  var qualities = List<Quality>()
  for frame in 0..count {
    level = levels[frame].plus(levels[frame + 1]).plus(levels[frame + 2])
    proof join_hops(samples, hop_size, frame, limits.clipping)
    prove level.describes(frame_samples(samples, hop_size, frame), limits.clipping)
    quality = level.quality(hops_per_frame * hop_size, limits.silence)
    proof quality_follows_level(
      level,
      frame_samples(samples, hop_size, frame),
      hops_per_frame * hop_size,
      limits,
    )
    qualities.push(quality)
  }

  qualities
}

type Level { sum: Int, squares: Int, is_clipped: Bool }

spec fn Level.describes(self, samples: [i16], clipping: Int) -> Bool {
  @sum == samples.sum()
    and @squares == sum_of_squares(samples)
    and @is_clipped == is_clipped(samples, clipping)
}

spec fn hop_samples(samples: [i16], hop_size: Int, hop: Int) -> [i16] {
  samples[hop * hop_size..(hop + 1) * hop_size]
}

fn measure_hops(samples: [i16], hop_size: HopSize, clipping: Amplitude) -> List<Level> {
  claim result.size == samples.size / hop_size
  claim every hop, level in result {
    level.describes(hop_samples(samples, hop_size, hop), clipping)
  }

  List.filled_by(samples.size / hop_size, hop => {
    measure(samples[hop * hop_size..(hop + 1) * hop_size], clipping)
  })
}

simd fn measure(hop: [i16], clipping: Amplitude) -> Level {
  require hop.size <= 3840
  claim result.describes(hop, clipping)

  var sum: i32 = 0, squares = 0, lowest: i16 = 0, highest: i16 = 0
  for sample in hop {
    sum += i32(sample)
    squares += Int(i32(sample) * i32(sample))
    lowest = min(lowest, sample)
    highest = max(highest, sample)
  }

  Level { sum, squares, is_clipped: highest >= clipping or lowest <= -clipping }
}

fn Level.plus(self, other: Level) -> Level {
  Level {
    sum: @sum + other.sum,
    squares: @squares + other.squares,
    is_clipped: @is_clipped or other.is_clipped,
  }
}

fn Level.quality(self, size: Int, silence: Amplitude) -> Quality {
  if @is_clipped { return :clipped }
  if size * @squares - @sum * @sum < size * size * silence * silence { :silent } else { :audible }
}
