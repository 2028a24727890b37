// Cuts a recording into overlapping frames, and screens out the silent and clipped ones.
//
// A frame starts at every hop, which is about 10 ms, and lasts for three hops.

part framing_lemmas

import masks

pub const hops_per_frame = 3

// The number of samples in a hop, for sample rates from 10 to 384 kHz.
pub type HopSize = Int where 100 <= it <= max_hop_size

const max_hop_size = 3840
pub const max_frame_size = hops_per_frame * max_hop_size

// No list in Stet can hold more samples. A drill has the same limit, which lasts 23 years at
// 384 kHz and keeps positions from overflowing. It also bounds any count of frames or tries.
pub const max_samples = 1 << 48

// A size on the scale of 16-bit samples.
pub type Amplitude = Int where 1 <= it <= 32_767

// How loud a frame is, as `power_of` defines it.
pub type Power = Int where it >= 0

pub data Limits { silence: Amplitude, clipping: Amplitude }

pub type Quality = silent | clipped | audible

// Counts whole frames only, so the last few samples may be in none.
pub fn frame_count(sample_count: Size, hop_size: HopSize) -> Size {
  claim result == 0 or (result - 1 + hops_per_frame) * hop_size <= sample_count
  claim (result + hops_per_frame) * hop_size > sample_count

  max(sample_count / hop_size - (hops_per_frame - 1), 0)
}

pub spec fn frame_samples(samples: [i16], hop_size: Int, frame: Int) -> [i16] {
  samples[frame * hop_size..(frame + hops_per_frame) * hop_size]
}

pub spec fn is_clipped(samples: [i16], limit: Int) -> Bool {
  any sample in samples { sample >= limit or sample <= -limit }
}

// Says whether the samples' standard deviation is below the limit. That ignores a constant offset,
// which some microphones add and nobody hears.
pub spec fn is_silent(samples: [i16], limit: Int) -> Bool {
  power_of(samples) < samples.size * samples.size * limit * limit
}

pub spec fn sum_of_squares(samples: [i16]) -> Int {
  samples.sum(sample => Int(sample) * Int(sample))
}

// The samples' variance, times the square of their number. So a frame that's twice as loud as
// another, by its standard deviation, has exactly four times the power.
pub spec fn power_of(samples: [i16]) -> Int {
  samples.size * sum_of_squares(samples) - samples.sum() * samples.sum()
}

pub spec fn frame_powers(samples: [i16], hop_size: HopSize) -> [Int] {
  range_list(0, samples.size / hop_size - (hops_per_frame - 1))
    .map(frame => power_of(frame_samples(samples, hop_size, frame)))
}

pub spec fn quality_of(samples: [i16], limits: Limits) -> Quality {
  if is_clipped(samples, limits.clipping) { return :clipped }
  if is_silent(samples, limits.silence) { :silent } else { :audible }
}

// A frame's quality, and the sums of its samples and of their squares.
pub data Screening { quality: Quality, sum: Int, squares: Int }

pub spec fn Screening.adds_up(self, samples: [i16]) -> Bool {
  @sum == samples.sum() and @squares == sum_of_squares(samples)
}

// Works out the frame's power from its totals, without reading its samples again.
pub inline fn Screening.power(self, frame: [i16]) -> Power {
  require frame.size <= max_frame_size
  proved require @adds_up(frame)
  claim result == power_of(frame)

  proof power_is_not_negative(frame)
  frame.size * @squares - @sum * @sum
}

// Screens each frame. It reads a sample once, though three frames share it.
pub fn screen(samples: [i16], hop_size: HopSize, limits: Limits) -> List<Screening> {
  claim result.size == frame_count(samples.size, hop_size)
  claim every frame, screening in result {
    screening.quality == quality_of(frame_samples(samples, hop_size, frame), limits)
      and screening.adds_up(frame_samples(samples, hop_size, frame))
  }

  count = frame_count(samples.size, hop_size)
  if count == 0 { return [] }

  levels = measure_hops(samples, hop_size, limits.clipping)
  var screenings = List<Screening>()
  for frame in 0..count {
    level = levels[frame].plus(levels[frame + 1]).plus(levels[frame + 2])
    proof join_hops(samples, hop_size, frame, limits.clipping)
    quality = level.quality(hops_per_frame * hop_size, limits.silence)
    proof quality_follows_level(
      level,
      frame_samples(samples, hop_size, frame),
      hops_per_frame * hop_size,
      limits,
    )
    screenings.push(Screening { quality, sum: level.sum, squares: level.squares })
  }

  screenings
}

type Level { sum: Int, squares: Int, is_clipped: Bool }

spec fn Level.describes(self, samples: [i16], clipping: Int) -> Bool {
  @sum == samples.sum()
    and @squares == sum_of_squares(samples)
    and @is_clipped == is_clipped(samples, clipping)
}

// Says whether these could be the totals of that many samples, which are no more than a frame. A
// sample is at most 2^15 from zero.
spec fn Level.fits(self, size: Int) -> Bool {
  0 <= size <= max_frame_size and @sum.abs() <= size << 15 and 0 <= @squares <= size << 30
}

pub spec fn hop_samples(samples: [i16], hop_size: Int, hop: Int) -> [i16] {
  samples[hop * hop_size..(hop + 1) * hop_size]
}

fn measure_hops(samples: [i16], hop_size: HopSize, clipping: Amplitude) -> List<Level> {
  claim result.size == samples.size / hop_size
  claim every hop, level in result {
    level.describes(hop_samples(samples, hop_size, hop), clipping) and level.fits(hop_size)
  }

  List.filled_by(samples.size / hop_size, hop => {
    measure(samples[hop * hop_size..(hop + 1) * hop_size], clipping)
  })
}

// This many samples are measured at once.
const block_size = 32

// The processor's own prefetching stops at each page, so the samples this far on are asked for.
const read_ahead = 1024

type Block = [i16; block_size]

// Each of these is for its own part of a block. The low and the high 16 bits of the squares
// are added up separately, so that a hop's worth of them fits.
type RunningTotals {
  sums: [i32; 16] = [0; 16],
  lows: [i32; 16] = [0; 16],
  highs: [i32; 16] = [0; 16],
  lowest: Block = [0; block_size],
  highest: Block = [0; block_size],
}

simd fn measure(hop: [i16], clipping: Amplitude) -> Level {
  require block_size <= hop.size <= max_hop_size
  claim result.describes(hop, clipping) and result.fits(hop.size)

  var totals = RunningTotals {}, block: Block = [0; block_size]
  whole = (hop.size - 1) / block_size
  for i in 0..whole {
    // The totals cover the blocks so far.
    invariant totals.describes(hop[..i * block_size], clipping)

    for k in 0..block_size { block[k] = hop[i * block_size + k] }
    hop.prefetch(i * block_size + read_ahead)
    spec before = totals
    totals.add(block)
    proof add_block(before, totals, block, hop, i * block_size, (i + 1) * block_size, clipping)
  }

  // The last block overlaps the one before, whose samples are replaced by zeros.
  overlap = i16((whole + 1) * block_size - hop.size)
  for k in 0..block_size { block[k] = hop[hop.size - block_size + k] }
  for k in 0..block_size {
    block[k] = if i16(k) >= overlap { block[k] } else { 0 }
  }

  spec before = totals
  totals.add(block)
  proof add_block(before, totals, block, hop, whole * block_size, hop.size, clipping)
  proof totals_are_bounded(hop)
  totals.level(i16(clipping))
}

spec fn RunningTotals.squares(self) -> Int { @highs.sum() * 65_536 + @lows.sum() }

spec fn RunningTotals.reaches(self, limit: Int) -> Bool {
  any k in 0..block_size { @highest[k] >= limit or @lowest[k] <= -limit }
}

spec fn RunningTotals.describes(self, samples: [i16], clipping: Int) -> Bool {
  @sums.sum() == samples.sum()
    and @squares() == sum_of_squares(samples)
    and @reaches(clipping) == is_clipped(samples, clipping)
}

spec fn RunningTotals.has_added(self, before: RunningTotals, block: Block) -> Bool {
  (every k in 0..block_size {
    @lowest[k] == min(before.lowest[k], block[k])
      and @highest[k] == max(before.highest[k], block[k])
  })
    and (every k in 0..16 {
      @sums[k] == before.sums[k] + block[2 * k] + block[2 * k + 1]
        and @highs[k] * 65_536 + @lows[k]
          == before.highs[k] * 65_536
            + before.lows[k]
            + block[2 * k] * block[2 * k]
            + block[2 * k + 1] * block[2 * k + 1]
    })
}

inline fn RunningTotals.add(edit self, block: Block) {
  claim @has_added(old self, block)

  for k in 0..block_size { @lowest[k] = min(@lowest[k], block[k]) }
  for k in 0..block_size { @highest[k] = max(@highest[k], block[k]) }
  for k in 0..16 {
    (a, b) = (block[2 * k], block[2 * k + 1])
    @sums[k] += i32(a) + i32(b)

    // Two squares can add up to 2^31, which needs the bit that an i32 has for its sign.
    squares = u32.wrap(i32(a) * i32(a) +% i32(b) * i32(b))
    @lows[k] += i32(squares & 0xffff)
    @highs[k] += i32(squares >> 16)
  }
}

inline fn RunningTotals.level(self, limit: i16) -> Level {
  require limit > 0
  claim result.sum == @sums.sum() and result.squares == @squares()
  claim result.is_clipped == @reaches(limit)

  var sum: i32 = 0, squares = 0
  for k in 0..16 { sum += @sums[k] }
  for k in 0..16 { squares += Int(@highs[k]) * 65_536 + Int(@lows[k]) }
  clipped = masks.bitmask_x32(k => (@highest[k] >= limit) | (@lowest[k] <= -limit))
  Level { sum, squares, is_clipped: clipped != 0 }
}

inline fn Level.plus(self, other: Level) -> Level {
  Level {
    sum: @sum + other.sum,
    squares: @squares + other.squares,
    is_clipped: @is_clipped or other.is_clipped,
  }
}

fn Level.quality(self, size: Int, silence: Amplitude) -> Quality {
  proved require @fits(size)
  claim (result is :clipped) == @is_clipped

  // The longest frame's totals are small enough for the products below to fit.
  prove -(max_frame_size << 15) <= @sum <= max_frame_size << 15 and @squares <= max_frame_size << 30
  if @is_clipped { return :clipped }
  if size * @squares - @sum * @sum < size * size * silence * silence { :silent } else { :audible }
}
