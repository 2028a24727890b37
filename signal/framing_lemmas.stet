part of framing

// The block has `hop[start..end]` at its end, after any zeros.
proof fn add_block(
  before: RunningTotals,
  after: RunningTotals,
  block: Block,
  hop: [i16],
  start: Size,
  end: Size,
  clipping: Amplitude,
) {
  require start <= end <= min(hop.size, start + block_size)
  require every k in 0..block_size {
    block[k] == if end - block_size + k >= start { hop[end - block_size + k] } else { 0 }
  }

  require before.describes(hop[..start], clipping), after.has_added(before, block)
  claim after.describes(hop[..end], clipping)

  spec zeros = block_size - (end - start)
  prove block[zeros..] == hop[start..end]
  prove block[..zeros].sum() == 0 and sum_of_squares(block[..zeros]) == 0
  prove block.sum() == hop[start..end].sum()
  prove sum_of_squares(block) == sum_of_squares(hop[start..end])
  prove is_clipped(block, clipping) == is_clipped(hop[start..end], clipping)
  add_pairs(before, after, block, 16)
  prove after.reaches(clipping) == (before.reaches(clipping) or is_clipped(block, clipping))
  prove is_clipped(hop[..end], clipping)
    == (is_clipped(hop[..start], clipping) or is_clipped(hop[start..end], clipping))
}

proof fn add_pairs(before: RunningTotals, after: RunningTotals, block: Block, count: Size) {
  require count <= 16, after.has_added(before, block)
  claim after.sums[..count].sum() == before.sums[..count].sum() + block[..2 * count].sum()
  claim after.highs[..count].sum() * 65_536 + after.lows[..count].sum()
    == before.highs[..count].sum() * 65_536
      + before.lows[..count].sum()
      + sum_of_squares(block[..2 * count])

  if count > 0 { add_pairs(before, after, block, count - 1) }
}

pub proof fn totals_are_bounded(samples: [i16]) {
  claim samples.sum().abs() <= samples.size << 15
  claim 0 <= sum_of_squares(samples) <= samples.size << 30
}

proof fn power_is_not_negative(samples: [i16]) {
  claim power_of(samples) >= 0

  if samples.last() is some(last) {
    spec rest = samples[..samples.size - 1]
    power_is_not_negative(rest)
    gaps_are_squares(rest, last)

    // One more sample adds the squares of its distances from the others.
    prove power_of(samples) == power_of(rest) + squared_gaps(rest, last)
  }
}

// The sum of the squares of the samples' distances from a value.
spec fn squared_gaps(samples: [i16], value: Int) -> Int {
  sum_of_squares(samples) - 2 * value * samples.sum() + samples.size * value * value
}

proof fn gaps_are_squares(samples: [i16], value: Int) {
  claim squared_gaps(samples, value) >= 0

  if samples.last() is some(last) {
    spec rest = samples[..samples.size - 1]
    gaps_are_squares(rest, value)
  }
}

proof fn join_hops(samples: [i16], hop_size: HopSize, frame: Size, clipping: Int) {
  require (frame + hops_per_frame) * hop_size <= samples.size

  spec whole = frame_samples(samples, hop_size, frame)
  spec a = hop_samples(samples, hop_size, frame)
  spec b = hop_samples(samples, hop_size, frame + 1)
  spec c = hop_samples(samples, hop_size, frame + 2)
  claim whole.sum() == a.sum() + b.sum() + c.sum()
  claim sum_of_squares(whole) == sum_of_squares(a) + sum_of_squares(b) + sum_of_squares(c)
  claim is_clipped(whole, clipping)
    == (is_clipped(a, clipping) or is_clipped(b, clipping) or is_clipped(c, clipping))
}

proof fn quality_follows_level(level: Level, samples: [i16], size: Int, limits: Limits) {
  require level.describes(samples, limits.clipping), size == samples.size, level.fits(size)
  claim level.quality(size, limits.silence) == quality_of(samples, limits)
}

// If no frame of a run is clipped, then no sample that the run covers is.
pub proof fn run_is_unclipped(
  samples: [i16],
  hop_size: HopSize,
  first: Size,
  count: Int,
  limit: Int,
) {
  require count >= 1, (first + count - 1 + hops_per_frame) * hop_size <= samples.size
  require every frame in first..first + count {
    not is_clipped(frame_samples(samples, hop_size, frame), limit)
  }

  claim not is_clipped(
    samples[first * hop_size..(first + count - 1 + hops_per_frame) * hop_size],
    limit,
  )

  if count > 1 { run_is_unclipped(samples, hop_size, first, count - 1, limit) }
}
