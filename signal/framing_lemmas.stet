part of framing

proof fn join_hops(samples: [i16], hop_size: HopSize, frame: Size, clipping: Int) {
  require (frame + hops_per_frame) * hop_size <= samples.size

  spec whole = frame_samples(samples, hop_size, frame)
  spec a = hop_samples(samples, hop_size, frame)
  spec b = hop_samples(samples, hop_size, frame + 1)
  spec c = hop_samples(samples, hop_size, frame + 2)
  claim whole.sum() == a.sum() + b.sum() + c.sum()
  claim sum_of_squares(whole) == sum_of_squares(a) + sum_of_squares(b) + sum_of_squares(c)
  claim is_clipped(whole, clipping)
    == (is_clipped(a, clipping) or is_clipped(b, clipping) or is_clipped(c, clipping))
}

proof fn quality_follows_level(level: Level, samples: [i16], size: Int, limits: Limits) {
  require level.describes(samples, limits.clipping), size == samples.size
  claim level.quality(size, limits.silence) == quality_of(samples, limits)
}

// If no frame of a run is clipped, then no sample that the run covers is.
pub proof fn run_is_unclipped(
  samples: [i16],
  hop_size: HopSize,
  first: Size,
  count: Int,
  limit: Int,
) {
  require count >= 1, (first + count - 1 + hops_per_frame) * hop_size <= samples.size
  require every frame in first..first + count {
    not is_clipped(frame_samples(samples, hop_size, frame), limit)
  }

  claim not is_clipped(
    samples[first * hop_size..(first + count - 1 + hops_per_frame) * hop_size],
    limit,
  )

  if count > 1 { run_is_unclipped(samples, hop_size, first, count - 1, limit) }
}
