// What the resampler gives for one hop, without lanes, and the lemmas that tie the code to that.
part of resampler

// Says whether the lanes have the steps of each whole frame at the start of the samples.
pub spec fn Resampler.has_frames(self, steps: [Row], samples: [i16]) -> Bool {
  steps.size == @steps_per_hop and every lane in 0..lanes.count - 2 {
    if (lane + hops_per_frame) * @hop_size <= samples.size {
      identical(steps_from(steps, lane), @steps_of(frame_samples(samples, @hop_size, lane)))
    }
  }
}

// The steps of the frame that starts in this lane, and goes on in the next two.
pub spec fn steps_from(steps: [Row], lane: Int) -> [F32] {
  require 0 <= lane < lanes.count - 2, steps.size >= span

  range_list(0, hops_per_frame * steps.size - span).map(i => step_from(steps, lane, i))
}

pub spec fn step_from(steps: [Row], lane: Int, i: Int) -> F32 {
  require 0 <= lane < lanes.count - 2

  size = steps.size
  if i < 0 or i >= 3 * size { return 0.0 }
  if i < size {
    steps[i][lane]
  } else if i < 2 * size {
    steps[i - size][lane + 1]
  } else {
    steps[i - 2 * size][lane + 2]
  }
}

// The steps of a frame, from its samples alone.
pub spec fn Resampler.steps_of(self, frame: [i16]) -> [F32] {
  require frame.size == hops_per_frame * @hop_size

  range_list(0, @steps_per_frame()).map(i => @frame_step(frame, i))
}

spec fn Resampler.frame_step(self, frame: [i16], i: Int) -> F32 {
  require frame.size == hops_per_frame * @hop_size

  (size, count) = (@hop_size, @steps_per_hop)
  if i < count {
    @step(frame[..size], frame[size..2 * size], i)
  } else if i < 2 * count {
    @step(frame[size..2 * size], frame[2 * size..], i - count)
  } else {
    @step(frame[2 * size..], [], i - 2 * count)
  }
}

// Row i of a hop's steps, which may reach into the next hop.
spec fn Resampler.step(self, hop: [i16], next: [i16], i: Int) -> F32 {
  @partial_step(hop, next, i, span)
}

// The same, when only the samples in the first `done` gaps between steps have been added to it.
spec fn Resampler.partial_step(self, hop: [i16], next: [i16], i: Int, done: Int) -> F32 {
  decreases done

  if done <= 0 { return 0.0 }

  before = @partial_step(hop, next, i, done - 1)
  j = i + done - 1
  if j < @steps_per_hop {
    @with_gap(before, hop, j, span - done)
  } else {
    @with_gap(before, next, j - @steps_per_hop, span - done)
  }
}

// Adds the samples between steps j and j + 1 to a sum, by their weights in this slot.
spec fn Resampler.with_gap(self, sum: F32, hop: [i16], j: Int, slot: Int) -> F32 {
  @with_samples(sum, hop, @gap_start(j), @gap_start(j + 1), slot)
}

spec fn Resampler.gap_start(self, j: Int) -> Int {
  if 0 < j <= @steps_per_hop { @ends[j - 1] } else { 0 }
}

spec fn Resampler.with_samples(self, sum: F32, hop: [i16], start: Int, end: Int, slot: Int) -> F32 {
  decreases end - start

  if not (0 <= start < end <= min(hop.size, @weights.size) and 0 <= slot < span) { return sum }
  F32(hop[end - 1]).mul_add(@weights[end - 1][slot], @with_samples(sum, hop, start, end - 1, slot))
}

// Says whether the ring has each lane's samples from `next` to `dealt`.
spec fn Ring.holds(self, samples: [i16], hop_size: HopSize) -> Bool {
  @next <= @dealt
    and @dealt % tile_size == 0
    and (lanes.count - 1) * hop_size + @dealt <= samples.size
    and every at in @next..@dealt {
      every k in 0..lanes.count { @rows[at % ring_size][k] == samples[k * hop_size + at] }
    }
}

// Says whether each lane has step i of its own hop.
spec fn Resampler.is_step(self, row: Row, samples: [i16], i: Int) -> Bool {
  samples.size >= (lanes.count + 1) * @hop_size
    and every k in 0..lanes.count { identical(row[k], @lane_step(samples, k, i, span)) }
}

spec fn Resampler.lane_step(self, samples: [i16], lane: Int, i: Int, done: Int) -> F32 {
  require 0 <= lane < lanes.count, samples.size >= (lanes.count + 1) * @hop_size

  @partial_step(
    hop_samples(samples, @hop_size, lane),
    hop_samples(samples, @hop_size, lane + 1),
    i,
    done,
  )
}

spec fn Resampler.has_steps(self, steps: [Row], samples: [i16], count: Int) -> Bool {
  count <= steps.size and every i in 0..count { @is_step(steps[i], samples, i) }
}

// The row that's finished by the samples after step j of this hop.
spec fn Resampler.finishing(self, hop: Int, j: Int) -> Int {
  (if hop == 0 { j } else { @steps_per_hop + j }) - (span - 1)
}

// Says whether the filter has got as far as step j of this hop.
spec fn Resampler.is_midway(
  self,
  samples: [i16],
  hop: Int,
  j: Int,
  ring: Ring,
  sums: Sums,
) -> Bool {
  samples.size >= (lanes.count + 1) * @hop_size
    and ring.next == @gap_start(j)
    and ring.holds(samples[if hop == 0 { 0 } else { @hop_size }..], @hop_size)
    and @has_sums(sums, samples, @finishing(hop, j), span - 1)
}

// Says whether the sums are those of the rows from `first` on, and the first has `done` gaps. The
// sums of other lanes' rows may be anything.
spec fn Resampler.has_sums(self, sums: Sums, samples: [i16], first: Int, done: Int) -> Bool {
  require samples.size >= (lanes.count + 1) * @hop_size

  every t in 0..span {
    every k in 0..lanes.count {
      if 0 <= first + t < @steps_per_hop {
        identical(sums[t][k], @lane_step(samples, k, first + t, done - t))
      }
    }
  }
}

spec fn Resampler.has_added(
  self,
  before: Sums,
  after: Sums,
  sound: [i16],
  start: Int,
  end: Int,
  low: Int,
  high: Int,
) -> Bool {
  sound.size >= lanes.count * @hop_size and 0 <= low and high <= span and every t in low..high {
    every k in 0..lanes.count {
      identical(
        after[t][k],
        @with_samples(before[t][k], hop_samples(sound, @hop_size, k), start, end, t),
      )
    }
  }
}

proof fn frames_are_resampled(resampler: Resampler, steps: [Row], samples: [i16], padded: [i16]) {
  require steps.size == resampler.steps_per_hop, resampler.has_steps(steps, padded, steps.size)
  require samples.is_prefix_of(padded), padded.size >= (lanes.count + 1) * resampler.hop_size
  claim resampler.has_frames(steps, samples)

  spec size = resampler.hop_size
  prove every lane in 0..lanes.count - 2 {
    if (lane + hops_per_frame) * size <= samples.size {
      identical(steps_from(steps, lane), resampler.steps_of(frame_samples(samples, size, lane)))
    }
  } by {
    frame_is_resampled(resampler, steps, padded, lane)
  }
}

proof fn frame_is_resampled(resampler: Resampler, steps: [Row], samples: [i16], lane: Size) {
  spec size = resampler.hop_size

  require steps.size == resampler.steps_per_hop, resampler.has_steps(steps, samples, steps.size)
  require lane < lanes.count - 2, samples.size >= (lanes.count + 1) * size

  spec frame = frame_samples(samples, size, lane)
  claim identical(steps_from(steps, lane), resampler.steps_of(frame))

  prove identical(frame[..size], hop_samples(samples, size, lane))
  prove identical(frame[size..2 * size], hop_samples(samples, size, lane + 1))
  prove identical(frame[2 * size..], hop_samples(samples, size, lane + 2))
  prove every i in 0..resampler.steps_per_frame() {
    identical(step_from(steps, lane, i), resampler.frame_step(frame, i))
  } by {
    stays_in_hop(
      resampler,
      frame[2 * size..],
      hop_samples(samples, size, lane + 3),
      i - 2 * steps.size,
      span,
    )
  }
}

// A frame's last steps don't reach the hop after it.
proof fn stays_in_hop(resampler: Resampler, hop: [i16], next: [i16], i: Int, done: Int) {
  require i + done <= resampler.steps_per_hop
  claim identical(
    resampler.partial_step(hop, next, i, done),
    resampler.partial_step(hop, [], i, done),
  )
  decreases done

  if done > 0 { stays_in_hop(resampler, hop, next, i, done - 1) }
}

proof fn gap_is_added(
  resampler: Resampler,
  samples: [i16],
  hop: Size,
  j: Size,
  low: Int,
  high: Int,
  before: Sums,
  after: Sums,
) {
  spec size = resampler.hop_size
  spec first = resampler.finishing(hop, j)

  require hop <= 1, j < resampler.steps_per_hop, samples.size >= (lanes.count + 1) * size
  require low <= max(-first, 0), high >= min(span, resampler.steps_per_hop - first)
  require resampler.has_sums(before, samples, first, span - 1)
  require resampler.has_added(
    before,
    after,
    samples[hop * size..],
    resampler.gap_start(j),
    resampler.gap_start(j + 1),
    low,
    high,
  )

  claim resampler.has_sums(after, samples, first, span)
}

proof fn gap_is_short(resampler: Resampler, j: Int) {
  require 0 <= j < resampler.steps_per_hop
  claim resampler.gap_start(j) <= resampler.gap_start(j + 1) <= resampler.gap_start(j) + max_gap
  claim resampler.gap_start(j + 1) <= resampler.hop_size
  claim if j < span {
    resampler.gap_start(j + 1) + 2 * tile_size <= resampler.hop_size
  }
}
