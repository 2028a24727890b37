// Lowers the sample rate to twice the highest frequency of interest, and takes the sound's slope.
// The slope has no constant offset, and undoes the way that a voice fades at high frequencies.
//
// Each lane takes one hop. Every hop becomes the same whole number of steps, so all the lanes use
// the same weights, whatever the ratio of the two rates.

part resampler_model

import ./framing { HopSize, frame_samples, hop_samples, hops_per_frame }
import ./lanes { Row }
import ./weights { span }

pub const max_steps = 110

pub type StepCount = Int where 100 <= it <= max_steps and it % 2 == 0

pub type Resampler {
  pub readonly hop_size: HopSize,
  pub readonly steps_per_hop: StepCount,
  // For each sample of a hop, its weight in each step that it adds to.
  weights: List<[F32; span]>,
  // For each step of a hop, the first sample that's at or after the next step.
  ends: [u16; max_steps],
} where weights.size == hop_size
  claim weights.are_ends(@ends[..@steps_per_hop], @hop_size)

pub fn Resampler.new(hop_size: HopSize, steps_per_hop: StepCount) -> Resampler {
  require steps_per_hop <= hop_size
  claim result.hop_size == hop_size and result.steps_per_hop == steps_per_hop

  var ends = [u16(0); max_steps]
  for step in 0..steps_per_hop {
    ends[step] = u16(((step + 1) * hop_size).ceil_div(steps_per_hop))
  }

  Resampler {
    hop_size,
    steps_per_hop,
    weights: weights.by_sample(hop_size, ends[..steps_per_hop]),
    ends,
  }
}

// A frame leaves out the steps at each end, which depend on samples outside the frame.
pub fn Resampler.steps_per_frame(self) -> Size { hops_per_frame * @steps_per_hop - span }

// Resamples as many hops as there are lanes, from the start of the samples. Row i of `steps` gets
// step i + 6 of each, so its last rows reach into the next hop. The sound after the samples is
// taken to be zero.
pub fn Resampler.run(self, samples: [i16], edit steps: [Row]) {
  require steps.size == @steps_per_hop
  claim @has_frames(steps, samples)

  size = (lanes.count + 1) * @hop_size
  if samples.size >= size {
    @filter(samples, edit steps)
  } else {
    var padded = List.filled(size, i16(0))
    padded[..samples.size].copy_from(samples)
    @filter(padded, edit steps)
    proof frames_are_resampled(self, steps, samples, padded)
  }
}

// Returns the steps of one frame as `run` would, but in 64-bit floats. The samples' mean is taken
// off first, since the rounding of the weights would let a little of it through.
pub simd fn Resampler.run_precisely(self, frame: [i16], mean: F64) -> List<F64> {
  require frame.size == hops_per_frame * @hop_size
  claim result.size == @steps_per_frame()

  // For each step, what the samples between it and the next add to the steps that they reach.
  var shares = [[0.0; span]; hops_per_frame * max_steps]
  for hop in 0..hops_per_frame {
    samples = frame[hop * @hop_size..(hop + 1) * @hop_size]
    var next: Size = 0
    for j in 0..@steps_per_hop {
      var share = [0.0; span]
      end = Int(@ends[j])
      for at in next..end {
        sound = F64(samples[at]) - mean
        for t in 0..span { share[t] = sound.mul_add(F64(@weights[at][t]), share[t]) }
      }

      shares[hop * @steps_per_hop + j] = share
      next = end
    }
  }

  List.filled_by(@steps_per_frame(), i => {
    var sum = 0.0
    for t in 0..span { sum += shares[i + t][span - 1 - t] }
    sum
  })
}

// Samples are dealt to the lanes a few at a time, so that they never leave the nearest cache.
const tile_size = 8

// The most samples that lie between two steps, when a hop of 3840 makes only 100 steps.
const max_gap = 39

// This holds two tiles and a gap.
const ring_size = 64

// The samples from `next` to `dealt` of each lane's hop are waiting in `rows`.
type Ring { rows: [[i16; lanes.count]; ring_size], next: Size = 0, dealt: Size = 0 }

// The sums of the steps that the next sample adds to.
type Sums = [Row; span]

simd fn Resampler.filter(self, samples: [i16], edit steps: [Row]) {
  require samples.size >= (lanes.count + 1) * @hop_size, steps.size == @steps_per_hop
  claim @has_steps(steps, samples, steps.size)

  var ring = Ring { rows: [[0; lanes.count]; ring_size] }, sums = [[F32(0); lanes.count]; span]

  // The first 11 steps to finish began in the hop before, so they aren't this lane's. Most of the
  // work on them is skipped, as is most of that on the next lane's steps at the end.
  for j in 0..4 {
    // Each of these loops carries on where the last left off.
    invariant @is_midway(samples, 0, j, ring, sums)

    _ = @advance<8, span>(samples, 0, j, edit ring, edit sums)
  }

  for j in 4..8 { _ = @advance<4, span>(samples, 0, j, edit ring, edit sums) }

  for j in 8..@steps_per_hop {
    // All the steps that have finished, apart from those first 11, have been stored.
    invariant @is_midway(samples, 0, j, ring, sums) and @has_steps(steps, samples, j - (span - 1))

    finished = @advance<0, span>(samples, 0, j, edit ring, edit sums)
    if j >= span - 1 { store(finished, edit steps[j - (span - 1)]) }
  }

  (ring.next, ring.dealt) = (0, 0)
  done = @steps_per_hop - (span - 1)
  for j in 0..3 {
    store(@advance<0, 11>(samples, 1, j, edit ring, edit sums), edit steps[done + j])
  }

  for j in 3..7 {
    invariant @is_midway(samples, 1, j, ring, sums) and @has_steps(steps, samples, done + j)

    store(@advance<0, 8>(samples, 1, j, edit ring, edit sums), edit steps[done + j])
  }

  for j in 7..11 {
    store(@advance<0, 4>(samples, 1, j, edit ring, edit sums), edit steps[done + j])
  }
}

inline fn store(row: Row, edit out: Row) {
  claim identical(out, row)

  for k in 0..lanes.count { out[k] = row[k] }
}

// Adds the samples between steps j and j + 1 to `sums[low..high]`, from each lane's own hop or the
// one after it. That finishes the first sum, which is returned, and the others move down.
inline fn Resampler.advance<low, high>(
  self,
  samples: [i16],
  hop: Size,
  j: Size,
  edit ring: Ring,
  edit sums: Sums,
) -> Row {
  require j < @steps_per_hop, hop <= 1, samples.size >= (lanes.count + 1) * @hop_size

  spec finishing = @finishing(hop, j)
  proved require @is_midway(samples, hop, j, ring, sums), finishing < @steps_per_hop
  proved require low <= max(-finishing, 0), high >= min(span, @steps_per_hop - finishing)
  claim @is_midway(samples, hop, j + 1, ring, sums)
  claim if finishing >= 0 { @is_step(result, samples, finishing) }

  sound = samples[hop * @hop_size..]
  end = Int(@ends[j])

  // The ring has room for the samples of a gap, and the recording has a tile to spare after them.
  proof gap_is_short(self, j)
  ring.fill(sound, @hop_size, end)
  @add_gap<low, high>(sound, ring, end, edit sums)
  ring.next = end
  spec added = sums
  proof gap_is_added(self, samples, hop, j, low, high, old sums, added)
  shift(edit sums)
}

// Adds the ring's samples up to `end`.
inline fn Resampler.add_gap<low, high>(self, sound: [i16], ring: Ring, end: Size, edit sums: Sums) {
  proved require ring.holds(sound, @hop_size), sound.size >= lanes.count * @hop_size
  proved require ring.next <= end <= min(ring.dealt, @hop_size)
  claim @has_added(old sums, sums, sound, ring.next, end, low, high)

  // A guard inside this loop would keep the sums in memory.
  weights = @weights[..end]
  for at in ring.next..end {
    // Memory is idle here, so fetch the next batch, a cache line for each row of this one.
    sound.prefetch(lanes.count * (@hop_size + at))
    add_row<low, high>(ring.rows[at % ring_size], weights[at], edit sums)
  }
}

inline fn add_row<low, high>(row: [i16; lanes.count], weights: [F32; span], edit sums: Sums) {
  claim every t in low..high {
    every k in 0..lanes.count {
      identical(sums[t][k], F32(row[k]).mul_add(weights[t], (old sums)[t][k]))
    }
  }

  var sound = lanes.zeros
  for k in 0..lanes.count { sound[k] = F32(row[k]) }
  for t in low..high {
    for k in 0..lanes.count { sums[t][k] = sound[k].mul_add(weights[t], sums[t][k]) }
  }
}

// Returns the first sum, moves the others down and starts a new one.
inline fn shift(edit sums: Sums) -> Row {
  claim every k in 0..lanes.count {
    identical(result[k], (old sums)[0][k]) and identical(sums[span - 1][k], F32(0))
  }

  claim every t in 1..span {
    every k in 0..lanes.count { identical(sums[t - 1][k], (old sums)[t][k]) }
  }

  var finished = lanes.zeros
  store(sums[0], edit finished)
  for t in 0..span - 1 {
    for k in 0..lanes.count { sums[t][k] = sums[t + 1][k] }
  }

  for k in 0..lanes.count { sums[span - 1][k] = 0.0 }
  finished
}

// Deals samples until there's a tile of them to spare after `end`.
inline fn Ring.fill(edit self, samples: [i16], hop_size: HopSize, end: Size) {
  proved require @holds(samples, hop_size), end <= @next + max_gap
  proved require (lanes.count - 1) * hop_size + end + 2 * tile_size <= samples.size
  claim @holds(samples, hop_size) and @next == old @next and @dealt >= end

  while @dealt < end + tile_size {
    invariant @holds(samples, hop_size) and @next == old @next

    deal(samples[@dealt..], hop_size, @dealt & (ring_size - tile_size), edit @rows)
    @dealt += tile_size
  }
}

// Gives each lane its own hop, so that row `first + i` holds sample i of each.
inline fn deal(
  samples: [i16],
  hop_size: HopSize,
  first: Size,
  edit ring: [[i16; lanes.count]; ring_size],
) {
  require samples.size >= (lanes.count - 1) * hop_size + tile_size, first + tile_size <= ring_size
  claim every i in 0..tile_size {
    every k in 0..lanes.count { ring[first + i][k] == samples[k * hop_size + i] }
  }

  claim every row in 0..ring_size {
    first <= row < first + tile_size or ring[row] == (old ring)[row]
  }

  var tile = [[i16(0); lanes.count]; tile_size]
  for i in 0..tile_size {
    for quarter in 0..4 {
      start = (i + 8 * quarter) * hop_size
      run = samples[start..start + 8]
      for k in 0..8 { tile[i][8 * quarter + k] = run[k] }
    }
  }

  turned = interleave(interleave(interleave(tile)))
  for i in 0..tile_size {
    for k in 0..lanes.count { ring[first + i][k] = turned[i][k] }
  }
}

// Shuffles the top half of the rows into the bottom half. Doing that three times transposes each
// square of them.
inline fn interleave(tile: [[i16; 32]; 8]) -> [[i16; 32]; 8] {
  claim every row in 0..8 {
    every k in 0..32 {
      result[row][k] == tile[row / 2 + k % 2 * 4][k / 8 * 8 + row % 2 * 4 + k % 8 / 2]
    }
  }

  var out = [[i16(0); 32]; 8]
  for i in 0..4 {
    for half in 0..2 {
      for k in 0..32 {
        from = k / 8 * 8 + half * 4 + k % 8 / 2
        out[2 * i + half][k] = if k % 2 == 0 { tile[i][from] } else { tile[i + 4][from] }
      }
    }
  }

  out
}
