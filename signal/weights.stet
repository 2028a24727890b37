// Works out the weights by which the resampler turns samples into steps.
import math { pi }
import parallel
import ./framing { HopSize }

// A step depends only on the samples that are less than this many steps from it.
pub const reach = 6

// So a sample between steps j and j + 1 adds to the steps from j - 5 to j + 6.
pub const span = 2 * reach

// Says whether these are, for each step of a hop, the first sample that's at or after the next
// step.
pub spec fn are_ends(ends: [u16], hop_size: Int) -> Bool {
  every j, end in ends {
    end <= hop_size and (end - 1) * ends.size < (j + 1) * hop_size <= end * ends.size
  }
}

// Returns each sample's weight in the steps that it adds to.
pub fn by_sample(hop_size: HopSize, ends: [u16]) -> List<[F32; span]> {
  require 100 <= ends.size <= hop_size, ends.size % 2 == 0
  proved require are_ends(ends, hop_size)
  claim result.size == hop_size

  count = ends.size
  pairs = parallel.filled_by(count / 2, i => Pair.new(2 * i, hop_size, count))
  var weights = List.filled(hop_size, [F32(0); span]), first: Size = 0
  for j, end in ends {
    for slot in 0..span {
      // A step of the hop before or after has the weights of the one at this hop's other end.
      step = j + slot - (reach - 1)
      hops = if step < 0 { 1 } else if step >= count { -1 } else { 0 }
      own = step + hops * count
      pair = pairs[own >> 1]
      shift = hops * hop_size - pair.first
      proof ends_within_pair(pair, own - own % 2, j, end, hops, hop_size, count)
      for sample in max(first, -shift)..Int(end) {
        weights[sample][slot] = pair.weights[sample + shift][own & 1]
      }
    }

    first = end
  }

  weights
}

// The weights of two steps in a row, for the samples from `first` on.
type Pair { first: Int, weights: List<[F32; 2]> }

// Says whether the pair at this step has a weight for the last sample that adds to it.
spec fn Pair.reaches(self, step: Int, hop_size: Int, steps_per_hop: Int) -> Bool {
  @first.abs() <= 4000 and (@first + @weights.size) * steps_per_hop >= (step + 1 + reach) * hop_size
}

proof fn ends_within_pair(
  pair: Pair,
  step: Int,
  j: Int,
  end: Int,
  hops: Int,
  hop_size: HopSize,
  count: Int,
) {
  require count > 0, pair.reaches(step, hop_size, count), (end - 1) * count < (j + 1) * hop_size
  require j + hops * count <= step + reach
  claim end + hops * hop_size <= pair.first + pair.weights.size
}

fn Pair.new(step: Size, hop_size: HopSize, steps_per_hop: Int) -> Pair {
  require step < steps_per_hop, 100 <= steps_per_hop <= hop_size
  claim result.reaches(step, hop_size, steps_per_hop)

  step_size = F64(hop_size) / F64(steps_per_hop)
  first = ((step - reach) * hop_size).floor_div(steps_per_hop) + 1
  end = ((step + 1 + reach) * hop_size).ceil_div(steps_per_hop)

  // A step's slope is the difference between the sound half a step after it and before it.
  before = low_pass(first, end, (F64(step) - 0.5) * step_size, step_size)
  between = low_pass(first, end, (F64(step) + 0.5) * step_size, step_size)
  after = low_pass(first, end, (F64(step) + 1.5) * step_size, step_size)
  weights =
    List.filled_by(end - first, i => [F32(between[i] - before[i]), F32(after[i] - between[i])])
  Pair { first, weights }
}

// Returns the weights of the samples `first..end` that give the sound at `center`, without the
// frequencies that are too high for steps of this size. They're a Hann-windowed sinc.
simd fn low_pass(first: Int, end: Int, center: F64, step_size: F64) -> List<F64> {
  require -4000 <= first <= end <= 8000
  claim result.size == end - first

  radius = F64(reach) - 0.5

  // With whole vectors of them, none is left to be worked out by itself.
  var weights = List.filled((end - first).round_up(8), 0.0)
  for at in 0..weights.size by 8 {
    var row = [F64(first + at); 8]
    for k in 0..8 {
      offset = (row[k] + F64(k) - center) / step_size
      sinc = if offset == 0.0 { 1.0 } else { (pi * offset).sin() / (pi * offset) }
      tapered = sinc * (1.0 + (pi * offset / radius).cos())
      row[k] = if offset.abs() >= radius { 0.0 } else { tapered }
    }

    weights[at..at + 8].copy_from(row)
  }

  weights.truncate(end - first)
  total = math.sum(weights)
  for edit weight in weights { weight /= total }
  weights
}
