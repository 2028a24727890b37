// Lowers the sample rate to twice the highest frequency of interest, and takes the sound's slope.
// The slope has no constant offset, and undoes the way that a voice fades at high frequencies.
//
// Each lane takes one hop. Every hop becomes the same whole number of steps, so all the lanes use
// the same weights, whatever the ratio of the two rates.
import math { pi }
import ./framing { HopSize }
import ./lanes { Row }

// A step depends only on the samples that are less than this many steps from it.
pub const reach = 6

// This many steps are worked out together, so that they share the loads of their samples.
const group_size = 2

pub type StepCount = Int where 100 <= it <= 3840 and it % group_size == 0

pub type Resampler {
  pub readonly hop_size: HopSize,
  pub readonly steps_per_hop: StepCount,
  // The number of samples that are read on each side of a hop.
  margin: Size,
  groups: List<Group>,
}

// `first` is the row that the first weights apply to, counted from the start of the margin.
type Group { first: Size, weights: List<[F32; group_size]> }

pub fn Resampler.new(hop_size: HopSize, steps_per_hop: StepCount) -> Resampler {
  require steps_per_hop <= hop_size

  step_size = F64(hop_size) / F64(steps_per_hop)
  margin = (reach * hop_size).ceil_div(steps_per_hop)
  groups = List.filled_by(steps_per_hop / group_size, group => {
    step = group * group_size
    first = ((step - reach) * hop_size).floor_div(steps_per_hop) + 1
    end = ((step + group_size - 1 + reach) * hop_size).ceil_div(steps_per_hop)

    // A step's slope is the difference between the sound half a step after it and before it.
    var weights = List.filled(end - first, [F32(0); group_size])
    var before = low_pass(first, end, (F64(step) - 0.5) * step_size, step_size)
    for member in 0..group_size {
      after = low_pass(first, end, (F64(step + member) + 0.5) * step_size, step_size)
      for i, edit weight in weights { weight[member] = F32(after[i] - before[i]) }
      before = after
    }

    Group { first: first + margin, weights }
  })

  Resampler { hop_size, steps_per_hop, margin, groups }
}

// Returns the weights of the samples `first..end` that give the sound at `center`, without the
// frequencies that are too high for steps of this size. They're a Hann-windowed sinc.
fn low_pass(first: Int, end: Int, center: F64, step_size: F64) -> List<F64> {
  radius = F64(reach) - 0.5
  weights = List.filled_by(end - first, i => {
    offset = (F64(first + i) - center) / step_size
    if offset.abs() >= radius { return 0.0 }
    sinc = if offset == 0.0 { 1.0 } else { (pi * offset).sin() / (pi * offset) }
    sinc * (1.0 + (pi * offset / radius).cos())
  })

  total = math.sum(weights)
  weights.map(weight => weight / total)
}

// Returns the scratch space that `run` needs.
pub fn Resampler.new_scratch(self) -> List<Row> {
  List.filled((@hop_size + 2 * @margin).round_up(16), lanes.zeros)
}

// Resamples as many hops as there are lanes, starting at `first_hop`. Row i of `steps` gets step i
// of each. The sound before and after the recording is taken to be zero.
pub fn Resampler.run(
  self,
  samples: [i16],
  first_hop: Size,
  edit scratch: [Row],
  edit steps: [Row],
) {
  require steps.size == @steps_per_hop

  start = first_hop * @hop_size - @margin
  size = (lanes.count - 1) * @hop_size + scratch.size
  if start >= 0 and start + size <= samples.size {
    deal(samples[start..start + size], @hop_size, edit scratch)
  } else {
    deal(padded(samples, start, size), @hop_size, edit scratch)
  }

  filter(scratch, @groups, edit steps)
}

fn padded(samples: [i16], start: Int, size: Size) -> List<i16> {
  var out = List.filled(max(-start, 0), i16(0))
  out.extend(samples[max(start, 0)..].first_items(size - out.size))
  out.grow_to(size, 0)
  out
}

// Gives each lane its own hop, so that row i holds sample i of each.
simd fn deal(samples: [i16], hop_size: HopSize, edit rows: [Row]) {
  require samples.size == (lanes.count - 1) * hop_size + rows.size, rows.size % 16 == 0

  for block in 0..rows.size / 16 {
    for half in 0..2 {
      var tile = [[F32(0); 16]; 16]
      for lane in 0..16 {
        at = (half * 16 + lane) * hop_size + block * 16
        run = samples[at..at + 16]
        for i in 0..16 { tile[lane][i] = F32(run[i]) }
      }

      turned = interleave(interleave(interleave(interleave(tile))))
      for i in 0..16 {
        for lane in 0..16 { rows[block * 16 + i][half * 16 + lane] = turned[i][lane] }
      }
    }
  }
}

// Shuffles the top half of the rows into the bottom half. Doing that four times transposes them.
inline fn interleave(tile: [[F32; 16]; 16]) -> [[F32; 16]; 16] {
  var out = [[F32(0); 16]; 16]
  for i in 0..8 {
    for k in 0..16 {
      out[2 * i][k] = if k % 2 == 0 { tile[i][k / 2] } else { tile[i + 8][k / 2] }
    }

    for k in 0..16 {
      out[2 * i + 1][k] = if k % 2 == 0 { tile[i][8 + k / 2] } else { tile[i + 8][8 + k / 2] }
    }
  }

  out
}

simd fn filter(rows: [Row], groups: [Group], edit steps: [Row]) {
  require steps.size == groups.size * group_size

  for index, group in groups {
    var sums = [[F32(0); lanes.count]; group_size]
    taps = rows[group.first..group.first + group.weights.size]
    for i, weights in group.weights {
      for member in 0..group_size {
        for k in 0..lanes.count {
          sums[member][k] = taps[i][k].mul_add(weights[member], sums[member][k])
        }
      }
    }

    for member in 0..group_size {
      for k in 0..lanes.count { steps[index * group_size + member][k] = sums[member][k] }
    }
  }
}
