import random
import ../tests/plain

fn fit_steps(steps: [Row]) -> Filters { fit(steps, new_window(steps.size)).filters }

// Each lane gets noise that rings at a frequency of its own.
fn ringing_steps(count: Size, seed: Int) -> List<Row> {
  var rng = random.new(seed), steps = List.filled(count, lanes.zeros)
  for lane in 0..lanes.count {
    pull = 3.6 * rng.float() - 1.8
    for i in 2..count {
      steps[i][lane] = F32(pull) * steps[i - 1][lane] - 0.9 * steps[i - 2][lane] + F32(rng.normal())
    }
  }

  steps
}

test "each lane's filter is the plain version's, for its own three hops" (seed: u8) {
  size = each(100, 110)
  steps = ringing_steps(size, seed)
  filters = fit_steps(steps)
  for lane in 0..frames_per_batch {
    frame = List.filled_by(3 * size - 12, i => F64(steps[i % size][lane + i / size]))
    expected = plain.levinson(plain.autocorrelation(frame)) else panic("it's stable")
    for i in 0..order { expect F64(filters[i][lane]).is_near(expected[i + 1], 0.002) }
  }
}

test "a frame of zeros has no filter, and doesn't spoil its neighbors'" {
  var steps = ringing_steps(100, 1)
  for edit row in steps { row[4..7].fill(0.0) }
  filters = fit_steps(steps)
  for lane in 0..frames_per_batch { expect filters.all(row => row[lane].is_nan() == (lane == 4)) }
}

test "a lane whose filter would be unstable has none" {
  var correlation = [lanes.zeros; order + 1]
  correlation[0] = lanes.ones
  correlation[order][3] = 1.5
  filters = levinson(correlation).filters
  expect filters.all(row => row[3].is_nan() and row[2] == 0.0)
}
