import ../tests/exact

// Returns the weights that aren't zero, each after its step and its sample.
fn listed(hop_size: HopSize, count: Int) -> List<(Int, Int, F32)> {
  ends = List.filled_by(count, j => u16(((j + 1) * hop_size).ceil_div(count)))
  var found = List<(Int, Int, F32)>()
  for sample, row in by_sample(hop_size, ends) {
    for slot, weight in row {
      step = sample * count / hop_size + slot - 5
      hops = step.floor_div(count)
      if weight != 0.0 {
        found.push((step - hops * count, sample - hops * hop_size, weight))
      }
    }
  }

  found.sorted_by(each => (each.0, each.1))
}

fn expect_model(hop_size: HopSize, count: Int) {
  var expected = List<(Int, Int, F32)>()
  for step, (first, row) in exact.Model.new(100 * hop_size, count).weights {
    for tap, weight in row {
      if weight != 0.0 { expected.push((step, first + tap, weight)) }
    }
  }

  expect listed(hop_size, count) == expected
}

test "the weights are exactly the model's" {
  expect_model(each(110, 111, 160, 220, 441, 480, 1000, 3840), each(100, 110))
}
