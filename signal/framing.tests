import ../tests/waves

const limits = Limits { silence: 100, clipping: 32_000 }

// Its standard deviation is its amplitude.
fn buzz(size: Size, amplitude: Int, offset: Int = 0) -> List<i16> {
  waves.square(1, amplitude, size).map(sample => i16(offset - sample))
}

fn qualities(samples: [i16], hop_size: HopSize) -> List<Quality> {
  screen(samples, hop_size, limits).map(screening => screening.quality)
}

test frame_count {
  0, 100      => 0
  299, 100    => 0
  300, 100    => 1
  399, 100    => 1
  400, 100    => 2
  44_100, 441 => 98
}

test "a frame is silent just below the limit, whatever its offset" {
  offset = each(0, 20_000, -20_000)
  expect qualities(buzz(300, 99, offset), 100) == [:silent]
  expect qualities(buzz(300, 100, offset), 100) == [:audible]
}

test "one clipped sample spoils exactly the frames that hold it" {
  at = each(0, 99, 100, 299, 300, 450, 799, 800)
  var samples = buzz(850, 5000)
  samples[at] = each(32_000, -32_000, 32_767, -32_768)
  for frame, quality in qualities(samples, 100) {
    expect quality == if frame * 100 <= at < frame * 100 + 300 { :clipped } else { :audible }
  }
}

test "a sample just short of the limit isn't clipped" {
  expect qualities(buzz(300, 31_999), 100) == [:audible]
}

test "a signal that's stuck at full scale is clipped, and not silent" {
  expect qualities(List.filled(3 * 3840, i16(-32_768)), 3840) == [:clipped]
}

test "a hop's level is exact, whatever is left after its last whole block" {
  size = each(100, 127, 128, 129, 441, 3839, 3840)
  hop = List.filled_by(size, i => i16.wrap(i * i * 7919 + 32_768))
  expect measure(hop, 32_767) == Level {
    sum: hop.sum(sample => Int(sample)),
    squares: hop.sum(sample => Int(sample).pow(2)),
    is_clipped: true,
  }
}

test "the largest squares are added up exactly" {
  expect measure(List.filled(3840, i16(-32_768)), 32_767).squares == 3840 << 30
}
