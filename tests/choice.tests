// Which stretch of an attempt is scored, if any.
import vowels { Analyzer, Settings, Target, Verdict }
import ./pulses

fn verdict_on(samples: [i16], f1: Int, f2: Int, settings: Settings = Settings {}) -> Verdict {
  (Analyzer.new(16_000, :low, settings).assess(samples, Target.new(f1, f2)).verdict) catch _ {
    panic("the rate and the target are valid")
  }
}

fn span_of(samples: [i16]) -> (Int, Int) {
  :scored(found, _) = verdict_on(samples, 403, 1210) else panic("the attempt is unclear")
  (found.start, found.end)
}

// Unless it's clipped, each of its frames is good, and has the amplitude as its loudness.
fn square(amplitude: Int, size: Size = 8000) -> List<i16> {
  List.filled_by(size, i => i16(if i % 40 < 20 { -amplitude } else { amplitude }))
}

fn zeros(size: Size) -> List<i16> { List.filled(size, i16(0)) }

test "a faint buzz isn't scored in place of a rough vowel" {
  var samples = pulses.buzz([600, 1300], 300.0, 3500)
  for i, sample in pulses.rough([270, 2290, 3010], 3000.0, 1500) { samples[16_000 + i] += sample }

  :scored(found, comparison) = verdict_on(samples, 270, 2290) else panic("the attempt is unclear")
  expect comparison.is_on_target
  expect 16_000 <= found.start and found.end <= 40_000
}

test "a stretch that's exactly a quarter as loud as the loudest stays in" {
  expect span_of(square(1000) + zeros(4000) + square(4000)) == (0, 3520)
}

// The second square's first frame begins with 160 zeros, and has the same formants.
test "a stretch that's any fainter is passed over" {
  expect span_of(square(1000) + zeros(4000) + square(4001)) == (11_840, 15_360)
}

test "a loud sound that's too short or clipped puts nothing out" {
  loud = each(square(20_000, 1600), square(32_000))
  expect span_of(square(1000) + zeros(4000) + loud) == (0, 3520)
}
