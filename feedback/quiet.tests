import ../signal/formants { Formants }

const vowel = Frame.good(Formants { f1: 500, f2: 1500 })
const other_vowel = Frame.good(Formants { f1: 700, f2: 1500 })

// Says whether a frame is quiet after these others, when a stretch is three frames.
fn is_quiet_after(earlier: [(Frame, Power)], frame: Frame, power: Power) -> Bool {
  var gate = Gate.new(3)
  for (each_frame, each_power) in earlier { _ = gate.hear(each_frame, each_power) }
  gate.hear(frame, power)
}

fn held(powers: [Power]) -> List<(Frame, Power)> { powers.map(power => (vowel, power)) }

test "before any stretch, only a silent frame is quiet" {
  frame = each(Frame.silent, Frame.clipped, Frame.unsolved, vowel)
  expect is_quiet_after(held([6400, 6400]), frame, 1) == (frame is :silent)
}

test "under an eighth as loud as a stretch is quiet, and exactly an eighth isn't" {
  frame = each(Frame.unsolved, vowel)
  expect is_quiet_after(held([6400, 6400, 6400]), frame, 99)
  expect not is_quiet_after(held([6400, 6400, 6400]), frame, 100)
  expect is_quiet_after(held([6401, 6401, 6401]), frame, 100)
}

test "a clipped frame is never quiet" {
  expect not is_quiet_after(held([6400, 6400, 6400]), :clipped, 0)
}

test "a frame that isn't good, or a jump, keeps loud frames from being a stretch" {
  between = each(Frame.clipped, Frame.unsolved, other_vowel)
  expect not is_quiet_after(held([6400, 6400]) + [(between, 6400)] + held([6400, 6400]), vowel, 1)
}

test "the loudest stretch still counts after a silence and a softer one" {
  earlier = held([6400, 6400, 6400]) + [(Frame.silent, 0)] + held([200, 200, 200])
  expect is_quiet_after(earlier, vowel, 99)
}

type ShortStretch = Int where 2 <= it <= 7

test "the loudest stretch is as loud as its quietest frame" (powers: List<u8>, size: ShortStretch) {
  var gate = Gate.new(size), loudest = 0
  for i, power in powers {
    _ = gate.hear(vowel, power)
    if i + 1 >= size and powers[i + 1 - size..i + 1].min() is some(least) {
      loudest = max(loudest, least)
    }

    expect gate.loudest == loudest
  }
}
