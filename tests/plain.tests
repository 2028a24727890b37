import ../demo/synth
import ./speakers

test "Levinson's recursion recovers a known filter" {
  // This is the autocorrelation of a process in which each value is half the last, plus noise.
  expect levinson([1.0, 0.5, 0.25]) == [1.0, -0.5, 0.0]
  expect levinson([0.0, 0.0, 0.0]) is none
}

test "the roots of (z - 0.5)(z^2 + 0.81) are found" {
  found = roots([1.0, -0.5, 0.81, -0.405]) else panic("it converges")
  for (re, im) in [(0.5, 0.0), (0.0, 0.9), (0.0, -0.9)] {
    expect found.any(root => root.minus(Complex { re, im }).size() < 1e-9)
  }
}

// A peak is drawn toward a harmonic of the pitch, and the nearest can be half the pitch away.
test "the resonances that a vowel was made with are found, to half of its pitch" {
  index = each(0..speakers.vowel_count)
  (vowel, steps_per_hop) = each((speakers.man(index), 100), (speakers.woman(index), 110))
  (f1, f2) = formants(synth.say(vowel, 16_000, 30), 16_000, steps_per_hop) else panic("unsolved")
  expect f1.is_near(F64(vowel.f1), F64(vowel.pitch) / 2.0)
  expect f2.is_near(F64(vowel.f2), F64(vowel.pitch) / 2.0)
}

test "twelve equal roots are found" {
  expect roots([1.0] + List.filled(12, 0.0)) is some(found)
    and found.all(root => root.size() < 1e-6)
}
