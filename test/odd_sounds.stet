// Compares the built code with the plain version on far more frames than the tests have time for.
// For a longer search, give it a number of recordings.
import parallel
import random
import vowels { Voice }
import ../tests/agreement { FrameCounts }
import ../tests/sounds { Kind }

fn main() {
  count = if Env.args() is [n] { n.to_int() else panic("usage: odd_sounds [N]") } else { 4000 }
  var both = 0, at_a_limit = 0
  for seed, counts in parallel.filled_by(count, compare) {
    if not counts.wrong.is_empty() { panic("frames {counts.wrong} of recording {seed} differ") }
    both += counts.both
    at_a_limit += counts.at_a_limit
  }

  Console.print("Both versions solved {both} frames. Only one solved {at_a_limit}, all at a limit.")
  if both < 5 * count { panic("too few frames were solved to show much") }
  if at_a_limit > both / 1000 { panic("too many frames were let off") }
}

fn compare(seed: Int) -> FrameCounts {
  var rng = random.new(seed)
  voice = Voice.all[rng.below(Voice.all.size)]
  rate = sounds.any_rate(voice, edit rng)
  agreement.compare(sounds.make(Kind.all[seed % Kind.all.size], rate, 330, edit rng), rate, voice)
}
