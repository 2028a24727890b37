// Compares the built code with the plain version on frames whose roots are arranged in every way.
// For a longer search, give it a number of filters.
import parallel
import random
import ../tests/agreement { FrameCounts }
import ../tests/aimed

fn main() {
  count = if Env.args() is [n] { n.to_int() else panic("usage: odd_filters [N]") } else { 200_000 }
  all_counts = parallel.filled_by(count, compare)
  wrong = List.filled_by(count, seed => seed).filter(seed => not all_counts[seed].wrong.is_empty())
  if not wrong.is_empty() {
    Console.print("{wrong.size} filters differ, starting with {wrong.first_items(5)}.")
    panic("the fast code differs from the plain version")
  }

  (both, at_a_limit) =
    (all_counts.sum(counts => counts.both), all_counts.sum(counts => counts.at_a_limit))
  Console.print("Both versions solved {both} frames. Only one solved {at_a_limit}, all at a limit.")
  if both < count / 10 { panic("too few frames were solved to show much") }
  if at_a_limit > both / 1000 { panic("too many frames were let off") }
}

fn compare(seed: Int) -> FrameCounts {
  var rng = random.new(seed)
  offset = if rng.below(2) == 0 { 0.0 } else { 60_000.0 * (rng.float() - 0.5) }
  frame = aimed.frame(aimed.any_factors(edit rng), offset) else return FrameCounts {}
  agreement.compare(frame, aimed.sample_rate, :low)
}
