// Times an hour's drill, with a try every three seconds, in pieces of several sizes. It asks for
// the summary after each piece.
import vowels { Analyzer, Drill, Target }
import ../demo/synth { Vowel }

const seconds = 3600

fn main() {
  for sample_rate in [16_000, 48_000] {
    minute = one_minute(sample_rate)
    for piece_ms in [10, 100, 1000, 60_000] {
      var drill = Drill.new(Analyzer.new(sample_rate, :low), Target.new(280, 2250)), hits = 0
      began = Clock.monotonic()
      for _ in 0..seconds / 60 {
        for piece in minute.chunks(sample_rate * piece_ms / 1000) {
          _ = drill.add(piece)
          hits = drill.summary().hit_count
        }
      }

      took = Clock.monotonic() - began
      Console.print("{sample_rate} Hz in pieces of {piece_ms} ms: {hits} hits in {took}")
    }
  }
}

fn one_minute(sample_rate: Int) -> List<i16> {
  var samples = List<i16>()
  for i in 0..20 {
    samples += synth.say(Vowel { f1: 280 + 10 * i, f2: 2250, f3: 2950 }, sample_rate, 2000, i)
    samples += synth.hiss(20, sample_rate, 1000, i)
  }

  samples
}
