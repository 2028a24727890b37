// Times the package on a three-second attempt, against the plain version's analysis of its frames.
import vowels { Analyzer, Target }
import extra/timing
import ../demo/synth
import ../tests/plain
import ../tests/speakers

fn main() {
  for sample_rate in [16_000, 48_000] {
    analyzer = Analyzer.new(sample_rate, :high)
    target = Target.new(310, 2790)
    attempts = timing.inputs(
      List.filled_by(speakers.vowel_count, i => synth.say(speakers.woman(i), sample_rate, 3000))
    )
    report = timing.run((edit bench) => {
      bench.time("plain", attempts, samples => plain_frames(samples, sample_rate))
      bench.time("assess", attempts, samples => analyzer.assess(samples, target).frames)
    })

    Console.print("298 frames at {sample_rate} Hz\n{report.comparison_text("plain")}")
  }
}

fn plain_frames(samples: [i16], sample_rate: Int) -> List<(F64, F64)?> {
  hop_size = sample_rate / 100
  List.filled_by(samples.size / hop_size - 2, i => {
    plain.formants(samples[i * hop_size..(i + 3) * hop_size], sample_rate, 110)
  })
}
