// A practice session on the vowel of "see". The attempts are synthesized, where an app would pass
// in the samples from its microphone.
import vowels { Analyzer, Formants, Frame, Target }
import ./synth { Vowel }

const sample_rate = 16_000

fn main() {
  analyzer = Analyzer.new(sample_rate, :low)
  target = Target.new(280, 2250, tolerance: 0.8)
  Console.print("Target: F1 {target.formants.f1} Hz, F2 {target.formants.f2} Hz")
  Console.print("Frames: # good, . silent, ! clipped, ? unsolved")

  var previous: Formants? = none
  for index, samples in recordings() {
    attempt = analyzer.assess(samples, target)
    Console.print("\nAttempt {index + 1}  {attempt.frames.map(symbol).join("")}")

    match attempt.verdict {
      :unclear(reason) => Console.print("  Unclear: {reason}.")
      :scored(stretch, comparison) => {
        spoken = stretch.formants
        Console.print(
          "  Samples {stretch.start}..{stretch.end}: F1 {spoken.f1} Hz, F2 {spoken.f2} Hz"
        )

        trend = if previous is some(earlier) {
          ", {words(target.progress(earlier, spoken))}"
        } else {
          ""
        }

        Console.print("  {comparison.distance.to_fixed(1)} Bark from the target{trend}.")
        Console.print("  Next time, {comparison.direction}.")
        previous = spoken
      }
    }
  }
}

table symbol(frame: Frame) -> Str {
  :good(_)  => "#"
  :silent   => "."
  :clipped  => "!"
  :unsolved => "?"
}

table words(progress: vowels.Progress) -> Str {
  :closer         => "closer than before"
  :about_the_same => "about the same as before"
  :farther        => "farther than before"
}

fn recordings() -> List<List<i16>> {
  [
    recording(Vowel { f1: 560, f2: 1650 }),
    recording(Vowel { f1: 450, f2: 1900, peak: 50_000 }),
    recording(Vowel { f1: 430, f2: 2150, f3: 2700 }),
    recording(Vowel { f1: 300, f2: 2220, f3: 2950 }),
  ]
}

fn recording(vowel: Vowel) -> List<i16> {
  pause = synth.hiss(20, sample_rate, 120)
  pause + synth.say(vowel, sample_rate, 400) + pause
}
