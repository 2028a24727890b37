// A practice session on the vowel of "see", with single attempts and then a hands-free drill. The
// sound is synthesized, where an app would pass in the samples from its microphone.
import vowels { Analyzer, Drill, Formants, Frame, Summary, Target, Try }
import ./synth { Vowel }

const sample_rate = 16_000

fn main() {
  analyzer = Analyzer.new(sample_rate, :low)
  target = Target.new(280, 2250, tolerance: 0.8)
  Console.print("Target: F1 {target.formants.f1} Hz, F2 {target.formants.f2} Hz")
  run_attempts(analyzer, target)
  run_drill(analyzer, target)
}

fn run_attempts(analyzer: Analyzer, target: Target) {
  Console.print("Frames: # good, . silent, ! clipped, ? unsolved")

  var previous: Formants? = none
  for index, samples in recordings() {
    attempt = analyzer.assess(samples, target)
    Console.print("\nAttempt {index + 1}  {attempt.frames.map(symbol).join("")}")

    match attempt.verdict {
      :unclear(reason) => Console.print("  Unclear: {reason}.")
      :scored(stretch, comparison) => {
        spoken = stretch.formants
        Console.print(
          "  Samples {stretch.start}..{stretch.end}: F1 {spoken.f1} Hz, F2 {spoken.f2} Hz"
        )

        trend = if previous is some(earlier) {
          ", {words(target.progress(earlier, spoken))}"
        } else {
          ""
        }

        Console.print("  {comparison.distance.to_fixed(1)} Bark from the target{trend}.")
        Console.print("  Next time, {comparison.direction}.")
        previous = spoken
      }
    }
  }
}

fn run_drill(analyzer: Analyzer, target: Target) {
  Console.print("\nDrill: say it six times, with a pause after each.")
  var drill = Drill.new(analyzer, target)

  // A microphone would deliver these 10 ms pieces one by one.
  for piece in drill_recording().chunks(sample_rate / 100) {
    for spoken in drill.add(piece) { show_try(spoken) }
  }

  if drill.end() is some(spoken) { show_try(spoken) }
  show_summary(drill.summary())
}

fn show_try(spoken: Try) {
  feedback = match spoken.verdict {
    :unclear(reason) => "unclear, since {reason}"
    :scored(_, comparison) => {
      outcome = if comparison.is_on_target { "a hit" } else { "a miss" }
      change = if spoken.progress is some(progress) { ", {words(progress)}" } else { "" }
      "{outcome} at {comparison.distance.to_fixed(1)} Bark{change}"
    }
  }

  Console.print(
    "  Try {spoken.number}, {seconds(spoken.start)} to {seconds(spoken.end)} s: {feedback}."
  )
}

fn seconds(position: Size) -> Text { (F64(position) / F64(sample_rate)).to_fixed(2) }

fn show_summary(summary: Summary) {
  Console.print("  Of {summary.try_count} tries, {summary.scored_count} were scored.")
  Console.print("  Hits: {summary.hit_count}, with {summary.longest_run} in a row.")
  if summary.best is some(best) and summary.typical is some(typical) {
    Console.print("  Try {best.number} was the best, and try {typical.number} was typical.")
  }

  if summary.trend is some(trend) { Console.print("  The second half was {words(trend)}.") }
  if summary.average_miss is some(average) {
    Console.print(
      "  The average miss had F1 {average.formants.f1} Hz, F2 {average.formants.f2} Hz."
    )
    Console.print("  To take away: {average.cue}.")
  }
}

table symbol(frame: Frame) -> Str {
  :good(_)  => "#"
  :silent   => "."
  :clipped  => "!"
  :unsolved => "?"
}

table words(progress: vowels.Progress) -> Str {
  :closer         => "closer than before"
  :about_the_same => "about the same as before"
  :farther        => "farther than before"
}

fn recordings() -> List<List<i16>> {
  [
    recording(Vowel { f1: 560, f2: 1650 }),
    recording(Vowel { f1: 450, f2: 1900, peak: 50_000 }),
    recording(Vowel { f1: 430, f2: 2150, f3: 2700 }),
    recording(Vowel { f1: 300, f2: 2220, f3: 2950 }),
  ]
}

fn recording(vowel: Vowel) -> List<i16> {
  pause = synth.hiss(20, sample_rate, 120)
  pause + synth.say(vowel, sample_rate, 400) + pause
}

// The speaker bumps the table after the second try, and the drill ends right after the last.
fn drill_recording() -> List<i16> {
  sounds = [
    synth.say(Vowel { f1: 480, f2: 1800 }, sample_rate, 600),
    synth.say(Vowel { f1: 420, f2: 2050, f3: 2700 }, sample_rate, 500),
    synth.hiss(5000, sample_rate, 30),
    synth.say(Vowel { f1: 330, f2: 2200, f3: 2900 }, sample_rate, 700),
    synth.say(Vowel { f1: 300, f2: 2220, f3: 2950 }, sample_rate, 120),
    synth.say(Vowel { f1: 280, f2: 2250, f3: 2950 }, sample_rate, 600),
    synth.say(Vowel { f1: 290, f2: 2230, f3: 2950 }, sample_rate, 600),
  ]

  sounds.flat_map(sound => synth.hiss(20, sample_rate, 800) + sound)
}
