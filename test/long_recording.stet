// Assesses 15 minutes of sound at a usual sample rate, and a minute at the highest. The only held
// vowel is at the very end, and has to be found at its exact position. It then chooses between the
// longest and loudest stretches that there can be.
import vowels { Analyzer, Settings, Target }
import ../demo/synth { Vowel }
import ../tests/plain
import ../tests/waves

fn main() {
  check(48_000, 900)
  check(384_000, 60)
  if not is_first_scored(8191, 32_764) { panic("a stretch at exactly a quarter was passed over") }
  if is_first_scored(8191, 32_765) { panic("a stretch at under a quarter was scored") }
}

// Assesses a square wave that steps from one amplitude to another. Each part fills one stretch.
fn is_first_scored(first: i16, second: i16) -> Bool {
  settings = Settings { clipping_level: 32_767, stretch_frames: 10_000 }
  analyzer = Analyzer.new(384_000, :low, settings)
  size = 10_002 * analyzer.hop_size
  samples = waves.square(480, first, size) + waves.square(480, second, size)
  verdict = analyzer.assess(samples, Target.new(403, 1210)).verdict
  :scored(stretch, _) = verdict else panic("the attempt is unclear")
  stretch.start == 0
}

fn check(sample_rate: Int, seconds: Size) {
  analyzer = Analyzer.new(sample_rate, :low)
  target = Target.new(500, 1500)

  // The two vowels alternate too quickly to be scored, but every frame has to be solved.
  babble = synth.say(Vowel { f1: 300, f2: 2200 }, sample_rate, 100)
    + synth.say(Vowel { f1: 700, f2: 1100 }, sample_rate, 100)
  var samples = List<i16>()
  for _ in 0..seconds * 5 { samples.extend(babble) }

  start = samples.size + sample_rate
  samples.grow_to(start, 0)
  samples.append(synth.say(Vowel { f1: 500, f2: 1500 }, sample_rate, 220))

  began = Clock.monotonic()
  attempt = analyzer.assess(samples, target)
  Console.print("{attempt.frames.size} frames at {sample_rate} Hz in {Clock.monotonic() - began}")

  :scored(stretch, comparison) = attempt.verdict else panic("the attempt is unclear")
  if stretch.start != start or stretch.end != samples.size { panic("the stretch is misplaced") }
  if not comparison.is_on_target { panic("the vowel missed its target") }

  // The babble repeats every 20 frames, whichever core and lane each of them fell to.
  for i in 20..seconds * 100 - 2 {
    if attempt.frames[i] != attempt.frames[i - 20] { panic("frame {i} isn't like its twin") }
  }

  for i in 0..attempt.frames.size by 997 {
    at = i * analyzer.hop_size
    expected = plain.formants(samples[at..at + analyzer.frame_size()], sample_rate, 100)
    agrees = if attempt.frames[i] is :good(found) {
      expected is some((f1, f2))
        and F64(found.f1).is_near(f1, 2.0)
        and F64(found.f2).is_near(f2, 2.0)
    } else {
      expected is none
    }

    if not agrees { panic("frame {i} differs from the plain version's") }
  }
}
