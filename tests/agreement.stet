// Says what it means for the fast code to agree with the plain version.
import vowels { Amplitude, Analyzer, Frame, Settings, Voice }
import ./plain { Analysis }

// In Hz.
const tolerance = 2.0

pub data FrameCounts {
  // Both versions solved these frames, and found the same resonances.
  both: Size = 0,
  // Just one version solved these, and each has a root within the tolerance of a limit.
  at_a_limit: Size = 0,
  // These are the frames that break the rule.
  wrong: List<Int> = [],
}

// Compares each frame that reaches the silence level.
pub fn compare(
  samples: [i16],
  sample_rate: Int,
  voice: Voice,
  silence_level: Amplitude = 1,
) -> FrameCounts {
  settings = Settings { silence_level, clipping_level: 32_767 }
  analyzer = Analyzer.new(sample_rate, voice, settings) catch _ { panic("the rate is supported") }
  var counts = FrameCounts {}
  for i, frame in analyzer.frames(samples) {
    if frame is :silent | :clipped { continue }

    start = i * analyzer.hop_size
    analysis =
      plain.analyze(samples[start..start + analyzer.frame_size()], sample_rate, voice.band / 50)
    if not agrees(frame, analysis, silence_level) {
      counts.wrong.push(i)
    } else if (frame is :good(_)) != (analysis.formants(0.0, silence_level) is not none) {
      counts.at_a_limit += 1
    } else if frame is :good(_) {
      counts.both += 1
    }
  }

  counts
}

// A good frame has to be one that the plain version solves if its limits are eased by the
// tolerance, and an unsolved frame one that it doesn't solve if they're tightened.
pub fn agrees(frame: Frame, analysis: Analysis, silence_level: Amplitude = 1) -> Bool {
  :good(found) = frame else return analysis.formants(-tolerance, silence_level) is none
  analysis.formants(tolerance, silence_level) is some((f1, f2))
    and F64(found.f1).is_near(f1, tolerance)
    and F64(found.f2).is_near(f2, tolerance)
}
