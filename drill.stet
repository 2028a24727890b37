// A hands-free drill, which finds the tries in sound as it arrives, and judges each of them.

part of vowels

// Positions have to fit in a Size. This is nearly 3,000 years at the highest sample rate.
const max_drill_samples = 1 << 55

// A long piece is taken six seconds at a time, so that it's never all copied at once.
const hops_per_portion = 600

// Says why a drill refused a piece of sound.
pub type DrillOver = ended | too_long

DrillOver is Shown {
  fn text(self) -> Text {
    match self {
      :ended => "the drill has ended"
      :too_long => "a drill can't have more than 2^55 samples"
    }
  }
}

pub type Drill {
  analyzer: Analyzer,
  // The samples from the start of the next frame on, which are too few to complete it.
  pending: List<i16> = [],
  splitter: Splitter,
  tally: Tally,
  is_ended: Bool = false,
}

// Starts a drill, which keeps its own copy of the analyzer.
pub fn Drill.new(take analyzer: Analyzer, target: Target) -> Drill {
  splitter = Splitter.new(analyzer.settings.stretch_frames, analyzer.settings.pause_frames)
  Drill { analyzer, splitter, tally: Tally.new(target) }
}

// Takes the next piece of a mono recording, of any size. Returns the tries whose pauses it
// completes, in the order spoken.
pub fn Drill.add(edit self, piece: [i16]) -> List<Try> fails DrillOver {
  if @is_ended { fail :ended }

  sample_count = @splitter.frame_count * @analyzer.hop_size + @pending.size
  if piece.size > max_drill_samples - sample_count { fail :too_long }

  var tries = List<Try>()
  for portion in piece.chunks(hops_per_portion * @analyzer.hop_size) { tries += @hear(portion) }
  tries
}

fn Drill.hear(edit self, samples: [i16]) -> List<Try> {
  @pending.extend(samples)
  if @pending.size < @analyzer.frame_size() { return [] }

  Solution { frames, powers } = @analyzer.solver.solve(@pending, @analyzer.hop_size)

  // A new list gives back the memory that the samples took.
  @pending = copy @pending[frames.size * @analyzer.hop_size..]

  var tries = List<Try>()
  for i, frame in frames {
    if @splitter.hear(frame, powers[i]) is some(sound) {
      tries.push(@analyzer.report(sound, edit @tally))
    }
  }

  tries
}

// Ends the drill, and returns the try that was still open, if any.
pub fn Drill.end(edit self) -> Try? {
  if @is_ended { return none }

  @is_ended = true
  @pending = []
  sound = try @splitter.open_try()
  @analyzer.report(sound, edit @tally)
}

// Sums up the tries that have been reported so far. Its time doesn't grow with their number.
pub fn Drill.summary(self) -> Summary { @tally.summary() }

// A try starts on a hop, so its samples alone would make the very frames that the drill found.
fn Analyzer.report(self, sound: Sound, edit tries: Tally) -> Try {
  start = sound.first * @hop_size
  end = start + (sound.frames.size - 1 + hops_per_frame) * @hop_size
  verdict = verdicts.judge(
    sound.frames, sound.powers, @hop_size, @settings.stretch_frames, @settings.wobble_limit,
    tries.target,
  )
  tries.record(start, end, verdicts.delayed(verdict, start))
}
