// A hands-free drill, which finds the tries in sound as it arrives, and judges each of them.

part of vowels

// A long piece is taken six seconds at a time, so that it's never all copied at once.
const hops_per_portion = 600

// Says why a drill refused a piece of sound.
pub type DrillOver = ended | too_long

DrillOver is Shown {
  fn text(self) -> Text {
    match self {
      :ended => "the drill has ended"
      :too_long => "a drill can't have more than 2^48 samples"
    }
  }
}

pub type Drill {
  analyzer: Analyzer,
  // The samples from the start of the next frame on.
  pending: List<i16> = [],
  splitter: Splitter,
  tally: Tally,
  is_ended: Bool = false,
  // All the pieces joined.
  sound: ProofOnly<List<i16>> = proof_only([]),
}
  claim @sound.size <= max_samples and @analyzer.has_heard(@splitter, @sound)

  // It only keeps the samples that are too few to make a frame.
  claim @pending.size < @analyzer.frame_size()
  claim @is_ended or @pending == @sound[@splitter.frame_count * @analyzer.hop_size..]

  // It has reported each try whose pause is complete, and the open one once it has ended.
  claim @analyzer.has_reported(@tally, @splitter, @is_ended)

// Starts a drill, which keeps its own copy of the analyzer.
pub fn Drill.new(take analyzer: Analyzer, target: Target) -> Drill {
  claim identical(result.analyzer, analyzer) and result.tally.target == target
  claim result.sound.is_empty() and not result.is_ended

  splitter = Splitter.new(analyzer.settings.stretch_frames, analyzer.settings.pause_frames)
  Drill { analyzer, splitter, tally: Tally.new(target) }
}

// Takes the next piece of a mono recording, of any size. Returns the tries whose pauses it
// completes, in the order spoken.
pub fn Drill.add(edit self, piece: [i16]) -> List<Try> fails DrillOver {
  claim terminates
  claim fails == (old @is_ended or old @sound.size + piece.size > max_samples)
  claim if fails { identical(self, old self) }
  claim if succeeds { @goes_on_from(old self, piece, result) and not @is_ended }

  if @is_ended { fail :ended }

  sample_count = @splitter.frame_count * @analyzer.hop_size + @pending.size
  if piece.size > max_samples - sample_count { fail :too_long }

  var tries = List<Try>(), at: Size = 0
  while at < piece.size {
    invariant at <= piece.size and @goes_on_from(old self, piece[..at], tries) and not @is_ended
    decreases piece.size - at

    end = min(at + hops_per_portion * @analyzer.hop_size, piece.size)
    tries += @hear(piece[at..end])
    at = end
  }

  tries
}

// Says whether it has heard this much more and reported these tries, and kept all the earlier ones.
spec fn Drill.goes_on_from(self, before: Drill, samples: [i16], tries: [Try]) -> Bool {
  identical(@analyzer, before.analyzer)
    and @tally.target == before.tally.target
    and @sound == before.sound + samples
    and identical(@tally.tries, before.tally.tries + tries)
}

fn Drill.hear(edit self, samples: [i16]) -> List<Try> {
  proved require not @is_ended, @sound.size + samples.size <= max_samples
  claim @goes_on_from(old self, samples, result) and not @is_ended

  spec before = @splitter
  spec earlier = @sound
  @sound = proof_only(@sound + samples)
  @pending.extend(samples)
  if @pending.size < @analyzer.frame_size() {
    proof frames_go_on(@analyzer, before.gate.frames, before.gate.powers, earlier, samples, [], [])
    return []
  }

  Solution { frames, powers } = @analyzer.solver.solve(@pending)
  proof frames_go_on(
    @analyzer, before.gate.frames, before.gate.powers, earlier, samples, frames, powers,
  )

  // A new list gives back the memory that the samples took.
  @pending = copy @pending[frames.size * @analyzer.hop_size..]
  @analyzer.follow(frames, powers, edit @splitter, edit @tally)
}

// Ends the drill, and returns the try that was still open, if any.
pub fn Drill.end(edit self) -> Try? {
  claim @goes_on_from(old self, [], if result is some(last) { [last] } else { [] }) and @is_ended

  if @is_ended { return none }

  @is_ended = true
  @pending = []
  found = try @splitter.open_try()
  @analyzer.report(found, edit @tally)
}

// Sums up the tries that have been reported so far. Its time doesn't grow with their number.
pub fn Drill.summary(self) -> Summary {
  claim tallies.is_summary(result, @tally.tries, @tally.target)

  @tally.summary()
}

// Passes on the next frames, and reports the tries whose pauses they complete.
fn Analyzer.follow(
  self,
  frames: [Frame],
  powers: [framing.Power],
  edit splitter: Splitter,
  edit tally: Tally,
) -> List<Try> {
  proved require powers.size == frames.size,
    (splitter.frame_count + frames.size) * @hop_size <= max_samples
  proved require @has_reported(tally, splitter, false)
  claim splitter.gate.frames == old splitter.gate.frames + frames
  claim splitter.gate.powers == old splitter.gate.powers + powers
  claim identical(tally.tries, old tally.tries + result) and tally.target == old tally.target
  claim @has_reported(tally, splitter, false)

  var tries = List<Try>()
  for i, frame in frames {
    invariant splitter.gate.frames == old splitter.gate.frames + frames[..i]
    invariant identical(tally.tries, old tally.tries + tries) and tally.target == old tally.target

    closed = splitter.hear(frame, powers[i])
    if closed is some(found) { tries.push(@report(found, edit tally)) }
  }

  tries
}

// A try starts on a hop, so its samples alone would make the very frames that the drill found.
fn Analyzer.report(self, found: TryFrames, edit tally: Tally) -> Try {
  proved require found.powers.size == found.frames.size, found.end() * @hop_size <= max_samples
  proved require tally.tries.size <= max_samples
  claim @is_report(result, found.first, found.frames, found.powers, tally.target)
  claim identical(tally.tries, old tally.tries + [result]) and tally.target == old tally.target

  start = found.first * @hop_size
  end = start + (found.frames.size - 1 + hops_per_frame) * @hop_size
  verdict = verdicts.judge(
    found.frames, found.powers, @hop_size, @settings.stretch_frames, @settings.wobble_limit,
    tally.target,
  )
  tally.record(start, end, verdicts.delayed(verdict, start))
}
