part of vowels

// Says whether the splitter has had just the frames of this sound.
spec fn Analyzer.has_heard(self, splitter: Splitter, sound: [i16]) -> Bool {
  @are_frames_of(splitter.gate.frames, splitter.gate.powers, sound)
}

spec fn Analyzer.are_frames_of(self, frames: [Frame], powers: [Int], sound: [i16]) -> Bool {
  sound.size <= max_samples
    and @solver.has_solved(frames, sound)
    and powers == framing.frame_powers(sound, @hop_size)
}

// Says whether the tally has a try for each that the splitter has found, and no others.
spec fn Analyzer.has_reported(self, tally: Tally, splitter: Splitter, is_ended: Bool) -> Bool {
  spans = splitter.spans(is_ended)
  splitter.gate.stretch_frames == @settings.stretch_frames
    and splitter.pause_frames == @settings.pause_frames
    and @are_reports(tally.tries, spans, splitter.gate.frames, splitter.gate.powers, tally.target)
}

spec fn Analyzer.are_reports(
  self,
  tries: [Try],
  spans: [Span],
  frames: [Frame],
  powers: [framing.Power],
  target: Target,
) -> Bool {
  tries.size == spans.size and every i, span in spans {
    0 <= span.first < span.end <= frames.size == powers.size
      and @is_report(
        tries[i],
        span.first,
        frames[span.first..span.end],
        powers[span.first..span.end],
        target,
      )
  }
}

// Says whether the try has the positions and the verdict of these frames, from frame `first` on.
spec fn Analyzer.is_report(
  self,
  spoken: Try,
  first: Int,
  frames: [Frame],
  powers: [framing.Power],
  target: Target,
) -> Bool {
  opaque
  spoken.start == first * @hop_size
    and spoken.end == (first + frames.size + 2) * @hop_size
    and powers.size == frames.size
    and frames.size * @hop_size <= max_samples
    and verdicts.is_delayed(spoken.verdict, @verdict_on(frames, powers, target), spoken.start)
}

// The frames of a longer sound are those so far, and then those from the next one's start on.
proof fn frames_go_on(
  analyzer: Analyzer,
  frames: [Frame],
  powers: [Int],
  sound: [i16],
  piece: [i16],
  more_frames: [Frame],
  more_powers: [Int],
) {
  spec hop_size = analyzer.hop_size
  spec whole = sound + piece
  spec rest = whole[frames.size * hop_size..]

  require whole.size <= max_samples, analyzer.are_frames_of(frames, powers, sound)
  require analyzer.are_frames_of(more_frames, more_powers, rest)

  claim analyzer.are_frames_of(frames + more_frames, powers + more_powers, whole)

  prove framing.frame_count(whole.size, hop_size) == frames.size + more_frames.size
  prove every i in 0..frames.size {
    framing.frame_samples(whole, hop_size, i) == framing.frame_samples(sound, hop_size, i)
  }

  prove every i in frames.size..frames.size + more_frames.size {
    framing.frame_samples(whole, hop_size, i)
      == framing.frame_samples(rest, hop_size, i - frames.size)
  }
}

// The samples that some frames cover would make just those frames by themselves.
proof fn part_has_same_frames(
  analyzer: Analyzer,
  frames: [Frame],
  powers: [Int],
  sound: [i16],
  first: Size,
  end: Size,
) {
  spec hop_size = analyzer.hop_size

  require analyzer.are_frames_of(frames, powers, sound), first < end <= frames.size

  claim (end + 2) * hop_size <= sound.size
  claim analyzer.are_frames_of(
    frames[first..end],
    powers[first..end],
    sound[first * hop_size..(end + 2) * hop_size],
  )

  spec alone = sound[first * hop_size..(end + 2) * hop_size]
  prove every i in 0..end - first {
    framing.frame_samples(alone, hop_size, i) == framing.frame_samples(sound, hop_size, first + i)
  }
}

proof fn assess_goes_by_frames(
  analyzer: Analyzer,
  frames: [Frame],
  powers: [framing.Power],
  samples: [i16],
  target: Target,
) {
  require analyzer.are_frames_of(frames, powers, samples)
  claim identical(
    analyzer.assess(samples, target).verdict,
    analyzer.verdict_on(frames, powers, target),
  )

  prove analyzer.frames(samples) == frames
}
