part of sounds

proof fn sound_goes_on(
  before: OpenSound,
  after: OpenSound,
  marks: [Bool],
  mark: Bool,
  pause: PauseFrames,
) {
  require before.fits(marks, pause), not (mark and before.frames.is_empty())
  require after.frames.size == before.frames.size + 1
  require after.loud_count == before.loud_count + Int(not mark)
  require after.quiet_run == if mark { before.quiet_run + 1 } else { 0 }
  claim after.is_last_sound(marks + [mark], pause)
}

// No other sound ends where this one does.
proof fn try_is_found(open: OpenSound, marks: [Bool], size: Int, pause: PauseFrames) {
  spec first = marks.size - open.frames.size
  spec end = marks.size - open.quiet_run

  require open.is_last_sound(marks, pause)

  claim ending_at(marks, end, size, pause)
    == if 2 * open.loud_count >= size { [Span { first, end }] } else { [] }
}

// Says whether the tries are in order, with a pause between any two.
pub spec fn are_apart(spans: [Span], pause: Int) -> Bool {
  every j in 0..spans.size {
    every i in 0..j { spans[i].end + pause <= spans[j].first }
  }
}

pub proof fn tries_are_apart(splitter: Splitter, is_ended: Bool) {
  claim are_apart(splitter.spans(is_ended), splitter.pause_frames)

  spec marks = splitter.marks()
  closed_tries_are_apart(marks, splitter.gate.stretch_frames, splitter.pause_frames)
}

proof fn closed_tries_are_apart(marks: [Bool], size: Int, pause: PauseFrames) {
  spec spans = closed_tries(marks, size, pause)

  claim every span in spans {
    0 < span.end
      and span.end + pause <= marks.size
      and not marks[span.end - 1]
      and is_hush(marks, span.end, span.end + pause)
  }

  claim are_apart(spans, pause)

  if not marks.is_empty() {
    spec earlier = marks[..marks.size - 1]
    closed_tries_are_apart(earlier, size, pause)
  }
}
