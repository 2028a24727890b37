// Says which tries a drill has, given all of its frames at once. Here and in the lemmas, `size` is
// the setting `stretch_frames`, and `pause` is `pause_frames`.
part of splitting

// Says of each frame whether it's quiet. The other rules here go by this list alone.
pub spec fn quiet_flags_of(frames: [Frame], powers: [Int], size: Int) -> [Bool] {
  require powers.size == frames.size, size >= 1
  claim result.size == frames.size

  if frames.is_empty() { return [] }

  last = frames.size - 1
  quiet_flags_of(frames[..last], powers[..last], size)
    + [gates.is_quiet(frames[last], powers[last], frames[..last], powers[..last], size)]
}

// Says whether there are frames in all of `from..to`, and none of them is quiet.
spec fn has_no_quiet(quiet: [Bool], from: Int, to: Int) -> Bool {
  0 <= from <= to <= quiet.size and every i in from..to { not quiet[i] }
}

// The fewest frames that a try can have. A burst that's any shorter is a knock.
spec fn shortest_try(size: Int) -> Int { (size + 1) / 2 }

// Says whether the frame before `end` is in a burst that's already too long to be a knock.
spec fn outlasts_knock(quiet: [Bool], end: Int, size: Int) -> Bool {
  opaque
  has_no_quiet(quiet, end - shortest_try(size), end)
}

// The number of quiet frames before frame `end`.
spec fn quiet_before(quiet: [Bool], end: Int) -> Int {
  opaque
  quiet[..end.clamp(0, quiet.size)].count(is_quiet => is_quiet)
}

spec fn quiet_in(quiet: [Bool], from: Int, to: Int) -> Int {
  quiet_before(quiet, to) - quiet_before(quiet, from)
}

// Says whether a burst that isn't a knock starts at `first`, with a pause after any earlier one.
spec fn starts_try(quiet: [Bool], first: Int, size: Int, pause: Int) -> Bool {
  opaque
  outlasts_knock(quiet, first + shortest_try(size), size)
    and every end in 0..first + shortest_try(size) {
      if outlasts_knock(quiet, end, size) { quiet_in(quiet, end, first) >= pause }
    }
}

// Says whether `first..end` runs from the last try's start to the end of the last burst that isn't
// a knock.
spec fn is_latest_try(quiet: [Bool], first: Int, end: Int, size: Int, pause: Int) -> Bool {
  0 <= first < end <= quiet.size
    and starts_try(quiet, first, size, pause)
    and outlasts_knock(quiet, end, size)
    and (every later in first + 1..quiet.size { not starts_try(quiet, later, size, pause) })
    and every later in end + 1..quiet.size + 1 { not outlasts_knock(quiet, later, size) }
}

// The frames in `first..end`.
pub spec data Span { first: Int, end: Int }

spec fn latest_try(quiet: [Bool], size: Int, pause: Int) -> Span? {
  opaque

  claim if result is some(span) {
    is_latest_try(quiet, span.first, span.end, size, pause)
  } else {
    every first in 0..quiet.size {
      every end in 0..quiet.size + 1 { not is_latest_try(quiet, first, end, size, pause) }
    }
  }

  first = try range_list(0, quiet.size).find_last_where(i => starts_try(quiet, i, size, pause))
  end = try range_list(0, quiet.size + 1).find_last_where(i => outlasts_knock(quiet, i, size))
  if first < end { Span { first, end } } else { none }
}

// Lists the try whose pause is completed by the last frame, if there is one.
spec fn just_closed(quiet: [Bool], size: Int, pause: Int) -> [Span] {
  span = latest_try(quiet, size, pause) else return []
  if quiet[quiet.size - 1] and quiet_in(quiet, span.end, quiet.size) == pause { [span] } else { [] }
}

// Lists the tries whose pauses are complete, in order.
pub spec fn closed_tries(quiet: [Bool], size: Int, pause: Int) -> [Span] {
  claim result.size <= quiet.size

  if quiet.is_empty() { return [] }

  closed_tries(quiet[..quiet.size - 1], size, pause) + just_closed(quiet, size, pause)
}

// Lists the try whose pause isn't complete, if there is one.
pub spec fn open_tries(quiet: [Bool], size: Int, pause: Int) -> [Span] {
  span = latest_try(quiet, size, pause) else return []
  if quiet_in(quiet, span.end, quiet.size) < pause { [span] } else { [] }
}

// Says whether the frames in `from..to` are enough quiet ones, with nothing among them but knocks.
// This restates the rule for knocks on purpose. If it used `shortest_try` or `outlasts_knock`, a
// slip in those would also change the claim that no try holds a pause, and so go unnoticed.
pub spec fn is_pause(quiet: [Bool], from: Int, to: Int, size: Int, pause: Int) -> Bool {
  opaque
  0 <= from < to <= quiet.size
    and quiet[from]
    and quiet[to - 1]
    and quiet[from..to].count(is_quiet => is_quiet) >= pause
    and every first in from..to {
      every end in first..to {
        if has_no_quiet(quiet, first, end) { 2 * (end - first) < size }
      }
    }
}

// Says whether no pause lies within `first..end`.
pub spec fn is_unbroken(quiet: [Bool], first: Int, end: Int, size: Int, pause: Int) -> Bool {
  every from in first..end {
    every to in from..end + 1 { not is_pause(quiet, from, to, size, pause) }
  }
}

// Says whether the tries are in order, with a pause between any two.
pub spec fn are_apart(spans: [Span], pause: Int) -> Bool {
  every j in 0..spans.size {
    every i in 0..j { spans[i].end + pause <= spans[j].first }
  }
}

pub spec fn TryFrames.end(self) -> Int { @first + @frames.size }

pub spec fn TryFrames.is_part_of(self, frames: [Frame], powers: [Int]) -> Bool {
  @first < @end() <= frames.size == powers.size
    and @frames == frames[@first..@end()]
    and @powers == powers[@first..@end()]
}

pub spec fn spans_of(found: TryFrames?) -> [Span] {
  if found is some(frames) { [Span { first: frames.first, end: frames.end() }] } else { [] }
}

pub spec fn Splitter.quiet_flags(self) -> [Bool] {
  quiet_flags_of(@gate.frames, @gate.powers, @gate.stretch_frames)
}

pub spec fn Splitter.closed_spans(self) -> [Span] {
  closed_tries(@quiet_flags(), @gate.stretch_frames, @pause_frames)
}

pub spec fn Splitter.open_spans(self) -> [Span] {
  open_tries(@quiet_flags(), @gate.stretch_frames, @pause_frames)
}

// Lists the tries that a drill should have reported by now.
pub spec fn Splitter.spans(self, is_ended: Bool) -> [Span] {
  @closed_spans() + if is_ended { @open_spans() } else { [] }
}
