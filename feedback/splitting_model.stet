// Says which tries a drill has, given all of its frames at once. Here and in the lemmas, `size` is
// the setting `stretch_frames`, and `pause` is `pause_frames`.
part of splitting

// Says of each frame whether it's quiet. The other rules here go by these marks.
pub spec fn marks_of(frames: [Frame], powers: [Int], size: Int) -> [Bool] {
  require powers.size == frames.size, size >= 1
  claim result.size == frames.size

  if frames.is_empty() { return [] }

  last = frames.size - 1
  marks_of(frames[..last], powers[..last], size)
    + [is_quiet(frames[last], powers[last], frames[..last], powers[..last], size)]
}

// Says whether there are frames in all of `from..to`, and none of them is quiet.
spec fn is_loud(marks: [Bool], from: Int, to: Int) -> Bool {
  0 <= from <= to <= marks.size and every i in from..to { not marks[i] }
}

// The fewest frames that a try can have. A burst that's any shorter is a knock.
spec fn shortest(size: Int) -> Int { (size + 1) / 2 }

// Says whether the frame before `end` is in a burst that's already too long to be a knock.
spec fn is_voiced(marks: [Bool], end: Int, size: Int) -> Bool {
  opaque
  is_loud(marks, end - shortest(size), end)
}

// The number of quiet frames before frame `end`.
spec fn quiet_before(marks: [Bool], end: Int) -> Int {
  opaque
  marks[..end.clamp(0, marks.size)].count(mark => mark)
}

spec fn quiet_in(marks: [Bool], from: Int, to: Int) -> Int {
  quiet_before(marks, to) - quiet_before(marks, from)
}

// Says whether a burst that isn't a knock starts at `first`, with a pause after any earlier one.
spec fn starts_try(marks: [Bool], first: Int, size: Int, pause: Int) -> Bool {
  opaque
  is_voiced(marks, first + shortest(size), size) and every end in 0..first + shortest(size) {
    if is_voiced(marks, end, size) { quiet_in(marks, end, first) >= pause }
  }
}

// Says whether `first..end` runs from the last try's start to the end of the last burst that isn't
// a knock.
spec fn is_latest_try(marks: [Bool], first: Int, end: Int, size: Int, pause: Int) -> Bool {
  0 <= first < end <= marks.size
    and starts_try(marks, first, size, pause)
    and is_voiced(marks, end, size)
    and (every later in first + 1..marks.size { not starts_try(marks, later, size, pause) })
    and every later in end + 1..marks.size + 1 { not is_voiced(marks, later, size) }
}

// The frames in `first..end`.
pub spec data Span { first: Int, end: Int }

spec fn latest_try(marks: [Bool], size: Int, pause: Int) -> Span? {
  opaque

  claim if result is some(span) {
    is_latest_try(marks, span.first, span.end, size, pause)
  } else {
    every first in 0..marks.size {
      every end in 0..marks.size + 1 { not is_latest_try(marks, first, end, size, pause) }
    }
  }

  first = try range_list(0, marks.size).find_last_where(i => starts_try(marks, i, size, pause))
  end = try range_list(0, marks.size + 1).find_last_where(i => is_voiced(marks, i, size))
  if first < end { Span { first, end } } else { none }
}

// Lists the try whose pause is completed by the last frame, if there is one.
spec fn just_closed(marks: [Bool], size: Int, pause: Int) -> [Span] {
  span = latest_try(marks, size, pause) else return []
  if marks[marks.size - 1] and quiet_in(marks, span.end, marks.size) == pause { [span] } else { [] }
}

// Lists the tries whose pauses are complete, in order.
pub spec fn closed_tries(marks: [Bool], size: Int, pause: Int) -> [Span] {
  claim result.size <= marks.size

  if marks.is_empty() { return [] }

  closed_tries(marks[..marks.size - 1], size, pause) + just_closed(marks, size, pause)
}

// Lists the try whose pause isn't complete, if there is one.
pub spec fn open_tries(marks: [Bool], size: Int, pause: Int) -> [Span] {
  span = latest_try(marks, size, pause) else return []
  if quiet_in(marks, span.end, marks.size) < pause { [span] } else { [] }
}

// Says whether the frames in `from..to` are enough quiet ones, with nothing among them but knocks.
// This restates the rule for knocks on purpose. If it used the definitions above, a slip in those
// would also change the claim that no try holds a pause, and so go unnoticed.
pub spec fn is_pause(marks: [Bool], from: Int, to: Int, size: Int, pause: Int) -> Bool {
  opaque
  0 <= from < to <= marks.size
    and marks[from]
    and marks[to - 1]
    and marks[from..to].count(mark => mark) >= pause
    and every first in from..to {
      every end in first..to {
        if is_loud(marks, first, end) { 2 * (end - first) < size }
      }
    }
}

// Says whether no pause lies within `first..end`.
pub spec fn is_unbroken(marks: [Bool], first: Int, end: Int, size: Int, pause: Int) -> Bool {
  every from in first..end {
    every to in from..end + 1 { not is_pause(marks, from, to, size, pause) }
  }
}

// Says whether the tries are in order, with a pause between any two.
pub spec fn are_apart(spans: [Span], pause: Int) -> Bool {
  every j in 0..spans.size {
    every i in 0..j { spans[i].end + pause <= spans[j].first }
  }
}

pub spec fn Sound.end(self) -> Int { @first + @frames.size }

pub spec fn Sound.is_part_of(self, frames: [Frame], powers: [Int]) -> Bool {
  @first < @end() <= frames.size == powers.size
    and @frames == frames[@first..@end()]
    and @powers == powers[@first..@end()]
}

pub spec fn spans_of(found: Sound?) -> [Span] {
  sound = found else return []
  [Span { first: sound.first, end: sound.end() }]
}

pub spec fn Splitter.marks(self) -> [Bool] {
  marks_of(@gate.frames, @gate.powers, @gate.stretch_frames)
}

pub spec fn Splitter.closed_spans(self) -> [Span] {
  closed_tries(@marks(), @gate.stretch_frames, @pause_frames)
}

pub spec fn Splitter.open_spans(self) -> [Span] {
  open_tries(@marks(), @gate.stretch_frames, @pause_frames)
}

// Lists the tries that a drill should have reported by now.
pub spec fn Splitter.spans(self, is_ended: Bool) -> [Span] {
  @closed_spans() + if is_ended { @open_spans() } else { [] }
}
