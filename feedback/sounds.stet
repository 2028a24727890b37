// Divides a drill's frames into sounds at its pauses, as they arrive, and ignores the knocks.

part sounds_lemmas

import ../signal/framing { Power }
import ../signal/solver { Frame }
import ./quiet { Gate, is_quiet }
import ./stretch { StretchFrames }

// A number of frames. Each overlaps the next two, so a shorter pause would let two sounds share
// samples.
pub type PauseFrames = Int where 2 <= it <= 10_000

// Says of each frame whether it's quiet. The other rules here go by these marks.
pub spec fn marks_of(frames: [Frame], powers: [Int], size: Int) -> [Bool] {
  require powers.size == frames.size, size >= 1
  claim result.size == frames.size

  if frames.is_empty() { return [] }

  last = frames.size - 1
  marks_of(frames[..last], powers[..last], size)
    + [is_quiet(frames[last], powers[last], frames[..last], powers[..last], size)]
}

// Says whether there are frames in all of `from..to`, and none of them is quiet.
spec fn is_loud(marks: [Bool], from: Int, to: Int) -> Bool {
  0 <= from <= to <= marks.size and every i in from..to { not marks[i] }
}

// Says whether the frames in `from..to` are enough quiet ones, with nothing among them but knocks.
pub spec fn is_pause(marks: [Bool], from: Int, to: Int, size: Int, pause: Int) -> Bool {
  opaque
  0 <= from < to <= marks.size
    and marks[from]
    and marks[to - 1]
    and marks[from..to].count(mark => mark) >= pause
    and every first in from..to {
      every end in first..to {
        if is_loud(marks, first, end) { 2 * (end - first) < size }
      }
    }
}

// A burst is an unbroken run of frames that aren't quiet. One that's shorter than this is a knock.
spec fn shortest(size: Int) -> Int { (size + 1) / 2 }

// Says whether the frame before `end` is in a burst that's already too long to be a knock.
spec fn is_voiced(marks: [Bool], end: Int, size: Int) -> Bool {
  opaque
  is_loud(marks, end - shortest(size), end)
}

// The number of quiet frames before frame `end`.
spec fn quiet_before(marks: [Bool], end: Int) -> Int {
  opaque
  marks[..end.clamp(0, marks.size)].count(mark => mark)
}

spec fn quiet_in(marks: [Bool], from: Int, to: Int) -> Int {
  quiet_before(marks, to) - quiet_before(marks, from)
}

// Says whether a burst that isn't a knock starts at `first`, with a pause after any earlier one.
spec fn starts_try(marks: [Bool], first: Int, size: Int, pause: Int) -> Bool {
  opaque
  is_voiced(marks, first + shortest(size), size) and every end in 0..first + shortest(size) {
    if is_voiced(marks, end, size) { quiet_in(marks, end, first) >= pause }
  }
}

// Says whether `first..end` runs from the last try's start to the end of the last burst that isn't
// a knock.
spec fn is_latest_try(marks: [Bool], first: Int, end: Int, size: Int, pause: Int) -> Bool {
  0 <= first < end <= marks.size
    and starts_try(marks, first, size, pause)
    and is_voiced(marks, end, size)
    and (every later in first + 1..marks.size { not starts_try(marks, later, size, pause) })
    and every later in end + 1..marks.size + 1 { not is_voiced(marks, later, size) }
}

// The frames in `first..end`.
pub spec data Span { first: Int, end: Int }

spec fn latest_try(marks: [Bool], size: Int, pause: Int) -> Span? {
  opaque

  claim if result is some(span) {
    is_latest_try(marks, span.first, span.end, size, pause)
  } else {
    every first in 0..marks.size {
      every end in 0..marks.size + 1 { not is_latest_try(marks, first, end, size, pause) }
    }
  }

  first = try range_list(0, marks.size).find_last_where(i => starts_try(marks, i, size, pause))
  end = try range_list(0, marks.size + 1).find_last_where(i => is_voiced(marks, i, size))
  if first < end { Span { first, end } } else { none }
}

// Lists the try whose pause is completed by the last frame, if there is one.
spec fn just_closed(marks: [Bool], size: Int, pause: Int) -> [Span] {
  span = latest_try(marks, size, pause) else return []
  if marks[marks.size - 1] and quiet_in(marks, span.end, marks.size) == pause { [span] } else { [] }
}

// Lists the tries whose pauses are complete, in order.
pub spec fn closed_tries(marks: [Bool], size: Int, pause: Int) -> [Span] {
  claim result.size <= marks.size

  if marks.is_empty() { return [] }

  closed_tries(marks[..marks.size - 1], size, pause) + just_closed(marks, size, pause)
}

// Lists the try whose pause isn't complete, if there is one.
pub spec fn open_tries(marks: [Bool], size: Int, pause: Int) -> [Span] {
  span = latest_try(marks, size, pause) else return []
  if quiet_in(marks, span.end, marks.size) < pause { [span] } else { [] }
}

// The frames from the drill's frame `first` on. The first and the last of them aren't quiet.
pub data Sound { first: Size, frames: List<Frame>, powers: List<Power> }

pub spec fn Sound.end(self) -> Int { @first + @frames.size }

pub spec fn Sound.is_part_of(self, frames: [Frame], powers: [Int]) -> Bool {
  @first < @end() <= frames.size == powers.size
    and @frames == frames[@first..@end()]
    and @powers == powers[@first..@end()]
}

pub spec fn spans_of(found: Sound?) -> [Span] {
  sound = found else return []
  [Span { first: sound.first, end: sound.end() }]
}

pub type Splitter {
  pub readonly gate: Gate,
  pub readonly pause_frames: PauseFrames,
  pub readonly frame_count: Size = 0,
  open: OpenSound = OpenSound {},
}
  claim @frame_count == @gate.frames.size == @gate.powers.size
  claim @open.frames.size <= @frame_count
    and @open.frames == @gate.frames[@frame_count - @open.frames.size..]
    and @open.powers == @gate.powers[@frame_count - @open.frames.size..]
  claim @open.fits(
    marks_of(@gate.frames, @gate.powers, @gate.stretch_frames),
    @gate.stretch_frames,
    @pause_frames,
  )
  claim @open.quiet_count < @pause_frames

  // There's a pause between any two tries, and none within one, even if it's still open.
  claim are_apart(@closed_spans(), @pause_frames)
  claim every span in @closed_spans() {
    0 <= span.first
      and span.end + @pause_frames <= @frame_count - @open.frames.size
      and is_unbroken(@marks(), span.first, span.end, @gate.stretch_frames, @pause_frames)
  }
  claim is_unbroken(
    @marks(),
    @frame_count - @open.frames.size,
    @frame_count,
    @gate.stretch_frames,
    @pause_frames,
  )

pub spec fn Splitter.marks(self) -> [Bool] {
  marks_of(@gate.frames, @gate.powers, @gate.stretch_frames)
}

pub spec fn Splitter.closed_spans(self) -> [Span] {
  closed_tries(@marks(), @gate.stretch_frames, @pause_frames)
}

pub spec fn Splitter.open_spans(self) -> [Span] {
  open_tries(@marks(), @gate.stretch_frames, @pause_frames)
}

// Lists the tries that a drill should have reported by now.
pub spec fn Splitter.spans(self, is_ended: Bool) -> [Span] {
  @closed_spans() + if is_ended { @open_spans() } else { [] }
}

pub fn Splitter.new(stretch_frames: StretchFrames, pause_frames: PauseFrames) -> Splitter {
  Splitter { gate: Gate.new(stretch_frames), pause_frames }
}

// Takes the next frame. If that completes the pause after a try, it returns the try's sound.
pub fn Splitter.hear(edit self, frame: Frame, power: Power) -> Sound? {
  proved require @frame_count < 1 << 48
  claim @gate.frames == old @gate.frames + [frame] and @gate.powers == old @gate.powers + [power]
  claim @gate.stretch_frames == old @gate.stretch_frames and @pause_frames == old @pause_frames
  claim @closed_spans() == (old self).closed_spans() + spans_of(result)
  claim if result is some(sound) { sound.is_part_of(@gate.frames, @gate.powers) }

  spec before = @marks()
  spec size = @gate.stretch_frames
  mark = @gate.hear(frame, power)
  @frame_count += 1
  spec marks = before + [mark]
  prove marks_of(@gate.frames, @gate.powers, size) == marks
  prove closed_tries(marks, size, @pause_frames)
    == closed_tries(before, size, @pause_frames) + just_closed(marks, size, @pause_frames)

  spec was_open = @open
  @open.push(frame, power, mark, @gate.stretch_frames)
  proof sound_goes_on(was_open, @open, before, mark, size, @pause_frames)
  proof closing_is_found(was_open, @open, before, mark, size, @pause_frames)
  proof pauses_are_kept(before, mark, size, @pause_frames)
  if @open.quiet_count < @pause_frames {
    prove every from in marks.size - @open.frames.size..marks.size {
      not is_pause(marks, from, marks.size, size, @pause_frames)
    } by {
      no_pause_ends_here(@open, marks, from, size, @pause_frames)
    }

    return none
  }

  proof try_is_closed(@open, marks, size, @pause_frames)
  closed = replace(edit @open, OpenSound {})
  closed.as_try(@frame_count)
}

// Returns the try that no pause has followed yet, if there is one.
pub fn Splitter.open_try(self) -> Sound? {
  claim spans_of(result) == @open_spans()
  claim if result is some(sound) { sound.is_part_of(@gate.frames, @gate.powers) }

  @open.as_try(@frame_count)
}

// The latest try, and the quiet frames and knocks that have followed it. Between tries, it only has
// a burst that may yet start one.
type OpenSound {
  frames: List<Frame> = [],
  powers: List<Power> = [],
  // How many of those frames are the try's, and how many of the rest are quiet.
  try_size: Size = 0,
  quiet_count: Size = 0,
  // How many frames at their end aren't quiet.
  burst_size: Size = 0,
}
  claim @powers.size == @frames.size and @try_size + @quiet_count <= @frames.size
  claim @burst_size <= @frames.size

fn OpenSound.push(
  edit self,
  frame: Frame,
  power: Power,
  is_hushed: Bool,
  stretch_frames: StretchFrames,
) {
  if is_hushed and @try_size == 0 {
    self = OpenSound {}
    return
  }

  @frames.push(frame)
  @powers.push(power)
  @quiet_count += Int(is_hushed)
  @burst_size = if is_hushed { 0 } else { @burst_size + 1 }
  if 2 * @burst_size >= stretch_frames { (@try_size, @quiet_count) = (@frames.size, 0) }
}

// `frame_count` is the whole drill's.
fn OpenSound.as_try(self, frame_count: Size) -> Sound? {
  require @frames.size <= frame_count

  if @try_size == 0 { return none }

  Sound {
    first: frame_count - @frames.size,
    frames: @frames[..@try_size],
    powers: @powers[..@try_size],
  }
}

// Says whether this is the sound that's open after these frames.
spec fn OpenSound.fits(self, marks: [Bool], size: Int, pause: Int) -> Bool {
  first = marks.size - @frames.size
  burst_start = marks.size - @burst_size
  is_loud(marks, burst_start, marks.size)
    and (burst_start == 0 or marks[burst_start - 1])
    and if @try_size == 0 {
      first == burst_start
        and @quiet_count == 0
        and @burst_size < shortest(size)
        and every end in 0..marks.size + 1 {
          if is_voiced(marks, end, size) { quiet_in(marks, end, marks.size) >= pause }
        }
    } else {
      is_latest_try(marks, first, first + @try_size, size, pause)
        and @quiet_count == quiet_in(marks, first + @try_size, marks.size)
    }
}
