// Divides a drill's frames into sounds at its pauses, as they arrive, and ignores the knocks.

part sounds_lemmas

import ../signal/framing { Power }
import ../signal/solver { Frame }
import ./quiet { Gate, is_quiet }
import ./stretch { StretchFrames }

// A number of frames. Each overlaps the next two, so a shorter pause would let two sounds share
// samples.
pub type PauseFrames = Int where 2 <= it <= 10_000

// Says of each frame whether it's quiet. The other rules here go by these marks.
pub spec fn marks_of(frames: [Frame], powers: [Int], size: Int) -> [Bool] {
  require powers.size == frames.size, size >= 1
  claim result.size == frames.size

  if frames.is_empty() { return [] }

  last = frames.size - 1
  marks_of(frames[..last], powers[..last], size)
    + [is_quiet(frames[last], powers[last], frames[..last], powers[..last], size)]
}

// Says whether there are frames in all of `from..to`, and none of them is quiet.
spec fn is_loud(marks: [Bool], from: Int, to: Int) -> Bool {
  0 <= from <= to <= marks.size and every i in from..to { not marks[i] }
}

// Says whether the frames in `from..to` are enough quiet ones, with nothing among them but knocks.
pub spec fn is_pause(marks: [Bool], from: Int, to: Int, size: Int, pause: Int) -> Bool {
  opaque
  0 <= from < to <= marks.size
    and marks[from]
    and marks[to - 1]
    and marks[from..to].count(mark => mark) >= pause
    and every first in from..to {
      every end in first..to { if is_loud(marks, first, end) { 2 * (end - first) < size } }
    }
}

// Says whether all the frames that there are in `from..to` are quiet.
spec fn is_hush(marks: [Bool], from: Int, to: Int) -> Bool {
  every i in max(from, 0)..min(to, marks.size) { marks[i] }
}

// Says whether the frames in `first..end` start and end with one that isn't quiet, and have a pause
// or an end of the drill on each side, and no pause among them.
spec fn is_sound(marks: [Bool], first: Int, end: Int, pause: Int) -> Bool {
  0 <= first < end <= marks.size
    and not marks[first]
    and not marks[end - 1]
    and is_hush(marks, first - pause, first)
    and is_hush(marks, end, end + pause)
    and every i in first..end { not is_hush(marks, i, i + pause) }
}

spec fn is_try(marks: [Bool], first: Int, end: Int, size: Int, pause: Int) -> Bool {
  is_sound(marks, first, end, pause) and 2 * marks[first..end].count(mark => not mark) >= size
}

// The frames in `first..end`.
pub spec data Span { first: Int, end: Int }

// Lists the try that ends just before frame `end`, if there is one.
spec fn ending_at(marks: [Bool], end: Int, size: Int, pause: Int) -> [Span] {
  opaque

  claim if result is [span] {
    span.end == end and is_try(marks, span.first, end, size, pause)
  } else {
    result.is_empty() and every first in 0..end { not is_try(marks, first, end, size, pause) }
  }

  first = range_list(0, end).find_where(i => is_try(marks, i, end, size, pause)) else return []
  [Span { first, end }]
}

// Lists the tries whose pauses are complete, in order.
pub spec fn closed_tries(marks: [Bool], size: Int, pause: Int) -> [Span] {
  claim result.size <= marks.size

  if marks.is_empty() { return [] }

  closed_tries(marks[..marks.size - 1], size, pause)
    + ending_at(marks, marks.size - pause, size, pause)
}

// Lists the try whose pause isn't complete, if there is one.
pub spec fn open_tries(marks: [Bool], size: Int, pause: Int) -> [Span] {
  last = marks.find_last_where(mark => not mark) else return []
  if marks.size - (last + 1) < pause { ending_at(marks, last + 1, size, pause) } else { [] }
}

// The frames from the drill's frame `first` on. The first and the last of them aren't quiet.
pub data Sound { first: Size, frames: List<Frame>, powers: List<Power> }

pub spec fn Sound.end(self) -> Int { @first + @frames.size }

pub spec fn Sound.is_part_of(self, frames: [Frame], powers: [Int]) -> Bool {
  @first < @end() <= frames.size == powers.size
    and @frames == frames[@first..@end()]
    and @powers == powers[@first..@end()]
}

pub spec fn spans_of(found: Sound?) -> [Span] {
  sound = found else return []
  [Span { first: sound.first, end: sound.end() }]
}

pub type Splitter {
  pub readonly gate: Gate,
  pub readonly pause_frames: PauseFrames,
  pub readonly frame_count: Size = 0,
  open: OpenSound = OpenSound {},
}
  claim @frame_count == @gate.frames.size == @gate.powers.size
  claim @open.frames.size <= @frame_count
    and @open.frames == @gate.frames[@frame_count - @open.frames.size..]
    and @open.powers == @gate.powers[@frame_count - @open.frames.size..]
  claim @open.fits(marks_of(@gate.frames, @gate.powers, @gate.stretch_frames), @pause_frames)

pub spec fn Splitter.marks(self) -> [Bool] {
  marks_of(@gate.frames, @gate.powers, @gate.stretch_frames)
}

pub spec fn Splitter.closed_spans(self) -> [Span] {
  closed_tries(@marks(), @gate.stretch_frames, @pause_frames)
}

pub spec fn Splitter.open_spans(self) -> [Span] {
  open_tries(@marks(), @gate.stretch_frames, @pause_frames)
}

// Lists the tries that a drill should have reported by now.
pub spec fn Splitter.spans(self, is_ended: Bool) -> [Span] {
  @closed_spans() + if is_ended { @open_spans() } else { [] }
}

pub fn Splitter.new(stretch_frames: StretchFrames, pause_frames: PauseFrames) -> Splitter {
  Splitter { gate: Gate.new(stretch_frames), pause_frames }
}

// Takes the next frame. If that completes the pause after a try, it returns the try's sound.
pub fn Splitter.hear(edit self, frame: Frame, power: Power) -> Sound? {
  proved require @frame_count < 1 << 48
  claim @gate.frames == old @gate.frames + [frame] and @gate.powers == old @gate.powers + [power]
  claim @gate.stretch_frames == old @gate.stretch_frames and @pause_frames == old @pause_frames
  claim @closed_spans() == (old self).closed_spans() + spans_of(result)
  claim if result is some(sound) { sound.is_part_of(@gate.frames, @gate.powers) }

  spec before = @marks()
  spec size = @gate.stretch_frames
  mark = @gate.hear(frame, power)
  @frame_count += 1
  spec marks = before + [mark]
  prove marks_of(@gate.frames, @gate.powers, size) == marks
  prove closed_tries(marks, size, @pause_frames)
    == closed_tries(before, size, @pause_frames)
      + ending_at(marks, marks.size - @pause_frames, size, @pause_frames)
  if mark and @open.frames.is_empty() { return none }

  spec was_open = @open
  @open.push(frame, power, mark)
  proof sound_goes_on(was_open, @open, before, mark, @pause_frames)
  if @open.quiet_run < @pause_frames { return none }

  proof try_is_found(@open, marks, size, @pause_frames)
  closed = replace(edit @open, OpenSound {})
  closed.as_try(@frame_count, @gate.stretch_frames)
}

// Returns the sound that no pause has followed yet, unless it's a knock.
pub fn Splitter.open_try(self) -> Sound? {
  claim spans_of(result) == @open_spans()
  claim if result is some(sound) { sound.is_part_of(@gate.frames, @gate.powers) }

  @open.as_try(@frame_count, @gate.stretch_frames)
}

// The latest sound, and the quiet frames that have followed it. It's empty during a pause.
type OpenSound {
  frames: List<Frame> = [],
  powers: List<Power> = [],
  // How many of those frames aren't quiet, and how many at their end are.
  loud_count: Size = 0,
  quiet_run: Size = 0,
}
  claim @powers.size == @frames.size and @loud_count + @quiet_run <= @frames.size

fn OpenSound.push(edit self, frame: Frame, power: Power, is_hushed: Bool) {
  @frames.push(frame)
  @powers.push(power)
  @loud_count += Int(not is_hushed)
  @quiet_run = if is_hushed { @quiet_run + 1 } else { 0 }
}

// Returns none for a knock. `frame_count` is the whole drill's.
fn OpenSound.as_try(self, frame_count: Size, stretch_frames: StretchFrames) -> Sound? {
  require @frames.size <= frame_count

  if 2 * @loud_count < stretch_frames { return none }

  size = @frames.size - @quiet_run
  Sound { first: frame_count - @frames.size, frames: @frames[..size], powers: @powers[..size] }
}

// Says whether this is the sound that's open after these frames.
spec fn OpenSound.fits(self, marks: [Bool], pause: Int) -> Bool {
  if @frames.is_empty() { return is_hush(marks, marks.size - pause, marks.size) }

  @quiet_run < pause and @is_last_sound(marks, pause)
}

spec fn OpenSound.is_last_sound(self, marks: [Bool], pause: Int) -> Bool {
  (first, end) = (marks.size - @frames.size, marks.size - @quiet_run)
  is_sound(marks, first, end, pause) and @loud_count == marks[first..end].count(mark => not mark)
}
