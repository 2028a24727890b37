// Splits a drill's frames into tries at its pauses, as they arrive.
//
// A burst is an unbroken run of frames that aren't quiet. One of under half a stretch is a knock,
// which neither makes a try nor breaks a pause.

part splitting_model, splitting_lemmas

import ../signal/framing { Power, max_samples }
import ../signal/solver { Frame }
import ./quiet as gates { Gate }
import ./stretch { StretchFrames }

// A number of frames. Each overlaps the next two, so a shorter pause would let two tries share
// samples.
pub type PauseFrames = Int where 2 <= it <= 10_000

// A try's frames, from the drill's frame `first` on. The first and the last of them aren't quiet.
pub data TryFrames { first: Size, frames: List<Frame>, powers: List<Power> }

pub type Splitter {
  pub readonly gate: Gate,
  pub readonly pause_frames: PauseFrames,
  pub readonly frame_count: Size = 0,
  open: OpenFrames = OpenFrames {},
}
  claim @frame_count == @gate.frames.size == @gate.powers.size
  claim @open.frames.size <= @frame_count
    and @open.frames == @gate.frames[@frame_count - @open.frames.size..]
    and @open.powers == @gate.powers[@frame_count - @open.frames.size..]
  claim @open.fits(
    quiet_flags_of(@gate.frames, @gate.powers, @gate.stretch_frames),
    @gate.stretch_frames,
    @pause_frames,
  )
  claim @open.quiet_count < @pause_frames

  // There's a pause between any two tries, and none within one, even if it's still open.
  claim are_apart(@closed_spans(), @pause_frames)
  claim every span in @closed_spans() {
    0 <= span.first
      and span.end + @pause_frames <= @frame_count - @open.frames.size
      and is_unbroken(@quiet_flags(), span.first, span.end, @gate.stretch_frames, @pause_frames)
  }
  claim is_unbroken(
    @quiet_flags(),
    @frame_count - @open.frames.size,
    @frame_count,
    @gate.stretch_frames,
    @pause_frames,
  )

pub fn Splitter.new(stretch_frames: StretchFrames, pause_frames: PauseFrames) -> Splitter {
  Splitter { gate: Gate.new(stretch_frames), pause_frames }
}

// Takes the next frame. If that completes the pause after a try, it returns the try's frames.
pub fn Splitter.hear(edit self, frame: Frame, power: Power) -> TryFrames? {
  proved require @frame_count < max_samples
  claim @gate.frames == old @gate.frames + [frame] and @gate.powers == old @gate.powers + [power]
  claim @gate.stretch_frames == old @gate.stretch_frames and @pause_frames == old @pause_frames
  claim @closed_spans() == (old self).closed_spans() + spans_of(result)
  claim if result is some(found) { found.is_part_of(@gate.frames, @gate.powers) }

  spec before = @quiet_flags()
  spec size = @gate.stretch_frames
  is_quiet = @gate.hear(frame, power)
  @frame_count += 1
  spec quiet = before + [is_quiet]
  prove quiet_flags_of(@gate.frames, @gate.powers, size) == quiet
  prove closed_tries(quiet, size, @pause_frames)
    == closed_tries(before, size, @pause_frames) + just_closed(quiet, size, @pause_frames)

  spec was_open = @open
  @open.push(frame, power, is_quiet, @gate.stretch_frames)
  proof open_frames_go_on(was_open, @open, before, is_quiet, size, @pause_frames)
  proof closing_is_found(was_open, @open, before, is_quiet, size, @pause_frames)
  proof pauses_are_kept(before, is_quiet, size, @pause_frames)
  if @open.quiet_count < @pause_frames {
    prove every from in quiet.size - @open.frames.size..quiet.size {
      not is_pause(quiet, from, quiet.size, size, @pause_frames)
    } by {
      no_pause_ends_here(@open, quiet, from, size, @pause_frames)
    }

    return none
  }

  proof try_is_closed(@open, quiet, size, @pause_frames)
  closed = replace(edit @open, OpenFrames {})
  closed.as_try(@frame_count)
}

// Returns the try that no pause has followed yet, if there is one.
pub fn Splitter.open_try(self) -> TryFrames? {
  claim spans_of(result) == @open_spans()
  claim if result is some(found) { found.is_part_of(@gate.frames, @gate.powers) }

  @open.as_try(@frame_count)
}

// The latest try, and the quiet frames and knocks that have followed it. Between tries, it only has
// a burst that may yet start one.
type OpenFrames {
  frames: List<Frame> = [],
  powers: List<Power> = [],
  // How many of those frames are the try's, and how many of the rest are quiet.
  try_size: Size = 0,
  quiet_count: Size = 0,
  // How many frames at their end aren't quiet.
  burst_size: Size = 0,
}
  claim @powers.size == @frames.size and @try_size + @quiet_count <= @frames.size
  claim @burst_size <= @frames.size

fn OpenFrames.push(
  edit self,
  frame: Frame,
  power: Power,
  is_quiet: Bool,
  stretch_frames: StretchFrames,
) {
  if is_quiet and @try_size == 0 {
    self = OpenFrames {}
    return
  }

  @frames.push(frame)
  @powers.push(power)
  @quiet_count += Int(is_quiet)
  @burst_size = if is_quiet { 0 } else { @burst_size + 1 }
  if 2 * @burst_size >= stretch_frames { (@try_size, @quiet_count) = (@frames.size, 0) }
}

// `frame_count` is the whole drill's.
fn OpenFrames.as_try(self, frame_count: Size) -> TryFrames? {
  require @frames.size <= frame_count

  if @try_size == 0 { return none }

  TryFrames {
    first: frame_count - @frames.size,
    frames: @frames[..@try_size],
    powers: @powers[..@try_size],
  }
}
