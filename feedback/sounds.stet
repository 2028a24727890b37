// Divides a drill's frames into sounds at its pauses, as they arrive, and ignores the knocks.
import ../signal/framing { Power }
import ../signal/solver { Frame }
import ./quiet { Gate }
import ./stretch { StretchFrames }

// A number of frames. Each overlaps the next two, so a shorter pause would let two sounds share
// samples.
pub type PauseFrames = Int where 2 <= it <= 10_000

// The frames from the drill's frame `first` on. The first and the last of them aren't quiet.
pub data Sound { first: Size, frames: List<Frame>, powers: List<Power> }

pub type Splitter {
  gate: Gate,
  pause_frames: PauseFrames,
  pub readonly frame_count: Size = 0,
  // These are the sound that's open, if any, and the quiet frames that have followed it.
  frames: List<Frame> = [],
  powers: List<Power> = [],
  // How many of those frames aren't quiet, and how many at their end are.
  loud_count: Size = 0,
  quiet_run: Size = 0,
}

pub fn Splitter.new(stretch_frames: StretchFrames, pause_frames: PauseFrames) -> Splitter {
  Splitter { gate: Gate.new(stretch_frames), pause_frames }
}

// Takes the next frame. If that completes the pause after a try, it returns the try's sound.
pub fn Splitter.hear(edit self, frame: Frame, power: Power) -> Sound? {
  is_quiet = @gate.hear(frame, power)
  @frame_count += 1
  if is_quiet and @frames.is_empty() { return none }

  @frames.push(frame)
  @powers.push(power)
  @loud_count += Int(not is_quiet)
  @quiet_run = if is_quiet { @quiet_run + 1 } else { 0 }
  if @quiet_run == @pause_frames { @close() } else { none }
}

// Closes the sound that's open, and returns it unless it's a knock.
pub fn Splitter.close(edit self) -> Sound? {
  is_try = 2 * @loud_count >= @gate.stretch_frames
  size = @frames.size - @quiet_run
  var sound = Sound {
    first: @frame_count - @frames.size,
    frames: @frames.take(),
    powers: @powers.take(),
  }

  sound.frames.truncate(size)
  sound.powers.truncate(size)
  (@loud_count, @quiet_run) = (0, 0)
  if is_try { sound } else { none }
}
