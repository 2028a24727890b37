// Says which of a drill's frames are quiet, as they arrive. That depends on the loudest stretch so
// far, which this keeps track of in a time that doesn't grow with a stretch's length.
import ../signal/framing { Power }
import ../signal/solver { Frame }
import ./stretch { StretchFrames }

// A frame that's under an eighth as loud as a stretch is taken to be the room. Power goes by the
// square of loudness.
const max_power_ratio = 8 * 8

pub type Gate {
  pub readonly stretch_frames: StretchFrames,
  // The power of the loudest stretch so far, or 0.
  loudest: Power = 0,
  last: Frame = :silent,
  // The latest frames that are good and linked, which are one short of a stretch at most.
  run: Run = Run {},
}

pub fn Gate.new(stretch_frames: StretchFrames) -> Gate { Gate { stretch_frames } }

// Takes the next frame, and returns true if it's quiet.
pub fn Gate.hear(edit self, frame: Frame, power: Power) -> Bool {
  is_quiet = match frame {
    :silent => true
    :clipped => false
    :unsolved | :good(_) => power < @loudest.ceil_div(max_power_ratio)
  }

  if not stretch.links(@last, frame) { @run.clear() }
  if frame is :good(_) { @run.push(power) }
  if @run.size() == @stretch_frames { @loudest = max(@loudest, @run.advance()) }
  @last = frame
  is_quiet
}

// A queue of frames' powers that knows the least of them. It's made of two stacks.
type Run {
  // For each of the older frames, the least power from there to the last of them. The oldest is on
  // top.
  older: List<Power> = [],
  newer: List<Power> = [],
  least_newer: Power = Int.max_value(),
}

fn Run.size(self) -> Int { @older.size + @newer.size }

fn Run.clear(edit self) {
  @older.clear()
  @newer.clear()
  @least_newer = Int.max_value()
}

fn Run.push(edit self, power: Power) {
  @newer.push(power)
  @least_newer = min(@least_newer, power)
}

// Returns the least power, and then drops the oldest frame.
fn Run.advance(edit self) -> Power {
  require @size() > 0

  if @older.is_empty() {
    var least: Power = Int.max_value()
    for power in reverse @newer {
      least = min(least, power)
      @older.push(least)
    }

    @newer.clear()
    @least_newer = Int.max_value()
  }

  least_older = @older.pop() else panic("the run has a frame")
  min(least_older, @least_newer)
}
