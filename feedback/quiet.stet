// Says which of a drill's frames are quiet, as they arrive. That depends on the loudest stretch so
// far, which this keeps track of in a time that doesn't grow with a stretch's length.
import ../signal/framing { Power }
import ../signal/solver { Frame }
import ./stretch { StretchFrames, has_stretch_of, is_ceiling, is_held, least_power }

// A frame that's under an eighth as loud as a stretch is taken to be the room. Power goes by the
// square of loudness.
const quiet_power_ratio = 8 * 8

// Says whether a frame is quiet, given all those before it. An eighth of the loudness is a 64th of
// the power.
pub spec fn is_quiet(frame: Frame, power: Int, frames: [Frame], powers: [Int], size: Int) -> Bool {
  require powers.size == frames.size, size >= 1

  is_faint = any first in 0..frames.size {
    is_held(frames, first, size) and 64 * power < least_power(powers, first, size)
  }

  frame is :silent or (is_faint and frame is not :clipped)
}

pub type Gate {
  pub readonly stretch_frames: StretchFrames,
  // The power of the loudest stretch so far, or 0.
  loudest: Power = 0,
  last: Frame = :silent,
  // The latest frames that are good and linked, which are one short of a stretch at most.
  run: Run = Run {},
  // All that it has heard.
  pub readonly frames: ProofOnly<List<Frame>> = proof_only([]),
  pub readonly powers: ProofOnly<List<Power>> = proof_only([]),
}
  claim @powers.size == @frames.size and @last == (@frames.last() else :silent)
  claim is_loudest(@loudest, @frames, @powers, @stretch_frames)
  claim @run.powers.size < @stretch_frames
    and is_last_run(@frames, @run.powers.size, @stretch_frames - 1)
    and @run.powers == @powers[@powers.size - @run.powers.size..]

spec fn is_loudest(power: Int, frames: [Frame], powers: [Int], size: Int) -> Bool {
  require powers.size == frames.size, size >= 1

  (power == 0 or has_stretch_of(frames, powers, size, power))
    and is_ceiling(frames, powers, size, power, 0, frames.size)
}

// Says whether the last `count` frames are held, and no more are unless that's the limit.
spec fn is_last_run(frames: [Frame], count: Int, limit: Int) -> Bool {
  0 <= count <= limit
    and is_held(frames, frames.size - count, count)
    and (count == limit or not is_held(frames, frames.size - count - 1, count + 1))
}

pub fn Gate.new(stretch_frames: StretchFrames) -> Gate { Gate { stretch_frames } }

// Takes the next frame, and returns true if it's quiet.
pub fn Gate.hear(edit self, frame: Frame, power: Power) -> Bool {
  claim result == is_quiet(frame, power, old @frames, old @powers, @stretch_frames)
  claim @frames == old @frames + [frame] and @powers == old @powers + [power]
  claim @stretch_frames == old @stretch_frames

  answer = match frame {
    :silent => true
    :clipped => false
    :unsolved | :good(_) => power < @loudest.ceil_div(quiet_power_ratio)
  }

  prove answer == is_quiet(frame, power, @frames, @powers, @stretch_frames)
  spec before = @loudest
  spec earlier_frames = @frames
  spec earlier_powers = @powers
  @frames = proof_only(@frames + [frame])
  @powers = proof_only(@powers + [power])
  if not stretch.links(@last, frame) { @run.clear() }
  if frame is :good(_) { @run.push(power) }
  prove is_last_run(@frames, @run.powers.size, @stretch_frames)
  prove @run.powers == @powers[@powers.size - @run.powers.size..]
  if @run.size() == @stretch_frames { @loudest = max(@loudest, @run.advance()) }
  proof loudest_goes_on(
    before, @loudest, earlier_frames, earlier_powers, frame, power, @stretch_frames,
  )
  @last = frame
  answer
}

// A new frame can only add the stretch that ends with it.
proof fn loudest_goes_on(
  before: Int,
  after: Int,
  frames: [Frame],
  powers: [Int],
  frame: Frame,
  power: Int,
  size: Int,
) {
  spec first = frames.size + 1 - size

  require powers.size == frames.size, size >= 1, is_loudest(before, frames, powers, size)
  require after
    == if is_held(frames + [frame], first, size) {
      max(before, least_power(powers + [power], first, size))
    } else {
      before
    }

  claim is_loudest(after, frames + [frame], powers + [power], size)

  prove every k in 0..first {
    is_held(frames + [frame], k, size) == is_held(frames, k, size)
      and least_power(powers + [power], k, size) == least_power(powers, k, size)
  }
}

// A queue of frames' powers that knows the least of them. It's made of two stacks.
type Run {
  // For each of the older frames, the least power from there to the last of them. The oldest is on
  // top.
  older: List<Power> = [],
  newer: List<Power> = [],
  least_newer: Power = Int.max_value(),
  powers: ProofOnly<List<Int>> = proof_only([]),
}
  claim @powers.size == @older.size + @newer.size and @newer == @powers[@older.size..]
  claim every k, least in @older { is_least(least, @powers[@older.size - 1 - k..@older.size]) }
  claim if @newer.is_empty() {
    @least_newer == Int.max_value()
  } else {
    is_least(@least_newer, @newer)
  }

spec fn is_least(least: Int, powers: [Int]) -> Bool {
  powers.has(least) and every power in powers { least <= power }
}

fn Run.size(self) -> Int { @older.size + @newer.size }

fn Run.clear(edit self) {
  claim @powers.is_empty()

  @older.clear()
  @newer.clear()
  @least_newer = Int.max_value()
  @powers = proof_only([])
}

fn Run.push(edit self, power: Power) {
  claim @powers == old @powers + [power]

  @newer.push(power)
  @least_newer = min(@least_newer, power)
  @powers = proof_only(@powers + [power])
}

// Returns the least power, and then drops the oldest frame.
fn Run.advance(edit self) -> Power {
  require @size() > 0
  claim is_least(result, old @powers) and @powers == (old @powers)[1..]

  if @older.is_empty() {
    var least: Power = Int.max_value()
    for power in reverse @newer {
      // The newest frame ends up at the bottom of the stack.
      invariant every k, each in @older { is_least(each, @newer[@newer.size - 1 - k..]) }

      least = min(least, power)
      @older.push(least)
    }

    @newer.clear()
    @least_newer = Int.max_value()
  }

  least_older = @older.pop() else panic("the run has a frame")
  @powers = proof_only(@powers[1..])
  min(least_older, @least_newer)
}
