// Links the formants of neighboring frames, and finds the stretch in which they're steadiest, of
// those that are loud enough to be the speaker's.
import ../signal/formants { Formants }
import ../signal/framing { Power }
import ../signal/solver { Frame }
import ./bark { Millibarks }

// This is longer than a breath, and keeps a stretch's sums within 64 bits.
pub const max_frames = 10_000

// A number of frames.
pub type StretchFrames = Int where 2 <= it <= max_frames

// A mouth can't move a formant by more than a Bark in one hop, so a larger jump means that the two
// frames picked different resonances.
const max_jump = bark.unit

// A sound that's under a quarter as loud as another is taken to be the room. Power goes by the
// square of loudness.
const contender_power_ratio = 4 * 4

// Says whether both frames are good, and have the same two resonances.
pub spec fn is_linked(earlier: Frame, later: Frame) -> Bool {
  earlier is :good(a)
    and later is :good(b)
    and (bark.of(a.f1) - bark.of(b.f1)).abs() <= 1000
    and (bark.of(a.f2) - bark.of(b.f2)).abs() <= 1000
}

// Says whether there are `size` frames from `first` on, which are all good and linked.
pub spec fn is_held(frames: [Frame], first: Int, size: Int) -> Bool {
  0 <= first
    and first + size <= frames.size
    and (every i in first..first + size { frames[i] is :good(_) })
    and (every i in first + 1..first + size { is_linked(frames[i - 1], frames[i]) })
}

// A stretch is as loud as its quietest frame.
pub spec fn least_power(powers: [Int], first: Int, size: Int) -> Int {
  require 0 <= first, 1 <= size, first + size <= powers.size
  claim every i in first..first + size { result <= powers[i] }
  claim any i in first..first + size { result == powers[i] }

  last = powers[first + size - 1]
  if size == 1 { last } else { min(least_power(powers, first, size - 1), last) }
}

// Says whether the stretch is held, and is at least a quarter as loud as every other that is. That
// takes a 16th of the power.
pub spec fn is_contender(frames: [Frame], powers: [Int], first: Int, size: Int) -> Bool {
  require powers.size == frames.size, size >= 1

  is_held(frames, first, size) and every other in 0..frames.size {
    if is_held(frames, other, size) {
      16 * least_power(powers, first, size) >= least_power(powers, other, size)
    }
  }
}

// The variance of F1 plus that of F2, in millibarks, times the square of the number of frames.
pub spec fn spread(frames: [Frame]) -> Int {
  frames.size * frames.sum(frame => square_of(frame))
    - frames.sum(frame => x_of(frame)) * frames.sum(frame => x_of(frame))
    - frames.sum(frame => y_of(frame)) * frames.sum(frame => y_of(frame))
}

spec fn x_of(frame: Frame) -> Int {
  if frame is :good(pair) { bark.of(pair.f1) } else { 0 }
}

spec fn y_of(frame: Frame) -> Int {
  if frame is :good(pair) { bark.of(pair.f2) } else { 0 }
}

spec fn square_of(frame: Frame) -> Int { x_of(frame) * x_of(frame) + y_of(frame) * y_of(frame) }

// Says whether the stretch at `first` is a contender, no other is steadier, and no earlier one is
// as steady.
pub spec fn is_steadiest(frames: [Frame], powers: [Int], first: Int, size: Int) -> Bool {
  require powers.size == frames.size, size >= 1

  is_contender(frames, powers, first, size) and every other in 0..frames.size {
    if is_contender(frames, powers, other, size) {
      spread(frames[first..first + size]) + Int(other < first)
        <= spread(frames[other..other + size])
    }
  }
}

pub data Steadiest { first: Size, spread: Int }

// Finds the steadiest run of `size` linked frames that's at least a quarter as loud as the loudest.
pub fn steadiest(frames: [Frame], powers: [Power], size: StretchFrames) -> Steadiest? {
  require powers.size == frames.size
  claim if result is some(best) {
    is_steadiest(frames, powers, best.first, size)
      and best.spread == spread(frames[best.first..best.first + size])
  } else {
    every first in 0..frames.size { not is_held(frames, first, size) }
  }

  loudest = loudest_power(frames, powers, size)
  steadiest_reaching(frames, powers, size, loudest.ceil_div(contender_power_ratio))
}

// Returns the power of the loudest held stretch, or 0. Its time doesn't grow with `size`.
fn loudest_power(frames: [Frame], powers: [Power], size: StretchFrames) -> Power {
  require powers.size == frames.size
  claim result == 0 or has_stretch_of(frames, powers, size, result)
  claim is_ceiling(frames, powers, size, result, 0, frames.size)

  // Every stretch includes one of the frames that this visits.
  var loudest: Power = 0, at = 0
  while at < frames.size {
    invariant is_ceiling(frames, powers, size, loudest, 0, at - size + 1)

    loudest = louder_through(frames, powers, size, at, loudest)
    at += size
  }

  loudest
}

// Returns the power of the loudest held stretch that includes frame `at`, or the record if none
// beats that.
fn louder_through(
  frames: [Frame],
  powers: [Power],
  size: StretchFrames,
  at: Size,
  record: Power,
) -> Power {
  require powers.size == frames.size, at < frames.size
  claim result == record or (result > record and has_stretch_of(frames, powers, size, result))
  claim is_ceiling(frames, powers, size, result, at - size + 1, at + 1)

  if frames[at] is not :good(_) { return record }

  // The run grows toward the louder of its two neighbors.
  var first: Size = at, end = at + 1, power = powers[at]
  while power > record {
    invariant first <= at < end <= first + size and is_held(frames, first, end - first)
    invariant power == least_power(powers, first, end - first)

    // Any stretch through `at` has one of those neighbors, so none can be louder than the run.
    invariant is_ceiling(frames, powers, size, power, at - size + 1, at + 1)
    decreases size - (end - first)

    if end - first == size { return power }

    can_precede = first > 0 and links(frames[first - 1], frames[first])
    can_follow = end < frames.size and links(frames[end - 1], frames[end])
    if can_precede and (not can_follow or powers[first - 1] > powers[end]) {
      first -= 1
      power = min(power, powers[first])
    } else if can_follow {
      power = min(power, powers[end])
      end += 1
    } else {
      break
    }
  }

  record
}

// Finds the steadiest run of `size` linked frames whose powers all reach the floor, in one pass.
fn steadiest_reaching(
  frames: [Frame],
  powers: [Power],
  size: StretchFrames,
  floor: Power,
) -> Steadiest? {
  require powers.size == frames.size
  claim is_best_before(frames, powers, size, floor, result, frames.size)

  var best: Steadiest? = none

  // The frames from `first` up to the current one are linked, and `totals` adds them up.
  var first: Size = 0, totals = Totals {}, last = Point { x: 0, y: 0 }
  for i, frame in frames {
    invariant first <= i < first + size and is_held(frames, first, i - first)
    invariant every k in first..i { powers[k] >= floor }
    invariant totals.adds_up(frames[first..i])
    invariant first == i or (last.x == x_of(frames[i - 1]) and last.y == y_of(frames[i - 1]))
    invariant is_best_before(frames, powers, size, floor, best, first)

    // A stretch is as loud as its quietest frame, so a faint frame rules out all that include it.
    if frame is not :good(pair) or powers[i] < floor {
      (first, totals) = (i + 1, Totals {})
      continue
    }

    point = point_of(pair)
    prove first == i or point.is_near(last) == is_linked(frames[i - 1], frame)
    if not point.is_near(last) { (first, totals) = (i, Totals {}) }
    last = point
    prove is_best_before(frames, powers, size, floor, best, first)
    proof totals_fit(totals, frames[first..i])
    totals.add(point, 1)
    prove totals.adds_up(frames[first..i + 1])
    prove is_held(frames, first, i + 1 - first)
    if i + 1 - first < size { continue }

    proof totals_fit(totals, frames[first..i + 1])
    candidate = Steadiest { first, spread: totals.spread(size) }
    prove candidate.spread == spread(frames[first..first + size])
    if best is not some(other) or candidate.spread < other.spread { best = candidate }
    :good(oldest) = frames[first] else panic("only good frames are linked")
    totals.add(point_of(oldest), -1)
    first += 1
  }

  best
}

// A place on the vowel chart.
type Point { x: u16, y: u16 }

inline fn point_of(pair: Formants) -> Point {
  Point { x: bark.look_up(pair.f1), y: bark.look_up(pair.f2) }
}

inline fn Point.is_near(self, other: Point) -> Bool {
  -max_jump <= Int(@x) - other.x <= max_jump and -max_jump <= Int(@y) - other.y <= max_jump
}

pub inline fn links(earlier: Frame, later: Frame) -> Bool {
  claim result == is_linked(earlier, later)

  earlier is :good(a) and later is :good(b) and point_of(a).is_near(point_of(b))
}

type Totals { x: Int = 0, y: Int = 0, squares: Int = 0 }

inline fn Totals.add(edit self, point: Point, sign: Int) {
  (x, y) = (Int(point.x), Int(point.y))
  @x += sign * x
  @y += sign * y
  @squares += sign * (x * x + y * y)
}

fn Totals.spread(self, size: StretchFrames) -> Int {
  proved require @fits()

  size * @squares - @x * @x - @y * @y
}

// Says whether these could be the totals of the longest stretch.
spec fn Totals.fits(self) -> Bool {
  0 <= @x <= max_frames * bark.max_millibarks
    and 0 <= @y <= max_frames * bark.max_millibarks
    and 0 <= @squares <= max_frames * bark.max_squared_distance
}

spec fn Totals.adds_up(self, frames: [Frame]) -> Bool {
  @x == frames.sum(frame => x_of(frame))
    and @y == frames.sum(frame => y_of(frame))
    and @squares == frames.sum(frame => square_of(frame))
}

pub spec fn has_stretch_of(frames: [Frame], powers: [Int], size: Int, power: Int) -> Bool {
  require powers.size == frames.size, size >= 1

  any first in 0..frames.size {
    is_held(frames, first, size) and least_power(powers, first, size) == power
  }
}

// Says whether no held stretch that starts in `from..to` has more than this power.
pub spec fn is_ceiling(
  frames: [Frame],
  powers: [Int],
  size: Int,
  power: Int,
  from: Int,
  to: Int,
) -> Bool {
  require powers.size == frames.size, size >= 1

  every first in from..to {
    if is_held(frames, first, size) { least_power(powers, first, size) <= power }
  }
}

spec fn reaches(frames: [Frame], powers: [Int], first: Int, size: Int, floor: Int) -> Bool {
  require powers.size == frames.size, size >= 1

  is_held(frames, first, size) and least_power(powers, first, size) >= floor
}

// Says whether `best` is the steadiest of the held stretches that reach the floor, and start before
// `limit`.
spec fn is_best_before(
  frames: [Frame],
  powers: [Int],
  size: Int,
  floor: Int,
  best: Steadiest?,
  limit: Int,
) -> Bool {
  require powers.size == frames.size, size >= 1

  found = best
    else return every other in 0..limit { not reaches(frames, powers, other, size, floor) }
  found.first < limit
    and reaches(frames, powers, found.first, size, floor)
    and found.spread == spread(frames[found.first..found.first + size])
    and every other in 0..limit {
      if reaches(frames, powers, other, size, floor) {
        found.spread + Int(other < found.first) <= spread(frames[other..other + size])
      }
    }
}

proof fn totals_fit(totals: Totals, frames: [Frame]) {
  require totals.adds_up(frames), frames.size <= max_frames
  claim totals.fits()
}

// A variance is never negative, and the chart has a limited size.
pub proof fn spread_is_bounded(frames: [Frame]) {
  claim 0 <= spread(frames) <= frames.size * frames.size * bark.max_squared_distance

  if frames.last() is some(last) {
    spec rest = frames[..frames.size - 1]
    spread_is_bounded(rest)
    gaps_are_squares(rest, x_of(last), y_of(last))
    prove spread(frames) == spread(rest) + squared_gaps(rest, x_of(last), y_of(last))
    prove frames.sum(frame => square_of(frame)) <= frames.size * bark.max_squared_distance
  }
}

// The sum of the squares of the frames' distances from a point.
spec fn squared_gaps(frames: [Frame], x: Int, y: Int) -> Int {
  frames.sum(frame => square_of(frame))
    - 2 * x * frames.sum(frame => x_of(frame))
    - 2 * y * frames.sum(frame => y_of(frame))
    + frames.size * (x * x + y * y)
}

proof fn gaps_are_squares(frames: [Frame], x: Int, y: Int) {
  claim squared_gaps(frames, x, y) >= 0

  if frames.last() is some(last) {
    spec rest = frames[..frames.size - 1]
    spec across = x_of(last) - x
    spec up = y_of(last) - y
    gaps_are_squares(rest, x, y)
    prove squared_gaps(frames, x, y) == squared_gaps(rest, x, y) + across * across + up * up
  }
}
