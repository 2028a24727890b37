// Says how far a vowel is from its target, and which way to move it.
import ../signal/formants { Formants, formants_of }
import ./bark

// The whole range of hearing is 24 Bark, so a larger tolerance was probably given in Hz.
type Radius = Int where 1 <= it <= 24 * bark.unit

// A circle on the vowel chart, whose axes are F1 and F2 on the Bark scale.
pub type Target { pub readonly formants: Formants, radius: Radius }

pub type InvalidTarget = formants | tolerance

InvalidTarget is Shown {
  fn text(self) -> Text {
    match self {
      :formants => "F1 has to be 180 to 1200 Hz, and F2 500 to 3400 Hz and at least 100 Hz above it"
      :tolerance => "the tolerance has to be from 0.001 to 24 Bark"
    }
  }
}

// Takes the formants in Hz and the tolerance in Bark. It refuses formants that the analysis never
// reports, since nobody could reach them.
pub fn Target.new(f1: Int, f2: Int, tolerance: F64 = 1.0) -> Target fails InvalidTarget {
  spec is_vowel = 180 <= f1 <= 1200 and 500 <= f2 <= 3400 and f2 - f1 >= 100
  claim succeeds == (is_vowel and 0.001 <= tolerance <= 24.0)
  claim fails :formants == not is_vowel

  // The radius is the tolerance, to the nearest thousandth of a Bark.
  claim if succeeds {
    result.formants.f1 == f1
      and result.formants.f2 == f2
      and (F64(result.radius) - 1000.0 * tolerance).abs() <= 0.500_001
  }

  formants = formants_of(f1, f2) else fail InvalidTarget.formants
  if not (0.001 <= tolerance <= 24.0) { fail InvalidTarget.tolerance }

  radius = (tolerance * F64(bark.unit)).round().to_int() else panic("the tolerance is in range")
  Target { formants, radius }
}

pub type Move = raise | lower | keep

// The way that each formant should move in the next attempt.
pub data Direction { f1: Move, f2: Move }

table mouth_cue(f1: Move) -> Str? {
  :raise => "open your mouth more"
  :lower => "open your mouth less"
  :keep  => none
}

table tongue_cue(f2: Move) -> Str? {
  :raise => "bring your tongue forward"
  :lower => "pull your tongue back"
  :keep  => none
}

Direction is Shown {
  fn text(self) -> Text {
    cues = [mouth_cue(@f1), tongue_cue(@f2)].filter_map(cue => cue)
    if cues.is_empty() { "keep it just like that" } else { cues.join(" and ") }
  }
}

// The distance is in Bark, from the target's center.
pub data Comparison { distance: F64, is_on_target: Bool, direction: Direction }

// Says whether the move would take a formant toward the one that's wanted, if it moves it at all.
pub spec fn leads_toward(move: Move, spoken: Int, wanted: Int) -> Bool {
  match move {
    :raise => spoken < wanted
    :lower => spoken > wanted
    :keep => true
  }
}

pub spec fn squared_gap(spoken: bark.Hertz, wanted: bark.Hertz) -> Int {
  (bark.of(wanted) - bark.of(spoken)) * (bark.of(wanted) - bark.of(spoken))
}

// The square of the distance from the target's center, in thousandths of a Bark.
pub spec fn Target.squared_distance(self, spoken: Formants) -> Int {
  squared_gap(spoken.f1, @formants.f1) + squared_gap(spoken.f2, @formants.f2)
}

// Puts attempts in the order of their distances, with no rounding. It's `internal`, as is `nudge`,
// because a `pub` method of Target would be part of the package's interface.
internal fn Target.squared_millibarks_to(self, spoken: Formants) -> Int {
  claim result == @squared_distance(spoken)

  (f1_rise, f2_rise) = @gaps(spoken)
  f1_rise * f1_rise + f2_rise * f2_rise
}

pub fn Target.compare(self, spoken: Formants) -> Comparison {
  spec f1_error = squared_gap(spoken.f1, @formants.f1)
  spec f2_error = squared_gap(spoken.f2, @formants.f2)

  claim result.is_on_target == (f1_error + f2_error <= @radius * @radius)

  // The distance is the one on the chart, apart from rounding.
  spec millibarks = 1000.0 * result.distance
  claim 0.0 <= result.distance <= bark.max_distance
  claim (millibarks * millibarks - F64(f1_error + f2_error)).abs() <= 1e-5

  // The speaker never sees a hit that's beyond the tolerance, or a miss that's within it.
  spec tolerance = F64(@radius) / 1000.0
  claim if result.is_on_target {
    result.distance <= tolerance + 1e-9
  } else {
    result.distance > tolerance
  }

  // The advice never leads away from the target.
  claim leads_toward(result.direction.f1, spoken.f1, @formants.f1)
  claim leads_toward(result.direction.f2, spoken.f2, @formants.f2)

  // A hit gets no advice, and a miss gets some for the formant that's farther off.
  claim result.is_on_target == (result.direction.f1 is :keep and result.direction.f2 is :keep)
  claim if not result.is_on_target and f1_error >= f2_error { result.direction.f1 is not :keep }
  claim if not result.is_on_target and f2_error >= f1_error { result.direction.f2 is not :keep }

  // After a miss, a formant is left alone just when it's within 71% of the tolerance.
  claim if not result.is_on_target {
    (result.direction.f1 is :keep) == (2 * f1_error <= @radius * @radius)
      and (result.direction.f2 is :keep) == (2 * f2_error <= @radius * @radius)
  }

  // So a speaker who corrects only what they're told to will hit the target.
  spec f1_left = if result.direction.f1 is :keep { f1_error } else { 0 }
  spec f2_left = if result.direction.f2 is :keep { f2_error } else { 0 }
  claim f1_left + f2_left <= @radius * @radius

  is_on_target = @squared_millibarks_to(spoken) <= @radius * @radius
  direction = if is_on_target {
    Direction { f1: :keep, f2: :keep }
  } else {
    (f1_rise, f2_rise) = @gaps(spoken)
    Direction { f1: @move_across(f1_rise), f2: @move_across(f2_rise) }
  }

  proof root_beside_radius(@millibarks_to(spoken), f1_error + f2_error, @radius)
  Comparison { distance: @millibarks_to(spoken) / F64(bark.unit), is_on_target, direction }
}

// A formant is left alone if it's within the square that fits inside the target's circle, so that
// the speaker only has to think about what matters.
inline fn Target.move_across(self, gap: Int) -> Move {
  if 2 * gap * gap <= @radius * @radius { :keep } else if gap > 0 { :raise } else { :lower }
}

// Says whether the direction moves just the formants that are farthest off, toward the center.
pub spec fn is_nudge(direction: Direction, spoken: Formants, target: Target) -> Bool {
  f1_error = squared_gap(spoken.f1, target.formants.f1)
  f2_error = squared_gap(spoken.f2, target.formants.f2)
  (direction.f1 is :keep) == (f1_error < f2_error)
    and (direction.f2 is :keep) == (f2_error < f1_error)
    and leads_toward(direction.f1, spoken.f1, target.formants.f1)
    and leads_toward(direction.f2, spoken.f2, target.formants.f2)
}

// Moves the formant that's farther from the target's center, or both if they tie, however near they
// are. Returns none at the very center.
internal fn Target.nudge(self, spoken: Formants) -> Direction? {
  claim (result is none) == (spoken == @formants)
  claim if result is some(direction) { is_nudge(direction, spoken, self) }

  (f1_rise, f2_rise) = @gaps(spoken)
  if f1_rise == 0 and f2_rise == 0 { return none }

  (f1_error, f2_error) = (f1_rise * f1_rise, f2_rise * f2_rise)
  Direction {
    f1: if f1_error < f2_error { :keep } else if f1_rise > 0 { :raise } else { :lower },
    f2: if f2_error < f1_error { :keep } else if f2_rise > 0 { :raise } else { :lower },
  }
}

// Returns how far each formant has to rise, in millibarks.
fn Target.gaps(self, spoken: Formants) -> (Int, Int) {
  (bark.of(@formants.f1) - bark.of(spoken.f1), bark.of(@formants.f2) - bark.of(spoken.f2))
}

fn Target.millibarks_to(self, spoken: Formants) -> F64 {
  claim is_root(result, @squared_distance(spoken))

  F64(@squared_millibarks_to(spoken)).sqrt()
}

spec fn is_root(root: F64, square: Int) -> Bool {
  0 <= square <= bark.max_squared_distance
    and 0.0 <= root <= 1000.0 * bark.max_distance
    and (root * root - F64(square)).abs() <= 1e-6
}

proof fn root_is_larger(root: F64, square: Int, other: F64, other_square: Int) {
  require is_root(root, square), is_root(other, other_square), root - other >= 1.0
  claim square > other_square
}

proof fn root_beside_radius(root: F64, square: Int, radius: Radius) {
  require is_root(root, square)
  claim if square <= radius * radius { root <= F64(radius) + 6e-7 }
  claim if square > radius * radius { root >= F64(radius) + 1e-5 }
}

pub type Progress = closer | about_the_same | farther

// This is about the least change in a vowel that a listener notices, in millibarks. In Bark, a
// change of exactly this much could be rounded to less.
const noticeable = 250.0

// Says whether a later attempt came nearer to this target than an earlier one.
pub fn Target.progress(self, earlier: Formants, later: Formants) -> Progress {
  // It goes by the two distances that the speaker saw, apart from rounding.
  spec change = @compare(later).distance - @compare(earlier).distance
  claim match result {
    :closer => change <= -0.25 + 1e-9
    :about_the_same => change.abs() <= 0.25 + 1e-9
    :farther => change >= 0.25 - 1e-9
  }

  // Nobody is praised for moving away, or told that they slipped when they came nearer.
  claim if result is :closer { @squared_distance(later) < @squared_distance(earlier) }
  claim if result is :farther { @squared_distance(later) > @squared_distance(earlier) }

  (before, after) = (@millibarks_to(earlier), @millibarks_to(later))
  gain = before - after
  prove @compare(earlier).distance == before / 1000.0 and @compare(later).distance == after / 1000.0
  prove (change + gain / 1000.0).abs() <= 1e-12
  if gain >= noticeable {
    proof root_is_larger(before, @squared_distance(earlier), after, @squared_distance(later))
    :closer
  } else if gain <= -noticeable {
    proof root_is_larger(after, @squared_distance(later), before, @squared_distance(earlier))
    :farther
  } else {
    :about_the_same
  }
}
