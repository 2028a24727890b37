// Averages a drill's misses, to find the habit behind them.
import ../signal/formants { Formants }
import ../signal/framing { max_samples }
import ./target as targets { Direction, Target }

pub data AverageMiss {
  // The mean of the misses' formants, to the nearest Hz. A half rounds up.
  formants: Formants,
  // The one thing to work on. It always moves a formant, even if the mean is on target.
  cue: Direction,
}

// Says whether this is the average of the misses, which are in the order spoken.
pub spec fn is_average(average: AverageMiss?, misses: [Formants], target: Target) -> Bool {
  latest = misses.last() else return average is none
  average is some(found)
    and is_rounded_half_up(found.formants.f1, misses.sum(miss => miss.f1), misses.size)
    and is_rounded_half_up(found.formants.f2, misses.sum(miss => miss.f2), misses.size)
    and is_cue(found.cue, found.formants, latest, target)
}

// Says whether sum / count is from half below the mean to just under half above it.
spec fn is_rounded_half_up(mean: Int, sum: Int, count: Int) -> Bool {
  -count <= 2 * (sum - mean * count) < count
}

spec fn is_cue(cue: Direction, mean: Formants, latest: Formants, target: Target) -> Bool {
  if not target.compare(mean).is_on_target {
    cue == target.compare(mean).direction
  } else if mean != target.formants {
    targets.is_nudge(cue, mean, target)
  } else {
    cue == target.compare(latest).direction
  }
}

pub type Misses {
  pub readonly target: Target,
  count: Size = 0,
  f1_sum: Int = 0,
  f2_sum: Int = 0,
  // It's worked out after each miss, since an app may ask for it after every piece of sound.
  pub readonly average: AverageMiss? = none,
  pub readonly in_order: ProofOnly<List<Formants>> = proof_only([]),
}
  claim @count == @in_order.size
  claim @f1_sum == @in_order.sum(miss => miss.f1) and @f2_sum == @in_order.sum(miss => miss.f2)
  claim is_average(@average, @in_order, @target)

  // Nobody is told to keep missing.
  claim if @average is some(found) { found.cue != Direction { f1: :keep, f2: :keep } }

pub fn Misses.new(target: Target) -> Misses { Misses { target } }

pub fn Misses.add(edit self, miss: Formants) {
  proved require @in_order.size <= max_samples, not @target.compare(miss).is_on_target
  claim @in_order == old @in_order + [miss] and @target == old @target

  @count += 1
  @f1_sum += miss.f1
  @f2_sum += miss.f2
  @in_order = proof_only(@in_order + [miss])
  mean = Formants { f1: (@f1_sum + @count / 2) / @count, f2: (@f2_sum + @count / 2) / @count }
  @average = AverageMiss { formants: mean, cue: cue_for(mean, miss, @target) }
}

fn cue_for(mean: Formants, latest: Formants, target: Target) -> Direction {
  claim is_cue(result, mean, latest, target)

  comparison = target.compare(mean)
  if not comparison.is_on_target { return comparison.direction }

  // Misses on opposite sides have canceled out. A hit's direction would tell the speaker to keep it
  // just like that, though they may never have hit.
  target.nudge(mean) else target.compare(latest).direction
}

pub proof fn average_is_unique(
  a: AverageMiss?,
  b: AverageMiss?,
  misses: [Formants],
  target: Target,
) {
  require is_average(a, misses, target), is_average(b, misses, target)
  claim a == b
}
