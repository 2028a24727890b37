// Averages a drill's misses, to find the habit behind them.
import ../signal/formants { Formants }
import ./target as targets { Direction, Target }

pub data AverageMiss {
  // The mean of the misses' formants, to the nearest Hz. A half rounds up.
  formants: Formants,
  // The one thing to work on. It always moves a formant, even if the mean is on target.
  cue: Direction,
}

pub type Misses {
  count: Size = 0,
  f1_sum: Int = 0,
  f2_sum: Int = 0,
  // It's worked out after each miss, since an app may ask for it after every piece of sound.
  pub readonly average: AverageMiss? = none,
}

pub fn Misses.new() -> Misses { Misses {} }

pub fn Misses.add(edit self, miss: Formants, target: Target) {
  @count += 1
  @f1_sum += miss.f1
  @f2_sum += miss.f2
  mean = Formants { f1: (@f1_sum + @count / 2) / @count, f2: (@f2_sum + @count / 2) / @count }
  @average = AverageMiss { formants: mean, cue: cue_for(mean, miss, target) }
}

fn cue_for(mean: Formants, latest: Formants, target: Target) -> Direction {
  comparison = target.compare(mean)
  if not comparison.is_on_target { return comparison.direction }

  // Misses on opposite sides have canceled out. A hit's direction would tell the speaker to keep it
  // just like that, though they may never have hit.
  targets.nudge(target, mean) else target.compare(latest).direction
}
