// Averages a drill's misses, to find the habit behind them.
import ../signal/formants { Formants }

pub data AverageMiss {
  // The mean of the misses' formants, to the nearest Hz. A half rounds up.
  formants: Formants,
}

pub type Misses {
  count: Size = 0,
  f1_sum: Int = 0,
  f2_sum: Int = 0,
  // It's worked out after each miss, since an app may ask for it after every piece of sound.
  pub readonly average: AverageMiss? = none,
}

pub fn Misses.new() -> Misses { Misses {} }

pub fn Misses.add(edit self, miss: Formants) {
  @count += 1
  @f1_sum += miss.f1
  @f2_sum += miss.f2
  mean = Formants { f1: (@f1_sum + @count / 2) / @count, f2: (@f2_sum + @count / 2) / @count }
  @average = AverageMiss { formants: mean }
}
