// Numbers a drill's tries, and compares each with the last that was scored.
import ../signal/formants { Formants }
import ./target { Progress, Target }
import ./verdict { Verdict }

// One try of a drill. Its positions, and those of its stretch, count from the drill's first sample.
pub data Try {
  // The first try is number 1.
  number: Size,
  start: Size,
  end: Size,
  verdict: Verdict,
  // How it compares with the last scored try. An unclear try has none, and nor has the first score.
  progress: Progress?,
}

pub type Tally { pub readonly target: Target, try_count: Size = 0, last_scored: Formants? = none }

pub fn Tally.new(target: Target) -> Tally { Tally { target } }

// Counts the next try, and returns it.
pub fn Tally.record(edit self, start: Size, end: Size, verdict: Verdict) -> Try {
  @try_count += 1
  var spoken = Try { number: @try_count, start, end, verdict, progress: none }
  :scored(found, _) = verdict else return spoken

  spoken.progress = @last_scored.map(earlier => @target.progress(earlier, found.formants))
  @last_scored = found.formants
  spoken
}
