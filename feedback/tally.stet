// Numbers a drill's tries, compares each with the last that was scored, and sums them up.
import ../signal/formants { Formants }
import ./ranking { Ranking }
import ./target as targets { Progress, Target }
import ./verdict { Verdict }

// One try of a drill. Its positions, and those of its stretch, count from the drill's first sample.
pub data Try {
  // The first try is number 1.
  number: Size,
  start: Size,
  end: Size,
  verdict: Verdict,
  // How it compares with the last scored try. An unclear try has none, and nor has the first score.
  progress: Progress?,
}

pub data Summary {
  try_count: Size,
  scored_count: Size,
  hit_count: Size,
  // The most hits in a row. An unclear try neither adds to a run nor breaks it.
  longest_run: Size,
  // The scored tries are ranked by distance, and the earlier of equals first. The best is the first
  // of them, and the typical is the middle one, or the second of two middles.
  best: Try?,
  typical: Try?,
  // The progress from the typical try of the first half of the scored ones to that of the second.
  trend: Progress?,
}

const fewest_scores_for_trend = 4

pub type Tally { pub readonly target: Target, try_count: Size = 0, scores: Scores }

pub fn Tally.new(target: Target) -> Tally { Tally { target, scores: Scores {} } }

// Counts the next try, and returns it.
pub fn Tally.record(edit self, start: Size, end: Size, verdict: Verdict) -> Try {
  @try_count += 1
  var spoken = Try { number: @try_count, start, end, verdict, progress: none }
  :scored(found, comparison) = verdict else return spoken

  if @scores.in_order.last() is some(last) {
    spoken.progress = @target.progress(last.formants, found.formants)
  }

  distance = targets.remoteness(@target, found.formants)
  @scores.add(Score { spoken, formants: found.formants, distance, is_hit: comparison.is_on_target })
  spoken
}

pub fn Tally.summary(self) -> Summary {
  Summary {
    try_count: @try_count,
    scored_count: @scores.in_order.size,
    hit_count: @scores.hit_count,
    longest_run: @scores.longest_run,
    best: @scores.best.map(index => @scores.in_order[index].spoken),
    typical: @scores.all.typical().map(index => @scores.in_order[index].spoken),
    trend: @scores.trend(@target),
  }
}

// A scored try, with the parts of its verdict that it's compared by. Its distance is squared.
data Score { spoken: Try, formants: Formants, distance: Int, is_hit: Bool }

// All that's known of the scored tries. An unclear one never gets here.
type Scores {
  in_order: List<Score> = [],
  hit_count: Size = 0,
  // The number of hits since the last miss.
  run: Size = 0,
  longest_run: Size = 0,
  // This and the rankings give indexes of `in_order`.
  best: Size? = none,
  all: Ranking = Ranking.new(),
  first_half: Ranking = Ranking.new(),
  second_half: Ranking = Ranking.new(),
}

fn Scores.add(edit self, score: Score) {
  index = @in_order.size
  @in_order.push(score)
  @hit_count += Int(score.is_hit)
  @run = if score.is_hit { @run + 1 } else { 0 }
  @longest_run = max(@longest_run, @run)
  if @best is not some(best) or score.distance < @in_order[best].distance { @best = index }
  @all.add(score.distance)
  @second_half.add(score.distance)

  // The middle one of an odd number is in neither half, and joins the first with the next score.
  if @in_order.size % 2 == 1 {
    @second_half.remove_earliest()
  } else {
    @first_half.add(@in_order[index / 2].distance)
  }
}

fn Scores.trend(self, target: Target) -> Progress? {
  if @in_order.size < fewest_scores_for_trend { return none }

  (earlier, later) = (try @first_half.typical(), try @second_half.typical())
  target.progress(@in_order[earlier].formants, @in_order[later].formants)
}
