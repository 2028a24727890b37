// Numbers a drill's tries, compares each with the last that was scored, and sums them up.
import ../signal/formants { Formants }
import ../signal/framing { max_samples }
import ./misses { AverageMiss, Misses }
import ./ranking { Ranking, ranked }
import ./target as targets { Progress, Target }
import ./verdict { Verdict }

// One try of a drill. Its positions, and those of its stretch, count from the drill's first sample.
pub data Try {
  // The first try is number 1.
  number: Size,
  start: Size,
  end: Size,
  verdict: Verdict,
  // How it compares with the last scored try. An unclear try has none, and nor has the first score.
  progress: Progress?,
}

pub data Summary {
  try_count: Size,
  scored_count: Size,
  hit_count: Size,
  // The most hits in a row. An unclear try neither adds to a run nor breaks it.
  longest_run: Size,
  // The scored tries are ranked by distance, and the earlier of equals first. The best is the first
  // of them, and the typical is the middle one, or the second of two middles.
  best: Try?,
  typical: Try?,
  // The progress from the typical try of the first half of the scored ones to that of the second.
  trend: Progress?,
  // There's none until a scored try has missed.
  average_miss: AverageMiss?,
}

const fewest_scores_for_trend = 4

// Says whether this is the summary of the tries. All but its first part go by their scores alone.
pub spec fn is_summary(summary: Summary, tries: [Try], target: Target) -> Bool {
  scores = scores_of(tries, target)
  summary.try_count == tries.size
    and summary.scored_count == scores.size
    and summary.hit_count == scores.count(score => score.is_hit)
    and summary.longest_run == longest_run_of(scores)
    and identical(summary.best, score_at(scores, 0, 0)?.spoken)
    and identical(summary.typical, score_at(scores, 0, scores.size / 2)?.spoken)
    and summary.trend == trend_of(scores, target)
    and misses.is_average(summary.average_miss, misses_of(tries), target)
}

pub spec fn is_miss(spoken: Try) -> Bool {
  spoken.verdict is :scored(_, comparison) and not comparison.is_on_target
}

// Returns the formants of the tries that were scored and missed.
pub spec fn misses_of(tries: [Try]) -> [Formants] {
  claim result.size <= tries.size
  claim result.is_empty() == every each in tries { not is_miss(each) }

  spoken = tries.last() else return []
  earlier = misses_of(tries[..tries.size - 1])
  :scored(found, comparison) = spoken.verdict else return earlier
  if comparison.is_on_target { earlier } else { earlier + [found.formants] }
}

spec fn scores_of(tries: [Try], target: Target) -> [Score] {
  claim result.size <= tries.size

  spoken = tries.last() else return []
  earlier = scores_of(tries[..tries.size - 1], target)
  :scored(found, comparison) = spoken.verdict else return earlier
  score = Score {
    spoken,
    formants: found.formants,
    squared_millibarks: target.squared_distance(found.formants),
    is_hit: comparison.is_on_target,
  }

  earlier + [score]
}

spec fn last_run_of(scores: [Score]) -> Int {
  claim 0 <= result <= scores.size

  last = scores.last() else return 0
  if last.is_hit { last_run_of(scores[..scores.size - 1]) + 1 } else { 0 }
}

spec fn longest_run_of(scores: [Score]) -> Int {
  if scores.is_empty() { return 0 }

  max(longest_run_of(scores[..scores.size - 1]), last_run_of(scores))
}

spec fn keys_of(scores: [Score]) -> [Int] { scores.map(score => score.squared_millibarks) }

// Returns the score that has this many before it by rank, of those from `first` on.
spec fn score_at(scores: [Score], first: Int, place: Int) -> Score? {
  require 0 <= first

  scores[try ranked(keys_of(scores), first, place)]
}

spec fn trend_of(scores: [Score], target: Target) -> Progress? {
  if scores.size < 4 { return none }

  half = scores.size / 2
  earlier = try score_at(scores[..half], 0, half / 2)
  later = try score_at(scores, scores.size - half, half / 2)
  target.progress(earlier.formants, later.formants)
}

// Says whether the try has the number and the progress that it should, after the earlier ones.
pub spec fn follows(spoken: Try, earlier: [Try], target: Target) -> Bool {
  spoken.number == earlier.size + 1
    and spoken.progress == progress_of(spoken.verdict, earlier, target)
}

spec fn progress_of(verdict: Verdict, earlier: [Try], target: Target) -> Progress? {
  :scored(found, _) = verdict else return none
  last = try scores_of(earlier, target).last()
  target.progress(last.formants, found.formants)
}

// A drill's record of its tries.
pub type Tally {
  pub readonly target: Target,
  try_count: Size = 0,
  scores: Scores,
  misses: Misses,
  // All that it has recorded.
  pub readonly tries: ProofOnly<List<Try>> = proof_only([]),
}
  claim @try_count == @tries.size and identical(@scores.in_order, scores_of(@tries, @target))
  claim every i, spoken in @tries { follows(spoken, @tries[..i], @target) }
  claim @misses.target == @target and @misses.in_order == misses_of(@tries)

pub fn Tally.new(target: Target) -> Tally {
  Tally { target, scores: Scores {}, misses: Misses.new(target) }
}

// Counts the next try, and returns it.
pub fn Tally.record(edit self, start: Size, end: Size, verdict: Verdict) -> Try {
  proved require @tries.size <= max_samples
  proved require if verdict is :scored(found, comparison) {
    comparison.is_on_target == @target.compare(found.formants).is_on_target
  }

  claim result.start == start and result.end == end and identical(result.verdict, verdict)
  claim identical(@tries, old @tries + [result]) and @target == old @target

  // An unclear try has no part in anyone's hits, run, best, typical, trend or average miss.
  claim if verdict is :unclear(_) {
    identical(@summary(), Summary { ..(old self).summary(), try_count: result.number })
  }

  // Nor does a hit change their average miss.
  claim if verdict is :scored(_, comparison) and comparison.is_on_target {
    @summary().average_miss == (old self).summary().average_miss
  }

  @try_count += 1
  var spoken = Try { number: @try_count, start, end, verdict, progress: none }
  if verdict is :scored(found, comparison) {
    formants = found.formants
    spoken.progress = @scores.in_order.last().map(last => @target.progress(last.formants, formants))
    squared_millibarks = @target.squared_millibarks_to(formants)
    @scores.add(Score { spoken, formants, squared_millibarks, is_hit: comparison.is_on_target })
    if not comparison.is_on_target { @misses.add(formants) }
  }

  @tries = proof_only(@tries + [spoken])
  spoken
}

pub fn Tally.summary(self) -> Summary {
  claim is_summary(result, @tries, @target)

  proof if @scores.best is some(best) {
    ranking.nearest_ranks_first(@scores.all.keys, 0, best)
    ranking.place_is_unique(@scores.all.keys, 0, best)
  }

  Summary {
    try_count: @try_count,
    scored_count: @scores.in_order.size,
    hit_count: @scores.hit_count,
    longest_run: @scores.longest_run,
    best: @scores.best.map(index => @scores.in_order[index].spoken),
    typical: @scores.all.typical().map(index => @scores.in_order[index].spoken),
    trend: @scores.trend(@target),
    average_miss: @misses.average,
  }
}

// A scored try, with the parts of its verdict that it's compared by. It's ranked by the square of
// its distance from the target's center, which is exact.
data Score { spoken: Try, formants: Formants, squared_millibarks: Int, is_hit: Bool }

// All that's known of the scored tries. An unclear one never gets here.
type Scores {
  in_order: List<Score> = [],
  hit_count: Size = 0,
  // The number of hits since the last miss.
  run: Size = 0,
  longest_run: Size = 0,
  // This and the rankings give indexes of `in_order`.
  best: Size? = none,
  all: Ranking = Ranking.new(),
  first_half: Ranking = Ranking.new(),
  second_half: Ranking = Ranking.new(),
}
  claim @hit_count == @in_order.count(score => score.is_hit)
  claim @run == last_run_of(@in_order) and @longest_run == longest_run_of(@in_order)
  claim if @best is some(best) { ranking.is_nearest(@all.keys, best) } else { @in_order.is_empty() }
  claim @all.keys == keys_of(@in_order) and @all.first == 0
  claim @first_half.keys == keys_of(@in_order[..@in_order.size / 2]) and @first_half.first == 0
  claim @second_half.keys == @all.keys and @second_half.first == (@in_order.size + 1) / 2

fn Scores.add(edit self, score: Score) {
  claim identical(@in_order, old @in_order + [score])

  index = @in_order.size
  @in_order.push(score)
  @hit_count += Int(score.is_hit)
  @run = if score.is_hit { @run + 1 } else { 0 }
  @longest_run = max(@longest_run, @run)
  if @best is not some(best) or score.squared_millibarks < @in_order[best].squared_millibarks {
    @best = index
  }

  @all.add(score.squared_millibarks)
  @second_half.add(score.squared_millibarks)

  // The middle one of an odd number is in neither half, and joins the first with the next score.
  if @in_order.size % 2 == 1 {
    @second_half.remove_earliest()
  } else {
    @first_half.add(@in_order[index / 2].squared_millibarks)
  }
}

fn Scores.trend(self, target: Target) -> Progress? {
  claim result == trend_of(@in_order, target)

  if @in_order.size < fewest_scores_for_trend { return none }

  (earlier, later) = (try @first_half.typical(), try @second_half.typical())
  target.progress(@in_order[earlier].formants, @in_order[later].formants)
}

// A try's number and progress follow from the verdicts up to its own.
pub proof fn verdicts_decide_tries(a: Tally, b: Tally, count: Size) {
  require a.target == b.target, count <= a.tries.size == b.tries.size
  require every i, one in a.tries {
    other = b.tries[i]
    one.start == other.start and one.end == other.end and identical(one.verdict, other.verdict)
  }

  claim identical(a.tries[..count], b.tries[..count])

  if count > 0 { verdicts_decide_tries(a, b, count - 1) }
}

pub proof fn others_add_no_miss(tries: [Try], more: [Try]) {
  require every spoken in more { not is_miss(spoken) }
  claim misses_of(tries + more) == misses_of(tries)

  if not more.is_empty() { others_add_no_miss(tries, more[..more.size - 1]) }
}
