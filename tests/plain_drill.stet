// A slow and obvious version of a drill, which has the whole recording at once. It only asks the
// package for frames, and about single attempts.
import vowels {
  Analyzer, AverageMiss, Comparison, Direction, Formants, Frame, Move, Stretch, Summary, Target,
  Try,
}
import ./plain_choice { is_linked, place_of, variance }

// `due` is the number of samples that completes the try's pause, which may be more than there are.
pub data Report { spoken: Try, due: Int }

pub fn reports(analyzer: Analyzer, target: Target, samples: [i16]) -> List<Report> {
  (hop_size, settings) = (analyzer.hop_size, analyzer.settings)

  is_quiet = quiet_marks(analyzer, samples)

  // Each try is its first frame and the one after its last.
  var tries = List<(Int, Int)>(), at = 0
  for run in is_quiet.chunks_by(mark => mark) {
    (first, end) = (at, at + run.size)
    at = end
    if run[0] or F64(run.size) < F64(settings.stretch_frames) / 2.0 { continue }

    if tries.last() is some((_, last_end))
        and is_quiet[last_end..first].count(mark => mark) < settings.pause_frames {
      tries[tries.size - 1].1 = end
    } else {
      tries.push((first, end))
    }
  }

  var found = List<Report>(), last_scored: Formants? = none
  for (first_frame, end_frame) in tries {
    (start, end) = (first_frame * hop_size, (end_frame + 2) * hop_size)
    alone = analyzer.assess(samples[start..end], target).verdict
    var spoken = Try { number: found.size + 1, start, end, verdict: alone, progress: none }
    if alone is :scored(stretch, comparison) {
      moved = Stretch { ..stretch, start: start + stretch.start, end: start + stretch.end }
      spoken.verdict = :scored(moved, comparison)
      spoken.progress = last_scored.map(earlier => target.progress(earlier, stretch.formants))
      last_scored = stretch.formants
    }

    later_quiet = List.filled_by(is_quiet.size, i => i).filter(i => i >= end_frame and is_quiet[i])
    due = later_quiet.get(settings.pause_frames - 1).map(i => (i + 3) * hop_size)
    found.push(Report { spoken, due: due else samples.size + 1 })
  }

  found
}

fn quiet_marks(analyzer: Analyzer, samples: [i16]) -> List<Bool> {
  (hop_size, size) = (analyzer.hop_size, analyzer.settings.stretch_frames)
  frames = analyzer.frames(samples)
  variances = List.filled_by(frames.size, i => variance(samples[i * hop_size..(i + 3) * hop_size]))

  var marks = List<Bool>(), stretches = List<Int>()
  for i, frame in frames {
    if i >= size and is_stretch(frames[i - size..i]) {
      stretches.push(variances[i - size..i].min() else panic("a stretch has frames"))
    }

    is_faint = stretches.any(stretch => 8 * 8 * i128(variances[i]) < stretch)
    marks.push(frame is not :clipped and (frame is :silent or is_faint))
  }

  marks
}

fn is_stretch(frames: [Frame]) -> Bool {
  places = frames.filter_map(place_of)
  places.size == frames.size and is_linked(places)
}

data Scored { spoken: Try, formants: Formants, comparison: Comparison }

pub fn summary(tries: [Try], target: Target) -> Summary {
  scored = tries.filter_map(spoken => {
    :scored(stretch, comparison) = spoken.verdict else return none
    Scored { spoken, formants: stretch.formants, comparison }
  })

  half = scored.size / 2
  trend = if scored.size >= 4
      and typical(scored.first_items(half)) is some(earlier)
      and typical(scored.last_items(half)) is some(later) {
    target.progress(earlier.formants, later.formants)
  } else {
    none
  }

  runs = scored.split_where(each => not each.comparison.is_on_target).map(run => run.size)
  Summary {
    try_count: tries.size,
    scored_count: scored.size,
    hit_count: scored.count(each => each.comparison.is_on_target),
    longest_run: runs.max() else 0,
    best: ranked(scored).first()?.spoken,
    typical: typical(scored)?.spoken,
    trend,
    average_miss: average_miss(scored.filter(each => not each.comparison.is_on_target), target),
  }
}

fn average_miss(misses: [Scored], target: Target) -> AverageMiss? {
  latest = try misses.last()
  formants = Formants {
    f1: rounded_mean(misses.map(each => Int(each.formants.f1))),
    f2: rounded_mean(misses.map(each => Int(each.formants.f2))),
  }

  comparison = target.compare(formants)
  cue = if formants == target.formants {
    latest.comparison.direction
  } else if comparison.is_on_target {
    toward_center(formants, target)
  } else {
    comparison.direction
  }

  AverageMiss { formants, cue }
}

// Each formant's distance is measured with the other one at the center.
fn toward_center(spoken: Formants, target: Target) -> Direction {
  center = target.formants
  f1_off = target.compare(Formants { ..center, f1: spoken.f1 }).distance
  f2_off = target.compare(Formants { ..center, f2: spoken.f2 }).distance
  Direction {
    f1: if f1_off >= f2_off { toward(spoken.f1, center.f1) } else { :keep },
    f2: if f2_off >= f1_off { toward(spoken.f2, center.f2) } else { :keep },
  }
}

fn toward(spoken: Int, wanted: Int) -> Move {
  if spoken < wanted { :raise } else { :lower }
}

fn rounded_mean(hertz: [Int]) -> Int {
  (F64(hertz.sum()) / F64(hertz.size) + 0.5).floor().to_int() else panic("there's a miss")
}

fn ranked(scored: [Scored]) -> List<Scored> {
  scored.sorted_by(each => (each.comparison.distance, each.spoken.number))
}

fn typical(scored: [Scored]) -> Scored? { ranked(scored).get(scored.size / 2) }
