// The tries and the summary of a drill, on sounds whose answers are known.
import vowels {
  Analyzer, AverageMiss, Direction, Drill, Formants, PauseFrames, Progress, Settings, Summary,
  Target, Try,
}
import ./waves { gap, square }

fn hit(amplitude: Int = 4000, size: Size = 8000) -> List<i16> { square(16, amplitude, size) }

fn miss(amplitude: Int = 4000) -> List<i16> { square(20, amplitude) }

fn start_drill(settings: Settings = Settings {}) -> Drill {
  Drill.new(Analyzer.new(16_000, :low, settings), Target.new(500, 1500))
}

// `last` is the try that ending the drill reported.
data Outcome { tries: List<Try>, last: Try?, summary: Summary }

// Runs a drill on the sound in one piece, and checks that it's the same in smaller ones.
fn outcome_of(sound: [i16], settings: Settings = Settings {}) -> Outcome {
  whole = outcome_in_pieces(sound, sound.size + 1, settings)
  for size in [1, 160, 4097] { expect outcome_in_pieces(sound, size, settings) == whole }
  whole
}

fn outcome_in_pieces(sound: [i16], size: Int, settings: Settings) -> Outcome {
  var drill = start_drill(settings), tries = List<Try>()
  for piece in sound.chunks(size) { tries += drill.add(piece) }
  last = drill.end()
  Outcome { tries, last, summary: drill.summary() }
}

fn describe(spoken: Try) -> Text {
  verdict = match spoken.verdict {
    :unclear(reason) => if reason is :too_few_good_frames { "too few" } else { "not held" }
    :scored(found, comparison) => {
      "{if comparison.is_on_target { "hit" } else { "miss" }} on {found.start}..{found.end}"
    }
  }

  "{spoken.number}: {spoken.start}..{spoken.end}, {verdict}"
}

fn spans(tries: [Try]) -> List<(Int, Int)> { tries.map(spoken => (spoken.start, spoken.end)) }

fn is_hit(spoken: Try) -> Bool {
  spoken.verdict is :scored(_, comparison) and comparison.is_on_target
}

fn unscored(try_count: Size) -> Summary {
  Summary {
    try_count,
    scored_count: 0,
    hit_count: 0,
    longest_run: 0,
    best: none,
    typical: none,
    trend: none,
    average_miss: none,
  }
}

const average_of_miss = AverageMiss {
  formants: Formants { f1: 403, f2: 1210 },
  cue: Direction { f1: :raise, f2: :raise },
}

test "a miss and then a hit are two tries, and the second is closer" {
  outcome = outcome_of(miss() + gap() + hit() + gap())
  expect outcome.tries.map(describe)
    == ["1: 0..8320, miss on 0..3520", "2: 15680..24320, hit on 15840..19360"]
  expect outcome.tries.map(spoken => spoken.progress) == [none, Progress.closer]
  expect outcome.last is none
  expect outcome.tries[0].verdict is :scored(found, comparison)
    and found.formants == Formants { f1: 403, f2: 1210 }
    and comparison.distance.is_near(1.643, 0.0005)
  expect outcome.tries[1].verdict is :scored(found, _)
    and found.formants == Formants { f1: 500, f2: 1500 }
  expect outcome.summary == Summary {
    try_count: 2,
    scored_count: 2,
    hit_count: 1,
    longest_run: 1,
    best: outcome.tries[1],
    typical: outcome.tries[0],
    trend: none,
    average_miss: average_of_miss,
  }
}

test "a try is reported by the very sample that completes its pause" {
  var drill = start_drill(), reports = List<(Int, Int)>()
  for i, sample in miss() + gap() + hit() + gap() {
    for spoken in drill.add([sample]) { reports.push((spoken.number, i + 1)) }
    expect drill.add([]) == []
  }

  expect reports == [(1, 14_720), (2, 30_720)]
}

test "ending a drill reports the try that's still open" {
  outcome = outcome_of(hit() + gap(6720) + hit())
  expect spans(outcome.tries) == [(0, 8320)]
  expect outcome.last is some(last)
    and (last.number, last.start, last.end) == (2, 14_400, 22_720)
    and last.progress == Progress.about_the_same
}

test "a gap that's one frame short of a pause joins two sounds" {
  (zeros, pause_frames, end) = each((6560, 40, 22_560), (6720, 41, 22_720))
  outcome = outcome_of(hit() + gap(zeros) + hit(), Settings { pause_frames })
  expect outcome.tries == []
  expect outcome.last is some(last) and (last.start, last.end) == (0, end)
}

test "nine frames are a knock, and ten are an unclear try" {
  knock = outcome_of(gap() + hit(size: 1120) + gap())
  expect knock.tries == [] and knock.last is none

  short = outcome_of(gap() + hit(size: 1280) + gap())
  expect short.tries.map(describe) == ["1: 7680..9600, too few"] and short.last is none
  expect short.summary == unscored(1)
}

// It's in three frames.
fn click() -> List<i16> { hit(size: 80) }

// Says of each try where it is, what it earned and when it was reported.
fn timeline(sound: [i16]) -> List<Text> {
  var drill = start_drill(), tries = List<Try>(), lines = List<Text>()
  for i, sample in sound {
    for spoken in drill.add([sample]) {
      tries.push(spoken)
      lines.push("{outline(spoken)} after {i + 1}")
    }
  }

  outcome = outcome_of(sound)
  expect outcome.tries == tries
  if outcome.last is some(last) { lines.push("{outline(last)} at the end") }
  lines
}

fn outline(spoken: Try) -> Text {
  verdict = if spoken.verdict is :unclear(_) {
    "unclear"
  } else if is_hit(spoken) {
    "hit"
  } else {
    "miss"
  }

  "{verdict} at {spoken.start}..{spoken.end}"
}

test "a click in a pause doesn't join two tries" {
  pause = gap(6400) + click() + gap(6320)
  sound = hit() + pause + miss() + pause + square(19) + gap()
  expect timeline(sound) == [
    "hit at 0..8320 after 15200",
    "miss at 20480..29120 after 36000",
    "miss at 41280..49920 after 56320",
  ]
  expect outcome_of(sound).summary.average_miss?.formants == Formants { f1: 412, f2: 1237 }
}

test "nine frames in a pause are a knock, and ten break it" {
  expect timeline(hit() + gap(4800) + hit(size: 1120) + gap(4800) + miss())
    == ["hit at 0..8320 after 16160", "miss at 18400..26720 at the end"]
  expect timeline(hit() + gap(4800) + hit(size: 1280) + gap(4800) + miss())
    == ["hit at 0..26880 at the end"]
}

test "a knock's frames neither count toward a pause nor restart it" {
  expect timeline(hit() + gap(3520) + click() + gap(3600) + miss())
    == ["hit at 0..8320 after 15200", "miss at 14880..23200 at the end"]
  expect timeline(hit() + gap(3520) + click() + gap(3440) + miss())
    == ["hit at 0..23040 at the end"]
}

test "a knock before or after a try isn't part of it" {
  expect timeline(gap() + click() + gap(1520) + hit() + gap(1600) + click() + gap(1520))
    == ["hit at 9280..17920 at the end"]
  expect timeline(hit() + gap(1600) + click()) == ["hit at 0..8320 at the end"]
}

test "knocks never add up to a try" {
  expect timeline(gap() + hit(size: 1120) + gap(1600) + hit(size: 1120) + gap()) == []
}

test "a drill with no samples has no tries" {
  expect outcome_of([]) == Outcome { tries: [], last: none, summary: unscored(0) }
}

test "a try that's an eighth as loud as an earlier one is found, and a softer one isn't" {
  eighth = outcome_of(hit() + gap() + hit(500) + gap())
  expect eighth.tries.size == 2 and eighth.last is none
  expect describe(eighth.tries[1]) == "2: 16000..24000, hit on 16000..19520"

  softer = outcome_of(hit() + gap() + hit(499) + gap())
  expect softer.tries == eighth.tries[..1] and softer.last is none
}

test "a loud try doesn't put out a soft one that came before it" {
  outcome = outcome_of(hit(499) + gap() + hit() + gap())
  expect spans(outcome.tries) == [(0, 8320), (15_680, 24_320)] and outcome.last is none
  expect outcome.tries.all(is_hit)
}

test "a stretch has ended before the very next frame, though they overlap" {
  sound = hit(size: 3200) + hit(200)
  outcome = outcome_of(sound)
  expect outcome.tries.map(describe) == ["1: 0..3520, hit on 0..3520"] and outcome.last is none
  expect outcome.summary.average_miss is none

  var drill = start_drill()
  expect drill.add(sound[..9919]) == []
  expect drill.add(sound[9919..9920]) == outcome.tries
}

test "a buzz is a pause once the speaker has been heard over it" {
  buzz = miss(300)
  outcome = outcome_of(buzz + hit() + buzz + hit() + buzz)
  expect outcome.tries.map(describe)
    == ["1: 0..16320, hit on 8000..11520", "2: 23680..32320, hit on 24000..27520"]
  expect outcome.last is none
}

test "a buzz that's at least an eighth as loud as the speaker joins their tries" {
  buzz = miss(500)
  outcome = outcome_of(buzz + hit() + buzz + hit() + buzz)
  expect outcome.tries == []
  expect outcome.last is some(last) and (last.start, last.end) == (0, 40_000) and is_hit(last)
}

test "progress and the summary pass over the unclear tries" {
  sounds = [miss(), miss(), miss(32_000), hit(), hit(size: 1600), hit(), hit(), miss(), hit()]
  outcome = outcome_of(sounds.flat_map(sound => sound + gap()))
  expect outcome.tries.filter(spoken => spoken.verdict is :unclear(_)).map(spoken => spoken.number)
    == [3, 5]

  same = Progress.about_the_same
  expect outcome.tries.map(spoken => spoken.progress)
    == [none, same, none, :closer, none, same, same, :farther, :closer]
  expect outcome.summary == Summary {
    try_count: 9,
    scored_count: 7,
    hit_count: 4,
    longest_run: 3,
    best: outcome.tries[3],
    typical: outcome.tries[8],
    trend: :closer,
    average_miss: average_of_miss,
  }
}

test "the summary covers the tries reported so far, and has a trend from the fourth score on" {
  var drill = start_drill(), trends = List<Progress?>()
  for i, sound in [hit(), hit(), miss(), miss(), miss(), hit(), hit(), hit()] {
    expect drill.add(sound) == [] and drill.summary().try_count == i
    expect drill.add(gap()).size == 1
    trends.push(drill.summary().trend)
  }

  same = Progress.about_the_same
  expect trends == [none, none, none, :farther, :farther, :farther, same, :closer]
}

test "nothing can be added to a drill that has ended, and nothing is reported twice" {
  var drill = start_drill()
  expect drill.add(hit()) == []
  expect drill.end() is not none
  expect drill.add(each([], gap() + hit() + gap())) fails :ended
  expect drill.end() is none
}

test "a pause from a user can be checked, and is from 2 to 10,000 frames" {
  expect [1, 2, 10_000, 10_001].map(n => PauseFrames.of(n)) == [none, 2, 10_000, none]
}

// A square wave and the pause after it.
fn wave(half_period: Int, amplitude: Int = 4000, size: Size = 8000) -> List<i16> {
  square(half_period, amplitude, size) + gap()
}

// Returns the average miss after each sound, and then after the end. It checks that they're the
// same in pieces of any size.
fn averages(sounds: [List<i16>], tolerance: F64 = 1.0) -> List<Text> {
  target = Target.new(500, 1500, tolerance)
  whole = averages_in_pieces(sounds, Int.max_value(), target)
  for size in [1, 160, 4097] { expect averages_in_pieces(sounds, size, target) == whole }

  // The pieces may also run from one sound into the next.
  for size in [4097, Int.max_value()] {
    expect averages_in_pieces([sounds.flat_map(sound => sound)], size, target).last()
      == whole.last()
  }

  whole
}

fn averages_in_pieces(sounds: [List<i16>], size: Int, target: Target) -> List<Text> {
  var drill = Drill.new(Analyzer.new(16_000, :low), target), seen = List<Text>()
  for sound in sounds {
    for piece in sound.chunks(size) { _ = drill.add(piece) }
    seen.push(describe_average(drill.summary()))
  }

  _ = drill.end()
  seen + [describe_average(drill.summary())]
}

fn describe_average(summary: Summary) -> Text {
  average = summary.average_miss else return "none"
  "{average.formants.f1} and {average.formants.f2}: {average.cue}"
}

const raise_both = "open your mouth more and bring your tongue forward"
const lower_both = "open your mouth less and pull your tongue back"

test "the average of two misses is midway between them" {
  expect averages([wave(20), wave(19)]).last() == "412 and 1237: {raise_both}"
}

test "a hit or an unclear try doesn't change the average miss" {
  average = "571 and 1715: pull your tongue back"
  expect averages([wave(16), wave(14), wave(20, 32_000), wave(15), wave(16)])
    == ["none", average, average, average, average, average]
}

test "the cue is the average miss's own, and follows the misses so far" {
  expect averages([wave(13), wave(14), wave(14), wave(14)])[1..4] == [
    "593 and 1781: {lower_both}",
    "586 and 1759: {lower_both}",
    "582 and 1748: pull your tongue back",
  ]
}

test "there's no average miss until a try has missed" {
  expect averages([wave(16), wave(18)]) == ["none", "none", "none"]
  expect averages([wave(20, 32_000)]) == ["none", "none"]
  expect averages([]) == ["none"]
  expect averages([wave(16), wave(18)], tolerance: 0.5).last() == "444 and 1333: {raise_both}"
}

test "a miss that's still open only joins the average when the drill ends" {
  expect averages([wave(20), square(19)])[1..]
    == ["403 and 1210: {raise_both}", "412 and 1237: {raise_both}"]
}

test "a long, loud miss counts no more than a short, soft one" {
  expect averages([wave(14, 1000, 4000), wave(13, 16_000, 24_000)]).last()
    == "593 and 1781: {lower_both}"
}

test "a speaker who misses on both sides isn't told to keep it just like that" {
  sounds = each([wave(13), wave(20)], [wave(20), wave(13)])
  average = "509 and 1528: pull your tongue back"
  expect averages(sounds + [wave(16), wave(20, 32_000)])[1..]
    == [average, average, average, average]
}
