// The tries and the summary of a drill, on sounds whose answers are known.
import vowels {
  Analyzer, AverageMiss, Direction, Drill, DrillOver, Formants, PauseFrames, Progress, Settings,
  Summary, Target, Try, Voice,
}
import ../demo/synth { Vowel }
import ./rooms
import ./waves { gap, square }

fn hit(amplitude: Int = 4000, size: Size = 8000) -> List<i16> { square(16, amplitude, size) }

fn miss(amplitude: Int = 4000) -> List<i16> { square(20, amplitude) }

// It's in three frames.
fn click() -> List<i16> { hit(size: 80) }

// A square wave and the pause after it.
fn wave(half_period: Int, amplitude: Int = 4000, size: Size = 8000) -> List<i16> {
  square(half_period, amplitude, size) + gap()
}

data Setup {
  sample_rate: Int = 16_000,
  voice: Voice = :low,
  settings: Settings = Settings {},
  center: Formants = Formants { f1: 500, f2: 1500 },
  tolerance: F64 = 1.0,
}

fn start_drill(setup: Setup = Setup {}) -> Drill {
  target = Target.new(setup.center.f1, setup.center.f2, setup.tolerance)
  Drill.new(Analyzer.new(setup.sample_rate, setup.voice, setup.settings), target)
}

data Outcome {
  tries: List<Try> = [],
  // How many samples the drill had taken when it reported each try, or none if ending it did.
  times: List<Int?> = [],
  // The summary after each sound, and then after the end.
  summaries: List<Summary> = [],
}

// Gives a drill each sound in pieces of this size, and then ends it.
fn feed(sounds: [List<i16>], size: Int, setup: Setup) -> Outcome {
  var drill = start_drill(setup), outcome = Outcome {}, time = 0
  for sound in sounds {
    for piece in sound.chunks(size) {
      time += piece.size
      for spoken in drill.add(piece) { outcome.note(spoken, time) }
      expect drill.add([]) == []
    }

    outcome.summaries.push(drill.summary())
  }

  if drill.end() is some(spoken) { outcome.note(spoken, none) }
  outcome.summaries.push(drill.summary())
  outcome
}

fn Outcome.note(edit self, spoken: Try, time: Int?) {
  @tries.push(spoken)
  @times.push(time)
}

// Feeds a drill one sample at a time, and checks that larger pieces change only the times.
fn run(sounds: [List<i16>], setup: Setup = Setup {}) -> Outcome {
  outcome = feed(sounds, 1, setup)
  for size in [160, 4097, Int.max_value()] {
    apart = feed(sounds, size, setup)
    expect apart.summaries == outcome.summaries

    // The pieces may also run from one sound into the next.
    joined = feed([sounds.flat_map(sound => sound)], size, setup)
    expect joined.summary() == outcome.summary()
    for other in [apart, joined] {
      expect other.tries == outcome.tries and other.times.has(none) == outcome.times.has(none)
    }
  }

  outcome
}

fn Outcome.summary(self) -> Summary { @summaries[@summaries.size - 1] }

// Says of each try what its number is, where it is, what it earned and when it was reported.
fn Outcome.timeline(self) -> List<Text> {
  List.filled_by(@tries.size, i => {
    time = if @times[i] is some(count) { "after {count}" } else { "at the end" }
    "{describe(@tries[i])}, {time}"
  })
}

fn describe(spoken: Try) -> Text {
  verdict = match spoken.verdict {
    :unclear(reason) => if reason is :too_few_good_frames { "too few" } else { "not held" }
    :scored(found, comparison) => {
      "{if comparison.is_on_target { "hit" } else { "miss" }} on {found.start}..{found.end}"
    }
  }

  "{spoken.number}: {spoken.start}..{spoken.end}, {verdict}"
}

fn formants_of(spoken: Try) -> Formants? {
  :scored(found, _) = spoken.verdict else return none
  found.formants
}

// Gives the average miss after each sound, and then after the end.
fn Outcome.averages(self) -> List<Text> {
  @summaries.map(summary => {
    average = summary.average_miss else return "none"
    "{average.formants.f1} and {average.formants.f2}: {average.cue}"
  })
}

fn unscored(try_count: Size) -> Summary {
  Summary {
    try_count,
    scored_count: 0,
    hit_count: 0,
    longest_run: 0,
    best: none,
    typical: none,
    trend: none,
    average_miss: none,
  }
}

const average_of_miss = AverageMiss {
  formants: Formants { f1: 403, f2: 1210 },
  cue: Direction { f1: :raise, f2: :raise },
}

const raise_both = "open your mouth more and bring your tongue forward"
const lower_both = "open your mouth less and pull your tongue back"

// Starting, reporting and ending.

test "a drill with no samples has no tries" {
  expect run([]) == Outcome { summaries: [unscored(0)] }
}

test "a try is reported by the very sample that completes its pause" {
  expect run([miss(), gap(), hit(), gap()]).times == [14_720, 30_720]
}

test "ending a drill reports the try that's still open" {
  outcome = run([hit(), gap(6720), hit()])
  expect outcome.timeline() == [
    "1: 0..8320, hit on 0..3520, after 14720",
    "2: 14400..22720, hit on 14560..18080, at the end",
  ]
  expect outcome.tries[1].progress == Progress.about_the_same
}

test "nothing can be added to a drill that has ended, and nothing is reported twice" {
  var drill = start_drill()
  expect drill.add(hit()) == []
  expect drill.end() is not none
  expect drill.add(each([], gap() + hit() + gap())) fails :ended
  expect drill.end() is none
  expect "{DrillOver.ended}" == "the drill has ended"
}

test "a drill works at another sample rate, and for a high voice" {
  sounds = [square(44, size: 22_050), gap(22_050), square(36, size: 22_050)]
  outcome = run(sounds, Setup { sample_rate: 44_100, voice: :high })
  expect outcome.timeline() == [
    "1: 0..22932, hit on 0..9702, after 40572",
    "2: 43218..66150, miss on 43218..52920, at the end",
  ]
  expect outcome.tries.map(formants_of)
    == [Formants { f1: 501, f2: 1504 }, Formants { f1: 613, f2: 1837 }]
  expect outcome.tries[1].progress == Progress.farther
}

test "ending a copy of a drill leaves the original running" {
  var drill = start_drill()
  expect drill.add(hit()[..4000]) == []

  var twin = copy drill
  expect twin.end().map(describe) == "1: 0..4000, hit on 0..3520"
  expect drill.add(hit()[4000..] + gap()).map(describe) == ["1: 0..8320, hit on 0..3520"]
}

// Pauses, and which frames are quiet.

test "a gap that's one frame short of a pause joins two sounds" {
  (zeros, pause_frames, end) = each((6560, 40, 22_560), (6720, 41, 22_720))
  expect run([hit(), gap(zeros), hit()], Setup { settings: Settings { pause_frames } }).timeline()
    == ["1: 0..{end}, hit on 0..3520, at the end"]
}

test "a pause from a user can be checked, and is from 2 to 10,000 frames" {
  expect [1, 2, 10_000, 10_001].map(n => PauseFrames.of(n)) == [none, 2, 10_000, none]
}

test "a try that's an eighth as loud as an earlier one is found, and a softer one isn't" {
  eighth = run([hit(), gap(), hit(500), gap()])
  expect eighth.timeline() == [
    "1: 0..8320, hit on 0..3520, after 14720",
    "2: 16000..24000, hit on 16000..19520, after 30400",
  ]

  softer = run([hit(), gap(), hit(499), gap()])
  expect softer.tries == eighth.tries[..1] and softer.times == eighth.times[..1]
}

test "a loud try doesn't put out a soft one that came before it" {
  expect run([hit(499), gap(), hit(), gap()]).timeline() == [
    "1: 0..8320, hit on 0..3520, after 14720",
    "2: 15680..24320, hit on 15840..19360, after 30720",
  ]
}

test "a stretch has ended before the very next frame, though they overlap" {
  outcome = run([hit(size: 3200), hit(200)])
  expect outcome.timeline() == ["1: 0..3520, hit on 0..3520, after 9920"]
  expect outcome.summary().average_miss is none
}

test "a buzz is a pause once the speaker has been heard over it" {
  buzz = miss(300)
  expect run([buzz, hit(), buzz, hit(), buzz]).timeline() == [
    "1: 0..16320, hit on 8000..11520, after 22720",
    "2: 23680..32320, hit on 24000..27520, after 38720",
  ]
}

test "a buzz that's at least an eighth as loud as the speaker joins their tries" {
  buzz = miss(500)
  expect run([buzz, hit(), buzz, hit(), buzz]).timeline()
    == ["1: 0..40000, hit on 8000..11520, at the end"]
}

// These two show limits that README.md warns of.
test "a buzz between two false starts is scored" {
  outcome = run([hit(), gap(), hit(size: 1600), square(20, 300, 4800), hit(size: 1600), gap()])
  expect outcome.timeline() == [
    "1: 0..8320, hit on 0..3520, after 14720",
    "2: 15680..24320, miss on 17600..21120, after 30720",
  ]
  expect formants_of(outcome.tries[1]) == Formants { f1: 403, f2: 1210 }
}

test "a rumble in one try can hide the later ones" {
  vowel = synth.say(Vowel { f1: 500, f2: 1500, peak: 2000 }, 16_000, 600)
  (rumble, try_count) = each((0.0, 3), (12_000.0, 1))
  first = rooms.mix(vowel, synth.tones([(20.0, rumble)], 16_000, 600))
  expect run([first, gap(), vowel, gap(), vowel, gap()]).tries.size == try_count
}

// Knocks.

test "nine frames are a knock, and ten are an unclear try" {
  expect run([gap(), hit(size: 1120), gap()]).tries == []

  short = run([gap(), hit(size: 1280), gap()])
  expect short.timeline() == ["1: 7680..9600, too few, after 16000"]
  expect short.summary() == unscored(1)
}

test "half of an odd stretch isn't rounded down, so ten frames of 21 are a knock" {
  setup = Setup { settings: Settings { stretch_frames: 21 } }
  expect run([gap(), hit(size: 1280), gap()], setup).tries == []
  expect run([gap(), hit(size: 1440), gap()], setup).timeline()
    == ["1: 7680..9760, too few, after 16160"]
}

test "a burst that the end cuts short is a knock if it's too short so far" {
  expect run([gap(), hit(size: 1440)]).tries == []
  expect run([gap(), hit(size: 1600)]).timeline() == ["1: 7680..9600, too few, at the end"]
}

test "knocks never add up to a try" {
  expect run([gap(), hit(size: 1120), gap(1600), hit(size: 1120), gap()]).tries == []
}

test "a knock before or after a try isn't part of it" {
  expect run([gap(), click(), gap(1520), hit(), gap(1600), click(), gap(1520)]).timeline()
    == ["1: 9280..17920, hit on 9440..12960, at the end"]
  expect run([hit(), gap(1600), click()]).timeline() == ["1: 0..8320, hit on 0..3520, at the end"]
}

test "a knock between a false start and a vowel is inside their try" {
  expect run([hit(size: 1600), gap(1600), click(), gap(1520), miss(), gap()]).timeline()
    == ["1: 0..13120, miss on 4640..8160, after 19520"]
}

test "a click in a pause doesn't join two tries" {
  pause = gap(6400) + click() + gap(6320)
  outcome = run([hit(), pause, miss(), pause, square(19), gap()])
  expect outcome.timeline() == [
    "1: 0..8320, hit on 0..3520, after 15200",
    "2: 20480..29120, miss on 20640..24160, after 36000",
    "3: 41280..49920, miss on 41440..44960, after 56320",
  ]
  expect outcome.summary().average_miss?.formants == Formants { f1: 412, f2: 1237 }
}

test "nine frames in a pause are a knock, and ten break it" {
  expect run([hit(), gap(4800), hit(size: 1120), gap(4800), miss()]).timeline() == [
    "1: 0..8320, hit on 0..3520, after 16160",
    "2: 18400..26720, miss on 18560..22080, at the end",
  ]
  expect run([hit(), gap(4800), hit(size: 1280), gap(4800), miss()]).timeline()
    == ["1: 0..26880, hit on 0..3520, at the end"]
}

test "a knock's frames neither count toward a pause nor restart it" {
  expect run([hit(), gap(3520), click(), gap(3600), miss()]).timeline() == [
    "1: 0..8320, hit on 0..3520, after 15200",
    "2: 14880..23200, miss on 15040..18560, at the end",
  ]
  expect run([hit(), gap(3520), click(), gap(3440), miss()]).timeline()
    == ["1: 0..23040, hit on 0..3520, at the end"]
}

// Progress and the summary.

test "a miss and then a hit are two tries, and the second is closer" {
  outcome = run([miss(), gap(), hit(), gap()])
  expect outcome.tries.map(describe)
    == ["1: 0..8320, miss on 0..3520", "2: 15680..24320, hit on 15840..19360"]
  expect outcome.tries.map(spoken => spoken.progress) == [none, Progress.closer]
  expect not outcome.times.has(none)
  expect outcome.tries.map(formants_of)
    == [Formants { f1: 403, f2: 1210 }, Formants { f1: 500, f2: 1500 }]
  expect outcome.tries[0].verdict is :scored(_, comparison)
    and comparison.distance.is_near(1.643, 0.0005)
  expect outcome.summary() == Summary {
    try_count: 2,
    scored_count: 2,
    hit_count: 1,
    longest_run: 1,
    best: outcome.tries[1],
    typical: outcome.tries[0],
    trend: none,
    average_miss: average_of_miss,
  }
}

test "progress and the summary pass over the unclear tries" {
  sounds = [miss(), miss(), miss(32_000), hit(), hit(size: 1600), hit(), hit(), miss(), hit()]
  outcome = run(sounds.map(sound => sound + gap()))
  expect not outcome.times.has(none)
  expect outcome.tries.filter(spoken => spoken.verdict is :unclear(_)).map(spoken => spoken.number)
    == [3, 5]

  same = Progress.about_the_same
  expect outcome.tries.map(spoken => spoken.progress)
    == [none, same, none, :closer, none, same, same, :farther, :closer]
  expect outcome.summary() == Summary {
    try_count: 9,
    scored_count: 7,
    hit_count: 4,
    longest_run: 3,
    best: outcome.tries[3],
    typical: outcome.tries[8],
    trend: :closer,
    average_miss: average_of_miss,
  }
}

test "the summary covers the tries reported so far, and has a trend from the fourth score on" {
  var drill = start_drill(), trends = List<Progress?>()
  for i, sound in [hit(), hit(), miss(), miss(), miss(), hit(), hit(), hit()] {
    expect drill.add(sound) == [] and drill.summary().try_count == i
    expect drill.add(gap()).size == 1
    trends.push(drill.summary().trend)
  }

  same = Progress.about_the_same
  expect trends == [none, none, none, :farther, :farther, :farther, same, :closer]
}

// The average miss.

test "there's no average miss until a try has missed" {
  expect run([wave(16), wave(18)]).averages() == ["none", "none", "none"]
  expect run([wave(20, 32_000)]).averages() == ["none", "none"]
  expect run([]).averages() == ["none"]
  expect run([wave(16), wave(18)], Setup { tolerance: 0.5 }).averages().last()
    == "444 and 1333: {raise_both}"
}

test "the average of two misses is midway between them" {
  expect run([wave(20), wave(19)]).averages().last() == "412 and 1237: {raise_both}"
}

test "a long, loud miss counts no more than a short, soft one" {
  expect run([wave(14, 1000, 4000), wave(13, 16_000, 24_000)]).averages().last()
    == "593 and 1781: {lower_both}"
}

test "a hit or an unclear try doesn't change the average miss" {
  average = "571 and 1715: pull your tongue back"
  expect run([wave(16), wave(14), wave(20, 32_000), wave(15), wave(16)]).averages()
    == ["none", average, average, average, average, average]
}

test "a miss that's still open only joins the average when the drill ends" {
  expect run([wave(20), square(19)]).averages()[1..]
    == ["403 and 1210: {raise_both}", "412 and 1237: {raise_both}"]
}

test "the cue is the average miss's own, and follows the misses so far" {
  expect run([wave(13), wave(14), wave(14), wave(14)]).averages()[1..4] == [
    "593 and 1781: {lower_both}",
    "586 and 1759: {lower_both}",
    "582 and 1748: pull your tongue back",
  ]
}

test "a speaker who misses on both sides isn't told to keep it just like that" {
  sounds = each([wave(13), wave(20)], [wave(20), wave(13)])
  average = "509 and 1528: pull your tongue back"
  expect run(sounds + [wave(16), wave(20, 32_000)]).averages()[1..]
    == [average, average, average, average]
}

test "if the average miss is the very center, the cue is the latest miss's" {
  (first, second, cue) = each((13, 20, raise_both), (20, 13, lower_both))
  outcome = run([wave(first), wave(second)], Setup { center: Formants { f1: 509, f2: 1528 } })
  expect outcome.summary().scored_count == 2 and outcome.summary().hit_count == 0
  expect outcome.averages().last() == "509 and 1528: {cue}"
}
