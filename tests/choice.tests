// Which stretch of an attempt is scored, if any.
import random
import vowels { Analyzer, Barks, Formants, Settings, Target, Unclear, Verdict, WobbleLimit }
import ./medleys
import ./plain_choice
import ./pulses
import ./rooms
import ./speakers
import ./waves { gap, square }

fn verdict_on(samples: [i16], f1: Int, f2: Int, settings: Settings = Settings {}) -> Verdict {
  (Analyzer.new(16_000, :low, settings).assess(samples, Target.new(f1, f2)).verdict) catch _ {
    panic("the rate and the target are valid")
  }
}

fn span_of(samples: [i16]) -> (Int, Int) {
  :scored(found, _) = verdict_on(samples, 403, 1210) else panic("the attempt is unclear")
  (found.start, found.end)
}

test "a faint buzz isn't scored in place of a rough vowel" {
  vowel = pulses.rough([270, 2290, 3010], 3000.0, 1500)
  samples = rooms.mix(pulses.buzz([600, 1300], 300.0, 3500), vowel, at: 16_000)

  :scored(found, comparison) = verdict_on(samples, 270, 2290) else panic("the attempt is unclear")
  expect comparison.is_on_target
  expect 16_000 <= found.start and found.end <= 40_000
}

test "a stretch that's exactly a quarter as loud as the loudest stays in" {
  expect span_of(square(20, 1000) + gap(4000) + square(20, 4000)) == (0, 3520)
}

// The second square's first frame begins with 160 zeros, and has the same formants.
test "a stretch that's any fainter is passed over" {
  expect span_of(square(20, 1000) + gap(4000) + square(20, 4001)) == (11_840, 15_360)
}

test "a loud sound that's too short or clipped puts nothing out" {
  loud = each(square(20, 20_000, 1600), square(20, 32_000))
  expect span_of(square(20, 1000) + gap(4000) + loud) == (0, 3520)
}

// It goes from "hod" to "heed", as in "eye", and passes through "head".
fn glide(ms: Size = 250) -> List<i16> {
  pulses.glide([730, 1090, 2440], [270, 2290, 3010], 3000.0, ms)
}

test "a glide isn't praised as a vowel that it only passed through" {
  expect verdict_on(glide(), 530, 1840) == :unclear(:not_held)
  expect "{Unclear.not_held}" == "the vowel wasn't held steady for long enough"
}

test "a therapist can loosen the limit, so that a glide is scored" {
  verdict = verdict_on(glide(), 530, 1840, Settings { wobble_limit: 2 })
  :scored(found, comparison) = verdict else panic("the attempt is unclear")
  expect (found.start, found.end, found.formants) == (480, 4000, Formants { f1: 474, f2: 1765 })
  expect found.wobble.is_near(1.378, 0.001) and comparison.is_on_target
}

test "a limit from a user can be checked, and is from 0.001 to 24 Bark" {
  limits =
    ["0", "0.001", "0.0015", "24", "24.001"].map(text => WobbleLimit.of(try Barks.read(text)))
  expect limits.map(limit => limit?.units) == [none, 1, none, 24_000, none]
  expect Settings {}.wobble_limit == 0.5
}

test "a slow glide is still scored" { expect verdict_on(glide(800), 530, 1840) is :scored(_, _) }

test "a faint sound isn't scored in a glide's place" {
  expect verdict_on(square(20, 300) + gap(16_000) + glide(), 530, 1840) == :unclear(:not_held)
}

test "the stretch that's scored is the plain version's, wherever the target is" (seed: u32) {
  var rng = random.new(seed)
  samples = medleys.any_attempt(edit rng)
  size = rng.between(2, 20)
  wanted = speakers.man(rng.below(speakers.vowel_count))
  millibarks = if rng.below(4) == 0 { 24_000 } else { rng.between(1, 30).pow(2) }
  settings = Settings { stretch_frames: size, wobble_limit: Barks.units(millibarks) }
  analyzer = Analyzer.new(16_000, :low, settings)
  attempt = analyzer.assess(samples, Target.new(wanted.f1, wanted.f2))

  match plain_choice.choose(attempt.frames, samples, 160, size) {
    some(choice) if choice.spread <= (size * millibarks).pow(2) => {
      expect attempt.verdict is :scored(found, _) and found.start == 160 * choice.first
    }
    some(_) => expect attempt.verdict == :unclear(:not_held)
    none => expect attempt.verdict is :unclear(_)
  }
}
