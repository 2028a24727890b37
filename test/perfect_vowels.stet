// Scores 1,000 perfect vowels in each of several conditions, against the formants that they were
// made with. Few may be sent the wrong way, and that mustn't come of calling the rest unclear.
import parallel
import random
import vowels { Analyzer, Target, Voice }
import ../demo/synth { Vowel }
import ../tests/pulses
import ../tests/rooms
import ../tests/speakers

const attempt_count = 1000

// An attempt is far off if it's scored over 2 Bark from its own vowel. Hiss alone leaves about
// 130 unclear.
table Condition | least_scored: Int | most_far_off: Int {
  clean         | 990               | 0
  rough         | 990               | 0
  breathy       | 990               | 0
  whispered     | 900               | 0
  in_hiss       | 785               | 0
  with_tone     | 850               | 10
  with_buzz     | 850               | 10
  reflected     | 750               | 3
}

fn main() {
  var has_failed = false
  for condition in Condition.all {
    distances = parallel.filled_by(attempt_count, seed => distance_of(condition, seed))
    scored = distances.count(distance => distance is not none)
    far_off = distances.count(distance => distance is some(barks) and barks > 2.0)
    Console.print("{condition.name}: {scored} were scored, {far_off} of them far off.")
    if scored < condition.least_scored or far_off > condition.most_far_off { has_failed = true }
  }

  if has_failed {
    panic("too few vowels were scored, or too many were far off")
  }
}

// Returns none if the attempt is unclear.
fn distance_of(condition: Condition, seed: Int) -> F64? {
  var rng = random.new(seed)
  index = rng.below(speakers.vowel_count)
  (voice, usual) = if rng.below(2) == 0 {
    (Voice.low, speakers.man(index))
  } else {
    (Voice.high, speakers.woman(index))
  }

  vowel = Vowel { ..usual, pitch: usual.pitch * rng.between(75, 125) / 100 }
  samples = record(vowel, condition, edit rng)
  attempt = Analyzer.new(16_000, voice).assess(samples, Target.new(vowel.f1, vowel.f2)) catch _ {
    panic("the rate and the target are valid")
  }

  :scored(_, comparison) = attempt.verdict else return none
  comparison.distance
}

// Hiss is a tenth as loud as the voice, and a tone or a buzz is from a 20th to a tenth. A
// reflection comes up to 1 ms late.
fn record(vowel: Vowel, condition: Condition, edit rng: random.Rng) -> List<i16> {
  clean = synth.say(vowel, 16_000, 1000, rng.below(1000))
  rough = pulses.breathe(vowel, 0.0, 2000.0, 1000, edit rng)
  either = if rng.below(2) == 0 { clean } else { rough }
  tenth = rooms.loudness(either) / 10.0
  (hertz, faint) = (rng.between(200, 2400), tenth * (0.5 + 0.5 * rng.float()))
  match condition {
    :clean => clean
    :rough => rough
    :breathy => pulses.breathe(vowel, 0.1 + 0.5 * rng.float(), 2000.0, 1000, edit rng)
    :whispered => pulses.breathe(vowel, 1.0, 2000.0, 1000, edit rng)
    :in_hiss =>
      rooms.mix(either, List.filled_by(either.size, _ => synth.record(tenth * rng.normal())))
    :with_tone => rooms.mix(either, synth.tones([(F64(hertz), faint * 2.0.sqrt())], 16_000, 1000))
    :with_buzz => rooms.mix(either, pulses.buzz([hertz], faint, 1000))
    :reflected =>
      rooms.reflect(either, rng.between(2, 16), if rng.below(2) == 0 { 0.7 } else { 0.8 })
  }
}
