// Times a clinic's practice sessions: 20 sessions of 30 attempts, repeated 100 times or as often as
// the argument says. The checksum covers every answer, so two builds can be compared by it.
import random
import vowels { Analyzer, Attempt, Target, Voice }
import ../demo/synth { Vowel }
import ../tests/speakers

const session_count = 20
const attempts_per_session = 30
const sample_rates = [48_000, 44_100, 16_000]

type Session { sample_rate: Int, voice: Voice, wanted: Vowel, recordings: List<List<i16>> }

fn main() {
  repeats = if Env.args() is [count] { count.to_int() else panic("usage: clinic [N]") } else { 100 }
  sessions = List.filled_by(session_count, record_session)

  var checksum: u64 = 0
  for session in sessions {
    practice(session, attempt => { checksum = mix(checksum, attempt) })
  }

  var scored = 0
  began = Clock.monotonic()
  for _ in 0..repeats {
    for session in sessions {
      practice(session, attempt => { scored += Int(attempt.verdict is :scored(_, _)) })
    }
  }

  Log.line("took {Clock.monotonic() - began}")
  attempts = repeats * session_count * attempts_per_session
  Console.print("{scored} of {attempts} attempts were scored, with checksum {checksum.hex(16)}")
}

fn practice(session: Session, show: fn(Attempt)) {
  analyzer = Analyzer.new(session.sample_rate, session.voice)
  target = Target.new(session.wanted.f1, session.wanted.f2)
  for samples in session.recordings { show(analyzer.assess(samples, target)) }
}

fn mix(checksum: u64, attempt: Attempt) -> u64 {
  var mixed = checksum
  for byte in "{attempt}".bytes { mixed = (mixed ^ u64(byte)) *% 0x100_0000_01b3 }
  mixed
}

fn record_session(index: Int) -> Session {
  var rng = random.new(index)
  sample_rate = sample_rates[index % sample_rates.size]
  (voice, wanted) = if index % 2 == 0 {
    (Voice.low, speakers.man(index / 2))
  } else {
    (Voice.high, speakers.woman(index / 2))
  }

  recordings = List.filled_by(attempts_per_session, _ => record(wanted, sample_rate, edit rng))
  Session { sample_rate, voice, wanted, recordings }
}

// One attempt in five is partly clipped, broken by a pause or too quiet.
fn record(wanted: Vowel, sample_rate: Int, edit rng: random.Rng) -> List<i16> {
  peak = rng.between(6000, 20_000)
  vowel = Vowel {
    ..wanted,
    f1: wanted.f1 * rng.between(90, 110) / 100,
    f2: wanted.f2 * rng.between(92, 108) / 100,
    pitch: wanted.pitch * rng.between(85, 115) / 100,
    peak,
    noise: peak / rng.between(40, 120),
  }

  room = rng.between(10, 50)
  var held = synth.say(vowel, sample_rate, rng.between(1000, 6000), rng.below(1000))
  edit middle = held[held.size * 2 / 5..held.size * 3 / 5]
  match rng.below(15) {
    0 => for edit sample in middle { sample = synth.record(F64(sample) * 45_000.0 / F64(peak)) }
    1 => for edit sample in middle { sample = synth.record(F64(room) * rng.normal()) }
    2 => for edit sample in held { sample = synth.record(F64(sample) * 200.0 / F64(peak)) }
    else => {}
  }

  before = synth.hiss(room, sample_rate, rng.between(400, 600), rng.below(1000))
  after = synth.hiss(room, sample_rate, rng.between(400, 600), rng.below(1000))
  before + held + after
}
