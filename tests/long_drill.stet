// Runs drills of an hour in pieces of 10 ms, with the most tries that there can be and with the
// longest, and one of 15 minutes in a single piece. It asks for the summary after every piece.
import vowels { Analyzer, Drill, Settings, Target, Try }
import ./plain_drill
import ./waves { gap, square }

const hops_per_hour = 360_000

fn main() {
  check_many_tries()
  check_one_long_try()
  check_one_long_piece()
}

// Each try is one hop of sound, which is in three frames, and the next two frames are a pause. The
// first sound is a hit, and the second a miss.
fn check_many_tries() {
  analyzer = Analyzer.new(16_000, :low, Settings { stretch_frames: 2, pause_frames: 2 })
  sounds = [square(16, size: 160), square(20, size: 160)]
  tries = run_for_an_hour("The most tries", analyzer, hop => {
    if hop % 5 == 2 { sounds[hop / 5 % 7 % 2] } else { gap(160) }
  })

  if tries.size != hops_per_hour / 5 { panic("there were {tries.size} tries") }
  if tries.any(spoken => spoken.start != (spoken.number - 1) * 800) { panic("one is misplaced") }
  if tries.any(spoken => spoken.verdict is :unclear(_)) { panic("one is unclear") }
}

// It swells all the while, so the loudest stretch keeps changing.
fn check_one_long_try() {
  analyzer = Analyzer.new(16_000, :low, Settings { stretch_frames: 10_000, pause_frames: 10_000 })
  tries = run_for_an_hour("The longest try", analyzer, hop => square(16, 200 + hop / 12, 160))

  [spoken] = tries else panic("there were {tries.size} tries")
  if spoken.start != 0 or spoken.end != 160 * hops_per_hour { panic("the try is misplaced") }
  if spoken.verdict is not :scored(_, _) { panic("the try is unclear") }
}

fn run_for_an_hour(title: Str, analyzer: Analyzer, piece_at: fn(Int) -> List<i16>) -> List<Try> {
  target = Target.new(500, 1500)
  var drill = Drill.new(analyzer, target), tries = List<Try>()
  began = Clock.monotonic()
  for hop in 0..hops_per_hour {
    tries += drill.add(piece_at(hop))
    if drill.summary().try_count != tries.size { panic("the summary is out of date") }
    if hop + 1 == hops_per_hour / 2 {
      Console.print("{title}: half in {Clock.monotonic() - began}")
    }
  }

  if drill.end() is some(last) { tries.push(last) }
  Console.print("{title}: all in {Clock.monotonic() - began}")
  if drill.summary() != plain_drill.summary(tries, target) { panic("the summary is wrong") }
  tries
}

fn check_one_long_piece() {
  second = gap(24_000) + square(48, size: 24_000)
  var drill = Drill.new(Analyzer.new(48_000, :low), Target.new(500, 1500))
  tries = drill.add(second.repeat(900))
  if tries.size != 899 or drill.summary().longest_run != 899 { panic("a hit is missing") }
  if drill.end() is not some(last) or last.end != 900 * 48_000 { panic("the last try is wrong") }
}
