// What a speaker can count on, in any drill that an app can have.

part of vowels

// My tries and summary are the same however the sound is cut into pieces.
pub proof fn pieces_make_no_difference(a: Drill, b: Drill) {
  require identical(a.analyzer, b.analyzer), a.tally.target == b.tally.target
  require a.sound == b.sound, a.is_ended == b.is_ended
  claim identical(a.tally.tries, b.tally.tries)
  claim identical(a.summary(), b.summary())

  prove a.splitter.gate.frames == b.splitter.gate.frames
  prove a.splitter.gate.powers == b.splitter.gate.powers
  prove a.splitter.spans(a.is_ended) == b.splitter.spans(b.is_ended)
  prove every i, one in a.tally.tries {
    other = b.tally.tries[i]
    one.start == other.start and one.end == other.end and identical(one.verdict, other.verdict)
  }

  tallies.verdicts_decide_tries(a.tally, b.tally, a.tally.tries.size)
}

// Each try is judged exactly as its samples would be alone.
pub proof fn try_is_judged_alone(drill: Drill, index: Size) {
  require index < drill.tally.tries.size

  spec spoken = drill.tally.tries[index]
  claim spoken.start < spoken.end <= drill.sound.size
  claim verdicts.is_delayed(
    spoken.verdict,
    drill.analyzer.assess(drill.sound[spoken.start..spoken.end], drill.tally.target).verdict,
    spoken.start,
  )

  spec span = drill.splitter.spans(drill.is_ended)[index]
  spec gate = drill.splitter.gate
  part_has_same_frames(drill.analyzer, gate.frames, gate.powers, drill.sound, span.first, span.end)
  spec frames = gate.frames[span.first..span.end]
  spec powers = gate.powers[span.first..span.end]
  prove drill.analyzer.is_report(spoken, span.first, frames, powers, drill.tally.target)
  assess_goes_by_frames(
    drill.analyzer,
    frames,
    powers,
    drill.sound[spoken.start..spoken.end],
    drill.tally.target,
  )
}

// No sample is in two tries.
pub proof fn tries_share_no_sample(drill: Drill, earlier: Size, later: Size) {
  require earlier < later < drill.tally.tries.size
  claim drill.tally.tries[earlier].end <= drill.tally.tries[later].start

  splitting.tries_are_apart(drill.splitter, drill.is_ended)
}

// A knock in a pause never joins two of my tries: no try holds the frames `from..to` of a pause.
pub proof fn no_try_holds_a_pause(drill: Drill, index: Size, from: Size, to: Size) {
  spec settings = drill.analyzer.settings
  spec hop_size = drill.analyzer.hop_size

  require index < drill.tally.tries.size
  require splitting.is_pause(
    drill.splitter.quiet_flags(),
    from,
    to,
    settings.stretch_frames,
    settings.pause_frames,
  )

  spec spoken = drill.tally.tries[index]
  claim from * hop_size < spoken.start or spoken.end < (to + 2) * hop_size

  splitting.tries_are_unbroken(drill.splitter, drill.is_ended)
}

// A hit or an unclear try never changes my average miss or its cue, whenever I ask for them.
pub proof fn only_misses_count(before: Drill, after: Drill, more: [Try]) {
  require after.tally.target == before.tally.target
  require identical(after.tally.tries, before.tally.tries + more)
  require every spoken in more { not tallies.is_miss(spoken) }
  claim after.summary().average_miss == before.summary().average_miss

  tallies.others_add_no_miss(before.tally.tries, more)
  misses.average_is_unique(
    before.summary().average_miss,
    after.summary().average_miss,
    tallies.misses_of(before.tally.tries),
    before.tally.target,
  )
}

// Once I've missed, I have a cue, which is never to keep it just like that. It never sends my
// average miss away from the target, unless that's at the very center, where any move would.
pub proof fn a_miss_leaves_advice(drill: Drill) {
  spec average = drill.summary().average_miss
  spec center = drill.tally.target.formants

  claim (average is not none) == any spoken in drill.tally.tries { tallies.is_miss(spoken) }
  claim if average is some(found) { found.cue != Direction { f1: :keep, f2: :keep } }
  claim if average is some(found) and found.formants != center {
    targets.leads_toward(found.cue.f1, found.formants.f1, center.f1)
      and targets.leads_toward(found.cue.f2, found.formants.f2, center.f2)
  }
}
