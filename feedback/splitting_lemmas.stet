// Ties the splitter, which takes one frame at a time, to its model.
part of splitting

// Says whether these frames are the ones that are open after a drill with these quiet frames.
spec fn OpenFrames.fits(self, quiet: [Bool], size: Int, pause: Int) -> Bool {
  first = quiet.size - @frames.size
  burst_start = quiet.size - @burst_size
  has_no_quiet(quiet, burst_start, quiet.size)
    and (burst_start == 0 or quiet[burst_start - 1])
    and if @try_size == 0 {
      first == burst_start
        and @quiet_count == 0
        and @burst_size < shortest_try(size)
        and every end in 0..quiet.size + 1 {
          if outlasts_knock(quiet, end, size) { quiet_in(quiet, end, quiet.size) >= pause }
        }
    } else {
      is_latest_try(quiet, first, first + @try_size, size, pause)
        and @quiet_count == quiet_in(quiet, first + @try_size, quiet.size)
    }
}

proof fn burst_adds_no_quiet(quiet: [Bool], from: Int, to: Int) {
  require has_no_quiet(quiet, from, to)
  claim quiet_in(quiet, from, to) == 0
}

// A new frame changes nothing that was said of the earlier ones.
proof fn past_is_kept(quiet: [Bool], is_quiet: Bool, size: StretchFrames, pause: Int) {
  spec more = quiet + [is_quiet]

  claim quiet_before(more, more.size) == quiet_before(quiet, quiet.size) + Int(is_quiet)
  claim every end in 0..more.size { quiet_before(more, end) == quiet_before(quiet, end) }
  claim every end in 0..more.size {
    outlasts_knock(more, end, size) == outlasts_knock(quiet, end, size)
  }

  claim every first in 0..more.size - shortest_try(size) {
    starts_try(more, first, size, pause) == starts_try(quiet, first, size, pause)
  }
}

proof fn open_frames_go_on(
  before: OpenFrames,
  after: OpenFrames,
  quiet: [Bool],
  is_quiet: Bool,
  size: StretchFrames,
  pause: PauseFrames,
) {
  spec more = quiet + [is_quiet]

  require before.fits(quiet, size, pause), before.quiet_count < pause
  require before.leads_to(after, is_quiet, size)

  claim after.fits(more, size, pause)

  past_is_kept(quiet, is_quiet, size, pause)
  spec last_start = more.size - shortest_try(size)

  // A burst that's no longer a knock starts a try, unless one is open.
  if after.burst_size >= shortest_try(size) {
    burst_adds_no_quiet(more, last_start, more.size)
    if before.try_size == 0 { prove starts_try(more, last_start, size, pause) }
  }
}

spec fn OpenFrames.leads_to(self, after: OpenFrames, is_quiet: Bool, size: Int) -> Bool {
  after.burst_size == (if is_quiet { 0 } else { @burst_size + 1 })
    and after.frames.size == (if is_quiet and @try_size == 0 { 0 } else { @frames.size + 1 })
    and if after.burst_size >= shortest_try(size) {
      after.try_size == after.frames.size and after.quiet_count == 0
    } else {
      after.try_size == @try_size
        and after.quiet_count == @quiet_count + Int(is_quiet and @try_size > 0)
    }
}

// The rule closes a try just when the open one has had enough quiet frames.
proof fn closing_is_found(
  before: OpenFrames,
  after: OpenFrames,
  quiet: [Bool],
  is_quiet: Bool,
  size: StretchFrames,
  pause: PauseFrames,
) {
  spec more = quiet + [is_quiet]
  spec first = more.size - after.frames.size

  require before.fits(quiet, size, pause), before.quiet_count < pause
  require before.leads_to(after, is_quiet, size), after.fits(more, size, pause)

  claim just_closed(more, size, pause)
    == if after.quiet_count < pause { [] } else { [Span { first, end: first + after.try_size }] }

  past_is_kept(quiet, is_quiet, size, pause)
}

// Once the open try has its pause, so has every burst before it.
proof fn try_is_closed(open: OpenFrames, quiet: [Bool], size: StretchFrames, pause: PauseFrames) {
  require open.fits(quiet, size, pause), open.quiet_count >= pause
  claim every end in 0..quiet.size + 1 {
    if outlasts_knock(quiet, end, size) { quiet_in(quiet, end, quiet.size) >= pause }
  }
}

proof fn pauses_are_kept(quiet: [Bool], is_quiet: Bool, size: Int, pause: Int) {
  claim every from in 0..quiet.size {
    every to in from..quiet.size + 1 {
      is_pause(quiet + [is_quiet], from, to, size, pause) == is_pause(quiet, from, to, size, pause)
    }
  }
}

// A pause that ended now would have to lie after the open try, where too few frames are quiet.
proof fn no_pause_ends_here(
  open: OpenFrames,
  quiet: [Bool],
  from: Int,
  size: StretchFrames,
  pause: PauseFrames,
) {
  require open.fits(quiet, size, pause), open.quiet_count < pause
  require quiet.size - open.frames.size <= from < quiet.size
  claim not is_pause(quiet, from, quiet.size, size, pause)
}

pub proof fn tries_are_apart(splitter: Splitter, is_ended: Bool) {
  claim are_apart(splitter.spans(is_ended), splitter.pause_frames)
}

pub proof fn tries_are_unbroken(splitter: Splitter, is_ended: Bool) {
  claim every span in splitter.spans(is_ended) {
    is_unbroken(
      splitter.quiet_flags(),
      span.first,
      span.end,
      splitter.gate.stretch_frames,
      splitter.pause_frames,
    )
  }
}
