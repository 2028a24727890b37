// Ties the splitter, which takes one frame at a time, to its model.
part of splitting

// Says whether this is the sound that's open after these frames.
spec fn OpenSound.fits(self, marks: [Bool], size: Int, pause: Int) -> Bool {
  first = marks.size - @frames.size
  burst_start = marks.size - @burst_size
  is_loud(marks, burst_start, marks.size)
    and (burst_start == 0 or marks[burst_start - 1])
    and if @try_size == 0 {
      first == burst_start
        and @quiet_count == 0
        and @burst_size < shortest(size)
        and every end in 0..marks.size + 1 {
          if is_voiced(marks, end, size) { quiet_in(marks, end, marks.size) >= pause }
        }
    } else {
      is_latest_try(marks, first, first + @try_size, size, pause)
        and @quiet_count == quiet_in(marks, first + @try_size, marks.size)
    }
}

proof fn burst_has_no_quiet(marks: [Bool], from: Int, to: Int) {
  require is_loud(marks, from, to)
  claim quiet_in(marks, from, to) == 0
}

// A new frame changes nothing that was said of the earlier ones.
proof fn past_is_kept(marks: [Bool], mark: Bool, size: StretchFrames, pause: Int) {
  spec more = marks + [mark]

  claim quiet_before(more, more.size) == quiet_before(marks, marks.size) + Int(mark)
  claim every end in 0..more.size { quiet_before(more, end) == quiet_before(marks, end) }
  claim every end in 0..more.size { is_voiced(more, end, size) == is_voiced(marks, end, size) }
  claim every first in 0..more.size - shortest(size) {
    starts_try(more, first, size, pause) == starts_try(marks, first, size, pause)
  }
}

proof fn sound_goes_on(
  before: OpenSound,
  after: OpenSound,
  marks: [Bool],
  mark: Bool,
  size: StretchFrames,
  pause: PauseFrames,
) {
  spec more = marks + [mark]

  require before.fits(marks, size, pause), before.quiet_count < pause
  require before.leads_to(after, mark, size)

  claim after.fits(more, size, pause)

  past_is_kept(marks, mark, size, pause)
  spec last_start = more.size - shortest(size)
  prove is_voiced(more, more.size, size) == (after.burst_size >= shortest(size))

  // A burst that's no longer a knock starts a try, unless one is open.
  if after.burst_size >= shortest(size) {
    burst_has_no_quiet(more, last_start, more.size)
    if before.try_size == 0 { prove starts_try(more, last_start, size, pause) }
  }
}

spec fn OpenSound.leads_to(self, after: OpenSound, mark: Bool, size: Int) -> Bool {
  after.burst_size == (if mark { 0 } else { @burst_size + 1 })
    and after.frames.size == (if mark and @try_size == 0 { 0 } else { @frames.size + 1 })
    and if after.burst_size >= shortest(size) {
      after.try_size == after.frames.size and after.quiet_count == 0
    } else {
      after.try_size == @try_size
        and after.quiet_count == @quiet_count + Int(mark and @try_size > 0)
    }
}

// The rule closes a try just when the open one has had enough quiet frames.
proof fn closing_is_found(
  before: OpenSound,
  after: OpenSound,
  marks: [Bool],
  mark: Bool,
  size: StretchFrames,
  pause: PauseFrames,
) {
  spec more = marks + [mark]
  spec first = more.size - after.frames.size

  require before.fits(marks, size, pause), before.quiet_count < pause
  require before.leads_to(after, mark, size), after.fits(more, size, pause)

  claim just_closed(more, size, pause)
    == if after.quiet_count < pause { [] } else { [Span { first, end: first + after.try_size }] }

  past_is_kept(marks, mark, size, pause)
}

// Once the open try has its pause, so has every burst before it.
proof fn try_is_closed(open: OpenSound, marks: [Bool], size: StretchFrames, pause: PauseFrames) {
  require open.fits(marks, size, pause), open.quiet_count >= pause
  claim every end in 0..marks.size + 1 {
    if is_voiced(marks, end, size) { quiet_in(marks, end, marks.size) >= pause }
  }
}

proof fn pauses_are_kept(marks: [Bool], mark: Bool, size: Int, pause: Int) {
  claim every from in 0..marks.size {
    every to in from..marks.size + 1 {
      is_pause(marks + [mark], from, to, size, pause) == is_pause(marks, from, to, size, pause)
    }
  }
}

// A pause that ended now would have to lie after the open try, where too few frames are quiet.
proof fn no_pause_ends_here(
  open: OpenSound,
  marks: [Bool],
  from: Int,
  size: StretchFrames,
  pause: PauseFrames,
) {
  require open.fits(marks, size, pause), open.quiet_count < pause
  require marks.size - open.frames.size <= from < marks.size
  claim not is_pause(marks, from, marks.size, size, pause)
}

pub proof fn tries_are_apart(splitter: Splitter, is_ended: Bool) {
  claim are_apart(splitter.spans(is_ended), splitter.pause_frames)
}

pub proof fn tries_are_unbroken(splitter: Splitter, is_ended: Bool) {
  claim every span in splitter.spans(is_ended) {
    is_unbroken(
      splitter.marks(),
      span.first,
      span.end,
      splitter.gate.stretch_frames,
      splitter.pause_frames,
    )
  }
}
