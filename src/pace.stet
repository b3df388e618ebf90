// Notices when a series of calls on files is held up, as by a lease or a mount that hangs.

pub type Pace {
  began: MonotonicTime,
  last_step: MonotonicTime,
  pub readonly longest_step: Duration = 0s,
}

pub fn Pace.start() -> Pace {
  now = Clock.monotonic()
  Pace { began: now, last_step: now }
}

// Call this after every few calls.
pub fn Pace.step(edit self) {
  now = Clock.monotonic()
  @longest_step = max(@longest_step, now - @last_step)
  @last_step = now
}

// A step has to stand out, so that huge inputs, a busy machine or a disk that's just slow don't
// count.
pub fn Pace.was_held_up(self) -> Bool { @longest_step > max(500ms, (@last_step - @began) / 10) }
