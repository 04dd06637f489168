// When a relay next tells all of its neighbors what it has selected. A mesh that loses its
// reference tries one stale trail after another, and telling each would set off more without end.

pub const heartbeat = 1s

// Once the selection has been steady for this long, this many changes are told at once.
const steady_time = 1s
const prompt_changes = 3

// Any other is told this long after the last telling. The limit is 250ms, but a mesh takes about a
// telling for each relay to settle, and a busy relay wakes late.
const min_gap = 100ms

pub type Pace {
  pub readonly due_at: MonotonicTime = MonotonicTime.distant_past(),
  pub readonly told_at: MonotonicTime = MonotonicTime.distant_past(),
  pub readonly changed_at: MonotonicTime = MonotonicTime.distant_past(),
  pub readonly changes: Int = 0,  // since the selection was last steady
}

pub fn Pace.new() -> Pace { Pace {} }

pub fn Pace.note_change(edit self, now: MonotonicTime) {
  @changes = if now >= @changed_at + steady_time { 1 } else { @changes + 1 }
  @changed_at = now
  @due_at = min(@due_at, if @changes <= prompt_changes { now } else { @told_at + min_gap })
}

pub fn Pace.note_telling(edit self, now: MonotonicTime) {
  @told_at = now
  @due_at = now + heartbeat
}
