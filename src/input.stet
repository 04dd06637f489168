// What a relay has heard from one neighbor, and what that counts for at a given time. Nothing has
// to run when a timer ends, so a relay that wakes late still gets the right answer.
import ./keys { KeyKind }
import ./message { Quality, Trail }

// Silence for this long is a fault, as is a message that says `failed`.
pub const silence_limit = 5s

pub type Delay = Duration where it >= 0s, "can't be negative"

pub data Timers { hold_off: Delay, wait_to_restore: Delay }

// The code is the one in a report.
pub table State | code: u8 {
  unheard       | 0
  working       | 1
  failed        | 2
  restoring     | 3
}

// What an accepted message said, and the key that signed it.
pub data Heard { quality: Quality, key: KeyKind }

// A neighbor that has never been heard counts as do-not-use, and hasn't failed.
pub type Input {
  pub readonly timers: Timers,
  pub readonly last_heard: Heard? = none,
  latest: Quality = :do_not_use,  // what that said, unless its trail ruled the clock out
  heard_at: MonotonicTime = MonotonicTime.distant_past(),

  // When each quality was replaced. It still counts until its hold-off ends, and each has its own,
  // so a second drop can't slip in on the timer of the first.
  held: Map<Quality, MonotonicTime> = Map(),

  // The trail that last came with each quality, so that one that's held keeps its own.
  trails: Map<Quality, Trail> = Map(),

  // When the present fault began, or else when silence will become one, and when its hold-off ends.
  fault_at: MonotonicTime = MonotonicTime.distant_future(),
  fault_held_until: MonotonicTime = MonotonicTime.distant_future(),

  // When the last wait-to-restore began, when it would end by the time that it began with, and when
  // it does end.
  recovered_at: MonotonicTime = MonotonicTime.distant_past(),
  pub readonly earliest_restore: MonotonicTime = MonotonicTime.distant_past(),
  pub readonly restored_at: MonotonicTime = MonotonicTime.distant_past(),
}
  // These are only to help the prover. The rules are claimed of the methods.
  claim if @last_heard is none {
    @latest == :do_not_use
      and @held.is_empty()
      and @restored_at == MonotonicTime.distant_past()
      and @fault_at == MonotonicTime.distant_future()
      and @fault_held_until >= @fault_at
  }
  claim @earliest_restore <= @restored_at
  claim every _, since in @held { since <= @heard_at }
  claim @fault_at <= @heard_at + silence_limit or @restored_at == MonotonicTime.distant_past()
  claim every quality: Quality {
    if @may_count_as(quality) { @trails.has(quality) }
  }

// It's a clock's quality, and is the latest or has been held.
pub spec fn Input.may_count_as(self, quality: Quality) -> Bool {
  quality is not :do_not_use | :failed and (quality == @latest or @held.has(quality))
}

// The neighbor's last message said that quality, or an earlier one did and it's still held off.
pub spec fn Input.offers(self, quality: Quality, time: MonotonicTime) -> Bool {
  quality == @latest or (@held.get(quality) is some(since) and time < since + @timers.hold_off)
}

pub fn Input.new(timers: Timers) -> Input { Input { timers } }

// The hold-off is only for an input that's working. Any fault ends a wait-to-restore at once.
fn Input.fails_at(self) -> MonotonicTime {
  if @fault_at < @restored_at { @fault_at } else { @fault_held_until }
}

// Returns the state at that time, if nothing more is heard by then.
pub fn Input.state_at(self, time: MonotonicTime) -> State {
  claim (result == :unheard) == (@last_heard is none)
  claim if time < @restored_at { result is :failed | :restoring } else { result != :restoring }

  if @last_heard is none { return :unheard }
  if time >= @fails_at() { :failed } else if time < @restored_at { :restoring } else { :working }
}

// It hasn't failed, and isn't waiting to be restored.
pub spec fn Input.is_sound_at(self, time: MonotonicTime) -> Bool {
  @state_at(time) is :unheard | :working
}

// Returns the quality that the relay acts on at that time, if nothing more is heard by then.
pub fn Input.quality_at(self, time: MonotonicTime) -> Quality {
  claim if @is_sound_at(time) {
    @offers(result, time) and result.rank <= @latest.rank and every quality, since in @held {
      if time < since + @timers.hold_off { result.rank <= quality.rank }
    }
  } else {
    result == :failed
  }

  if @state_at(time) is :failed | :restoring { return :failed }
  var best = @latest
  for quality, since in @held {
    if time < since + @timers.hold_off and quality.rank < best.rank { best = quality }
  }

  best
}

// Returns whether it's still working at that time, though a fault has begun.
pub fn Input.is_holding_off_fault(self, time: MonotonicTime) -> Bool {
  @fault_at <= time and @state_at(time) == :working
}

pub fn Input.trail_of(self, quality: Quality) -> read Trail? { @trails.get(quality) }

pub fn Input.hear(edit self, quality: Quality, trail: Trail, key: KeyKind, now: MonotonicTime) {
  require now >= @heard_at, quality != :failed

  claim @holds_off(old self, now), @prolongs_nothing(quality, old self, now)
  claim @counts_as(quality, now), @has_noted(quality, trail, old self)
  claim @waits_to_restore(old self, now), @fails_on_silence(now)
  claim @withdraws_all_but(quality, old self, now)

  if @state_at(now) == :failed {
    @recovered_at = now
    @earliest_restore = now + @timers.wait_to_restore
    @restored_at = @earliest_restore
    @held.clear()
  } else {
    @held[@latest] = now
  }

  @last_heard = Heard { quality, key }
  @latest = quality
  @trails[quality] = trail
  @heard_at = now
  @fault_at = now + silence_limit
  @fault_held_until = @fault_at + @timers.hold_off
}

pub fn Input.hear_fault(edit self, key: KeyKind, now: MonotonicTime) {
  require now >= @heard_at

  claim @holds_off_fault(old self, now), @fails_on_fault(old self, now)
  claim @withdraws_all_but(:failed, old self, now)

  @held[@latest] = now
  @last_heard = Heard { quality: :failed, key }
  @latest = :failed
  @heard_at = now
  @fault_at = min(@fault_at, now)
  @fault_held_until = min(@fault_held_until, now + @timers.hold_off)
}

// Makes the input count as do-not-use until it's next heard, with no hold-off.
pub fn Input.disqualify(edit self) {
  claim @is_disqualified()
  claim every time: MonotonicTime { @state_at(time) == (old self).state_at(time) }

  @latest = :do_not_use
  @held.clear()
}

// A hold-off that's running goes by the new time, from when it began. One that has ended stays so.
pub fn Input.set_hold_off(edit self, hold_off: Delay, now: MonotonicTime) {
  claim @has_taken_hold_off(hold_off, old self, now), @gains_nothing(old self, now)

  if @state_at(now) != :failed { @fault_held_until = @fault_at + hold_off }
  was = @timers.hold_off
  @held.retain((_, since) => now < since + was)
  @timers.hold_off = hold_off
}

// A wait that's running lasts the longer of this and the time that it began with.
pub fn Input.set_wait_to_restore(edit self, wait: Delay, now: MonotonicTime) {
  claim @has_taken_wait(wait, old self, now), @gains_nothing(old self, now)

  if @state_at(now) == :restoring { @restored_at = max(@earliest_restore, @recovered_at + wait) }
  @timers.wait_to_restore = wait
}

// Returns when a timer next ends, or `limit` if that's sooner.
pub fn Input.next_deadline(self, now: MonotonicTime, limit: MonotonicTime) -> MonotonicTime {
  claim result == limit or now < result < limit
  claim every time: MonotonicTime {
    if now <= time < result { @is_steady(now, time) }
  }

  var soonest = limit
  if now < @fails_at() < soonest { soonest = @fails_at() }
  if now < @restored_at < soonest { soonest = @restored_at }
  for _, since in @held {
    invariant not (now < @fails_at() < soonest) and not (now < @restored_at < soonest)
    invariant every quality, start in @held {
      _rest.has(quality) or not (now < start + @timers.hold_off < soonest)
    }

    until = since + @timers.hold_off
    if now < until < soonest { soonest = until }
  }

  soonest
}

pub spec fn Input.is_steady(self, from: MonotonicTime, to: MonotonicTime) -> Bool {
  @state_at(to) == @state_at(from) and @quality_at(to) == @quality_at(from)
}

// ## What a message does to an input
// The relay claims these too. `before` is the input as it was when the message came, at `now`.

// Until the hold-off has passed, the input is no worse for the message.
pub spec fn Input.holds_off(self, before: Input, now: MonotonicTime) -> Bool {
  every time: MonotonicTime {
    if now <= time < now + @timers.hold_off {
      @quality_at(time).rank <= before.quality_at(time).rank
    }
  }
}

// The message makes no earlier hold-off last longer, and brings back nothing from before a failure.
pub spec fn Input.prolongs_nothing(
  self,
  quality: Quality,
  before: Input,
  now: MonotonicTime,
) -> Bool {
  every time: MonotonicTime {
    if time >= now and (before.is_sound_at(time) or before.state_at(now) == :failed) {
      @quality_at(time).rank >= min(quality.rank, before.quality_at(time).rank)
    }
  }
}

// Whatever a message says, every other quality is gone within a hold-off, or sooner if it was due
// to be. So however many messages follow, only one that says that quality can bring it back.
pub spec fn Input.withdraws_all_but(
  self,
  said: Quality,
  before: Input,
  now: MonotonicTime,
) -> Bool {
  every other: Quality, time: MonotonicTime {
    if other != said and time >= now and @offers(other, time) {
      time < now + @timers.hold_off and before.offers(other, time)
    }
  }
}

// While the input works, a better quality counts at once, and a worse one after the hold-off.
pub spec fn Input.counts_as(self, quality: Quality, now: MonotonicTime) -> Bool {
  every time: MonotonicTime {
    if @state_at(time) == :working {
      @quality_at(time).rank <= quality.rank
        and if time >= now + @timers.hold_off { @quality_at(time) == quality }
    }
  }
}

// The trail goes with its own quality, and one that's being held keeps the trail that it came with.
pub spec fn Input.has_noted(self, quality: Quality, trail: Trail, before: Input) -> Bool {
  @trail_of(quality) == trail and every other: Quality {
    other == quality or @trail_of(other) == before.trail_of(other)
  }
}

// A failed input begins a whole wait-to-restore, and any other keeps the wait that it had.
pub spec fn Input.waits_to_restore(self, before: Input, now: MonotonicTime) -> Bool {
  if before.state_at(now) == :failed {
    @recovered_at == now
      and @earliest_restore == now + @timers.wait_to_restore
      and @restored_at == @earliest_restore
  } else {
    @has_same_wait(before)
  }
}

pub spec fn Input.has_same_wait(self, other: Input) -> Bool {
  (@recovered_at, @earliest_restore, @restored_at)
    == (other.recovered_at, other.earliest_restore, other.restored_at)
}

// Silence fails an input after the hold-off, or at once if it's waiting to be restored.
pub spec fn Input.fails_on_silence(self, now: MonotonicTime) -> Bool {
  silent_at = now + 5s
  every time: MonotonicTime {
    (@state_at(time) == :failed)
      == (time >= silent_at + @timers.hold_off or (time >= silent_at and silent_at < @restored_at))
  }
}

// An input that's working is no worse for a reported fault until the hold-off has passed.
pub spec fn Input.holds_off_fault(self, before: Input, now: MonotonicTime) -> Bool {
  every time: MonotonicTime {
    if before.is_sound_at(now) and now <= time < now + @timers.hold_off {
      quality = before.quality_at(time)
      @quality_at(time) == quality and @trail_of(quality) == before.trail_of(quality)
    }
  }
}

// After that it has failed, and any other input has at once. It stays so until it's next heard.
pub spec fn Input.fails_on_fault(self, before: Input, now: MonotonicTime) -> Bool {
  failed_at = if before.is_sound_at(now) { now + @timers.hold_off } else { now }
  every time: MonotonicTime {
    if time >= failed_at { @state_at(time) == :failed }
  }
}

pub spec fn Input.is_disqualified(self) -> Bool {
  every time: MonotonicTime { @quality_at(time) is :do_not_use | :failed }
    and every quality: Quality { not @may_count_as(quality) }
}

// ## What setting a timer does to an input

// Each hold-off that was running, of a quality or of a fault, ends that long after it began.
pub spec fn Input.has_taken_hold_off(
  self,
  hold_off: Delay,
  before: Input,
  now: MonotonicTime,
) -> Bool {
  @timers == Timers { ..before.timers, hold_off }
    and (@last_heard, @latest) == (before.last_heard, before.latest)
    and identical(@trails, before.trails)
    and @has_same_wait(before)
    and every quality, since in before.held {
      every time: MonotonicTime {
        if before.offers(quality, now) {
          @offers(quality, time) == (quality == before.latest or time < since + hold_off)
        }
      }
    }
    and every time: MonotonicTime {
      if before.state_at(now) == :working {
        (@state_at(time) == :failed) == (time >= before.fault_at + hold_off)
      }
    }
}

// An input that's waiting is restored that long after it recovered, or after the time that its wait
// began with if that's longer. For any other, nothing changes but the setting.
pub spec fn Input.has_taken_wait(self, wait: Delay, before: Input, now: MonotonicTime) -> Bool {
  timers = Timers { ..before.timers, wait_to_restore: wait }
  ends_at = before.recovered_at + max(wait, before.earliest_restore - before.recovered_at)
  restored_at = if before.state_at(now) == :restoring { ends_at } else { before.restored_at }
  identical(self, Input { ..before, timers, restored_at })
}

// A failed input stays so until it's next heard, one that's waiting serves the time that its wait
// began with, and no quality that was dropped counts again.
pub spec fn Input.gains_nothing(self, before: Input, now: MonotonicTime) -> Bool {
  every time: MonotonicTime {
    if time >= now {
      (before.state_at(now) != :failed or @state_at(time) == :failed)
        and (time >= before.earliest_restore or not @is_sound_at(time))
        and every quality: Quality { before.offers(quality, now) or not @offers(quality, time) }
    }
  }
}
