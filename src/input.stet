// What a relay has heard from one neighbor, and what that counts for at a given time. Nothing has
// to run when a timer ends, so a relay that wakes late still gets the right answer.
import ./message { Quality }

pub type Delay = Duration where it >= 0s, "can't be negative"

pub data Timers { hold_off: Delay }

pub type Input {
  timers: Timers,
  latest: Quality = :do_not_use,
  heard_at: MonotonicTime = MonotonicTime.distant_past(),

  // A quality that has been replaced still counts until its hold-off ends. Each has its own end, so
  // a second drop can't slip in on the timer of the first.
  held: Map<Quality, MonotonicTime> = Map(),
}
  claim every _, until in @held { until <= @heard_at + @timers.hold_off }

pub fn Input.new(timers: Timers) -> Input { Input { timers } }

// Returns the quality that the relay acts on, if nothing more is heard by then.
pub fn Input.quality_at(self, time: MonotonicTime) -> Quality {
  claim result == @latest or (@held.get(result) is some(until) and time < until)
  claim result.rank <= @latest.rank
  claim every quality, until in @held {
    if time < until { result.rank <= quality.rank }
  }

  var best = @latest
  for quality, until in @held {
    if time < until and quality.rank < best.rank { best = quality }
  }

  best
}

pub fn Input.hear(edit self, quality: Quality, now: MonotonicTime) {
  require now >= @heard_at

  // Until the hold-off has passed, the input is no worse for this message. A better quality counts
  // at once, and a worse one counts from then on.
  claim every time: MonotonicTime {
    if now <= time < now + @timers.hold_off {
      @quality_at(time).rank <= (old self).quality_at(time).rank
    }
  }

  claim @quality_at(now).rank <= quality.rank
  claim every time: MonotonicTime {
    if time >= now + @timers.hold_off { @quality_at(time) == quality }
  }

  @heard_at = now
  @held[@latest] = now + @timers.hold_off
  @latest = quality
}

// Returns the times at which a timer ends. Some may have passed.
pub fn Input.deadlines(self) -> List<MonotonicTime> { @held.values() }
