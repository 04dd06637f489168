// Logs rejections, greetings and glitches. Anyone can send a datagram or play a recording, and an
// input can flicker, so a flood is counted and not listed, or it would crowd the selections out of
// the log. Each reason and each neighbor has its own limit, so none can hide another.
import addr
import logging
import ./message { Name }
import ./relay { Rejection }

const period = 1s
const max_lines = 10  // for each reason or neighbor, in one period

// The events of one period, which begins with the first of them.
type Tally<K: Key + Copy + Owned> {
  period_end: MonotonicTime = MonotonicTime.distant_past(),
  counts: Map<K, Int> = Map(),
}

// Returns whether the event gets a line of its own.
fn Tally.add(edit self, key: K, now: MonotonicTime) -> Bool {
  if @counts.is_empty() { @period_end = now + period }
  edit count = @counts.get_or_insert(key, 0)
  count += 1
  count <= max_lines
}

// If the period is over, reports how many events have had no line of their own.
fn Tally.advance(edit self, now: MonotonicTime, report: fn(K, Int)) {
  if now < @period_end { return }
  for key, count in @counts {
    if count > max_lines { report(key, count - max_lines) }
  }

  @counts.clear()
}

pub type FloodLog {
  rejections: Tally<Rejection> = Tally {},
  greetings: Tally<Name> = Tally {},
  glitches: Tally<Name> = Tally {},
}

pub fn FloodLog.new() -> FloodLog { FloodLog {} }

pub fn FloodLog.add_rejection(
  edit self,
  rejection: Rejection,
  from: addr.Endpoint,
  now: MonotonicTime,
) {
  @advance(now)
  if @rejections.add(rejection, now) {
    logging.warn("rejected", [("reason", "{rejection.reason}"), ("from", "{from}")])
  }
}

pub fn FloodLog.add_greeting(edit self, neighbor: Name, now: MonotonicTime) {
  @advance(now)
  if @greetings.add(neighbor, now) { logging.info("greeted", [("neighbor", "{neighbor}")]) }
}

pub fn FloodLog.add_glitch(edit self, neighbor: Name, now: MonotonicTime) {
  @advance(now)
  if @glitches.add(neighbor, now) { logging.warn("input glitched", [("neighbor", "{neighbor}")]) }
}

pub fn FloodLog.advance(edit self, now: MonotonicTime) {
  @rejections.advance(now, (rejection, count) => {
    logging.log(:warn, "rejected more", [("reason", "{rejection.reason}")], [("count", count)])
  })

  @greetings.advance(now, (neighbor, count) => {
    logging.log(:info, "greeted more", [("neighbor", "{neighbor}")], [("count", count)])
  })

  @glitches.advance(now, (neighbor, count) => {
    logging.log(:warn, "input glitched more", [("neighbor", "{neighbor}")], [("count", count)])
  })
}

// Logs the counts without waiting for their periods to end.
pub fn FloodLog.flush(edit self) { @advance(MonotonicTime.distant_future()) }
