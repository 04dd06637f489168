// Logs rejections. Anyone can send a datagram, so a flood is counted and not listed, or it would
// crowd the selections out of the log. Each reason has its own limit, so none can hide another.
import addr
import logging
import ./relay { Rejection }

const period = 1s
const max_lines = 10  // for each reason, in one period

pub type RejectionLog {
  period_end: MonotonicTime = MonotonicTime.distant_past(),
  counts: Map<Rejection, Int> = Map(),
}

pub fn RejectionLog.new() -> RejectionLog { RejectionLog {} }

pub fn RejectionLog.add(edit self, rejection: Rejection, from: addr.Endpoint, now: MonotonicTime) {
  @advance(now)
  if @counts.is_empty() { @period_end = now + period }
  edit count = @counts.get_or_insert(rejection, 0)
  count += 1
  if count <= max_lines {
    logging.warn("rejected", [("reason", "{rejection.reason}"), ("from", "{from}")])
  }
}

pub fn RejectionLog.advance(edit self, now: MonotonicTime) {
  if now >= @period_end { @flush() }
}

// Logs how many rejections have had no line of their own.
pub fn RejectionLog.flush(edit self) {
  for rejection, count in @counts {
    if count <= max_lines { continue }
    logging.log(
      :warn,
      "rejected more",
      [("reason", "{rejection.reason}")],
      [("count", count - max_lines)],
    )
  }

  @counts.clear()
}
