// Limits how often one kind of event is logged. Each key has its own limit, so none can hide
// another.

const period = 1s
const max_lines = 10  // for each key, in one period

// The events of one period, which begins with the first of them.
pub type Tally<K: Key + Copy + Owned> {
  period_end: MonotonicTime = MonotonicTime.distant_past(),
  counts: Map<K, Int> = Map(),
}

pub fn Tally.new<K: Key + Copy + Owned>() -> Tally<K> { Tally {} }

// Returns whether the event gets a line of its own.
pub fn Tally.add(edit self, key: K, now: MonotonicTime) -> Bool {
  if @counts.is_empty() { @period_end = now + period }
  edit count = @counts.get_or_insert(key, 0)
  count += 1
  count <= max_lines
}

// If the period is over, reports how many events have had no line of their own.
pub fn Tally.advance(edit self, now: MonotonicTime, report: fn(K, Int)) {
  if now < @period_end { return }
  for key, count in @counts {
    if count > max_lines { report(key, count - max_lines) }
  }

  @counts.clear()
}
