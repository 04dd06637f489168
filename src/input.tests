const timers = Timers { hold_off: 500ms }

fn at(elapsed: Duration) -> MonotonicTime { MonotonicTime.distant_past() + 24h + elapsed }

fn after(history: [(Duration, Quality)], chosen: Timers = timers) -> Input {
  var input = Input(chosen)
  for (time, quality) in history { input.hear(quality, at(time)) }
  input
}

test "a worse quality counts exactly when the hold-off ends, however often it's repeated" {
  input = after([(0s, :prc), (1s, :sec), (1.4s, :sec)])
  expect input.quality_at(at(1.5s - 1us)) == :prc
  expect input.quality_at(at(1.5s)) == :sec
}

test "a glitch never counts, and the next one gets a whole hold-off" {
  input = after([(0s, :prc), (1s, :do_not_use), (1.3s, :prc), (1.4s, :sec)])
  expect input.quality_at(at(1.9s - 1us)) == :prc
  expect input.quality_at(at(1.9s)) == :sec
}

test "each step down waits for its own hold-off" {
  input = after([(0s, :prc), (1s, :ssu_a), (1.4s, :sec)])
  expect input.quality_at(at(1.5s)) == :ssu_a
  expect input.quality_at(at(1.9s)) == :sec
}

test "with no hold-off, a worse quality counts at once" {
  input = after([(0s, :prc), (1s, :sec)], Timers { ..timers, hold_off: 0s })
  expect input.quality_at(at(1s)) == :sec
}
