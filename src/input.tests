const timers = Timers { hold_off: 500ms, wait_to_restore: 3s }

fn at(elapsed: Duration) -> MonotonicTime { MonotonicTime.distant_past() + 24h + elapsed }

fn after(history: [(Duration, Quality)], chosen: Timers = timers) -> Input {
  var input = Input(chosen)
  for (time, quality) in history {
    if quality == :failed { input.hear_fault(at(time)) } else { input.hear(quality, [], at(time)) }
  }

  input
}

test "a worse quality counts exactly when the hold-off ends, however often it's repeated" {
  input = after([(0s, :prc), (1s, :sec), (1.4s, :sec)])
  expect input.quality_at(at(1.5s - 1us)) == :prc
  expect input.quality_at(at(1.5s)) == :sec
}

test "a glitch never counts, and the next one gets a whole hold-off" {
  input = after([(0s, :prc), (1s, :do_not_use), (1.3s, :prc), (1.4s, :sec)])
  expect input.quality_at(at(1.9s - 1us)) == :prc
  expect input.quality_at(at(1.9s)) == :sec
}

test "each step down waits for its own hold-off" {
  input = after([(0s, :prc), (1s, :ssu_a), (1.4s, :sec)])
  expect input.quality_at(at(1.5s)) == :ssu_a
  expect input.quality_at(at(1.9s)) == :sec
}

test "with no hold-off, a worse quality counts at once" {
  input = after([(0s, :prc), (1s, :sec)], Timers { ..timers, hold_off: 0s })
  expect input.quality_at(at(1s)) == :sec
}

test "silence fails an input after five seconds and the hold-off" {
  input = after([(0s, :prc)])
  expect input.quality_at(at(5.5s - 1us)) == :prc
  expect input.status_at(at(5.5s)) == :failed and input.quality_at(at(5.5s)) == :failed
}

test "a fault that ends within the hold-off starts no wait" {
  expect after([(0s, :prc), (1s, :failed), (1.499s, :prc)]).quality_at(at(1.5s)) == :prc
  expect after([(0s, :prc), (5.499s, :prc)]).quality_at(at(5.5s)) == :prc
}

test "a worse quality that follows a reported fault doesn't start the hold-off again" {
  worse = each(Quality.sec, :do_not_use)
  input = after([(0s, :prc), (1s, :failed), (1.4s, worse)])
  expect input.quality_at(at(1.5s - 1us)) == :prc
  expect input.quality_at(at(1.5s)) == worse
}

test "the wait-to-restore counts from the recovery" {
  input = after([(0s, :prc), (1s, :failed), (1.4s, :failed), (1.5s, :ssu_a), (3s, :ssu_a)])
  expect input.status_at(at(4.5s - 1us)) == :restoring
  expect input.quality_at(at(4.5s)) == :ssu_a
}

test "even a brief fault starts the wait again" {
  input = after([(0s, :prc), (6s, :prc), (8.9s, :failed), (9.1s, :prc)])
  expect input.status_at(at(12.1s - 1us)) == :restoring
  expect input.quality_at(at(12.1s)) == :prc
}

test "so does silence" {
  input = after([(0s, :prc), (6s, :prc), (11s, :prc)], Timers { ..timers, wait_to_restore: 6s })
  expect input.restored_at == at(17s)
}

test "a worse quality, do-not-use and a late first message aren't faults" {
  input = after([(1h, :prc), (1h + 1s, each(Quality.sec, :do_not_use)), (1h + 3s, :prc)])
  expect input.quality_at(at(1h + 3s)) == :prc
}

test "with no wait, an input comes back at its new quality and not its old one" {
  input = after([(0s, :prc), (6s, :sec)], Timers { ..timers, wait_to_restore: 0s })
  expect input.quality_at(at(6s)) == :sec
}

// ## A slow model, which remembers every message and looks at every tick
const tick = 500ms
const silent_ticks = 10

type Ticks = Int where 0 <= it <= 14

type Model {
  hold_off: Ticks,
  wait: Ticks,
  now: Int = 0,
  status: Status = :working,
  said: List<(Int, Quality)> = [],  // since the input last failed
  faulty_since: Int? = none,
  recovered_at: Int = 0,
}

fn Model.hear(edit self, quality: Quality) {
  if quality != :failed and @status == :failed {
    @status = :restoring
    @recovered_at = @now
    @said.clear()
  }

  @said.push((@now, quality))
  @faulty_since = if quality == :failed { @faulty_since else @now } else { none }
  @run_timers()
}

fn Model.run_timers(edit self) {
  if @status == :restoring and @now >= @recovered_at + @wait { @status = :working }
  if @said.last_where(((_, quality)) => quality != :failed) is some((time, _))
      and @now == time + silent_ticks {
    @faulty_since = @faulty_since else @now
  }

  if @faulty_since is some(since) and (@status == :restoring or @now >= since + @hold_off) {
    @status = :failed
  }
}

// A working input counts for the best that its neighbor was saying at any time in the last
// hold-off.
fn Model.quality(self) -> Quality {
  if @status != :working { return :failed }
  said = [(Int.min_value(), Quality.do_not_use)] + @said
  first = said.find_last_where(((time, _)) => time <= @now - @hold_off) else panic("one is early")
  recent = said[first..].map(((_, quality)) => quality)
  recent.min_by(quality => quality.rank) else panic("there's at least one")
}

test "any run of messages and silences counts as it does in the model" (
  hold_off: Ticks,
  wait: Ticks,
  messages: List<(Quality, Ticks)>,
) {
  var model = Model { hold_off, wait }
  var input = Input(Timers { hold_off: tick * hold_off, wait_to_restore: tick * wait })
  for (quality, pause) in messages {
    sent_at = at(tick * model.now)
    if quality == :failed { input.hear_fault(sent_at) } else { input.hear(quality, [], sent_at) }
    model.hear(quality)
    for waited in 0..=pause {
      if waited > 0 {
        model.now += 1
        model.run_timers()
      }

      time = at(tick * model.now)
      expect (input.status_at(time), input.quality_at(time)) == (model.status, model.quality())
    }
  }
}
