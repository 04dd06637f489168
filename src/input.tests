import ./testing/fixtures { start }

const timers = Timers { hold_off: 500ms, wait_to_restore: 3s }

fn at(elapsed: Duration) -> MonotonicTime { start + elapsed }

// Gives the input a message that says this, as a relay would.
pub fn tell(edit input: Input, quality: Quality, now: MonotonicTime, trail: Trail = []) {
  if quality == :failed {
    input.hear_fault(:current, now)
  } else {
    input.hear(quality, trail, :current, now)
  }
}

fn after(history: [(Duration, Quality)], chosen: Timers = timers) -> Input {
  var input = Input(chosen)
  for (time, quality) in history { tell(edit input, quality, at(time)) }
  input
}

test "a worse quality counts exactly when the hold-off ends, however often it's repeated" {
  input = after([(0s, :prc), (1s, :sec), (1.4s, :sec)])
  expect input.quality_at(at(1.5s - 1us)) == :prc
  expect input.quality_at(at(1.5s)) == :sec
}

test "a glitch never counts, and the next one gets a whole hold-off" {
  input = after([(0s, :prc), (1s, :do_not_use), (1.3s, :prc), (1.4s, :sec)])
  expect input.quality_at(at(1.9s - 1us)) == :prc
  expect input.quality_at(at(1.9s)) == :sec
}

test "each step down waits for its own hold-off" {
  input = after([(0s, :prc), (1s, :ssu_a), (1.4s, :sec)])
  expect input.quality_at(at(1.5s)) == :ssu_a
  expect input.quality_at(at(1.9s)) == :sec
}

test "with no hold-off, a worse quality counts at once" {
  input = after([(0s, :prc), (1s, :sec)], Timers { ..timers, hold_off: 0s })
  expect input.quality_at(at(1s)) == :sec
}

test "silence fails an input after five seconds and the hold-off" {
  input = after([(0s, :prc)])
  expect input.quality_at(at(5.5s - 1us)) == :prc
  expect input.state_at(at(5.5s)) == :failed and input.quality_at(at(5.5s)) == :failed
}

test "a fault that ends within the hold-off starts no wait" {
  expect after([(0s, :prc), (1s, :failed), (1.499s, :prc)]).quality_at(at(1.5s)) == :prc
  expect after([(0s, :prc), (5.499s, :prc)]).quality_at(at(5.5s)) == :prc
}

test "a worse quality that follows a reported fault doesn't start the hold-off again" {
  worse = each(Quality.sec, :do_not_use)
  input = after([(0s, :prc), (1s, :failed), (1.4s, worse)])
  expect input.quality_at(at(1.5s - 1us)) == :prc
  expect input.quality_at(at(1.5s)) == worse
}

test "the wait-to-restore counts from the recovery" {
  input = after([(0s, :prc), (1s, :failed), (1.4s, :failed), (1.5s, :ssu_a), (3s, :ssu_a)])
  expect input.state_at(at(4.5s - 1us)) == :restoring
  expect input.quality_at(at(4.5s)) == :ssu_a
}

test "even a brief fault starts the wait again" {
  input = after([(0s, :prc), (6s, :prc), (8.9s, :failed), (9.1s, :prc)])
  expect input.state_at(at(12.1s - 1us)) == :restoring
  expect input.quality_at(at(12.1s)) == :prc
}

test "so does silence" {
  input = after([(0s, :prc), (6s, :prc), (11s, :prc)], Timers { ..timers, wait_to_restore: 6s })
  expect input.restored_at == at(17s)
}

test "a worse quality, do-not-use and a late first message aren't faults" {
  input = after([(1h, :prc), (1h + 1s, each(Quality.sec, :do_not_use)), (1h + 3s, :prc)])
  expect input.quality_at(at(1h + 3s)) == :prc
}

test "with no wait, an input comes back at its new quality and not its old one" {
  input = after([(0s, :prc), (6s, :sec)], Timers { ..timers, wait_to_restore: 0s })
  expect input.quality_at(at(6s)) == :sec
}

// ## Setting a timer

test "a hold-off that's running ends by the new time, counted from when it began" {
  var input = after([(0s, :prc), (1s, each(Quality.sec, :do_not_use, :failed))])
  hold_off = each(300ms, 2s)
  input.set_hold_off(hold_off, at(1.2s))
  expect input.quality_at(at(1s + hold_off - 1us)) == :prc
  expect input.quality_at(at(1s + hold_off)) == input.latest
  expect input.next_deadline(at(1.2s), at(1h)) == at(1s + hold_off)
}

test "a longer hold-off doesn't bring back a quality that was dropped" {
  var input = after([(0s, :prc), (1s, :ssu_a), (1.4s, :sec)])
  input.set_hold_off(1h, at(1.5s))
  expect input.quality_at(at(1.5s)) == :ssu_a
}

test "nor does it spare a failed input its wait" {
  var input = after([(0s, :prc)] + each([(5s, Quality.failed)], [(0s, Quality.prc)]))
  input.set_hold_off(1h, at(5.5s))
  expect input.state_at(at(5.5s)) == :failed
  tell(edit input, :failed, at(6s))
  tell(edit input, :prc, at(7s))
  expect input.state_at(at(10s - 1us)) == :restoring and input.state_at(at(10s)) == :working
}

test "a wait lasts the longer of the time that it began with and the present setting" {
  var input = after([(0s, :prc), (6s, :prc)])
  for (wait, ends) in [(0s, 9s), (4s, 10s), (3s, 9s), (4.5s, 10.5s), (3.5s, 9.5s), (0s, 9s)] {
    input.set_wait_to_restore(wait, at(7s))
    expect input.state_at(at(ends - 1us)) == :restoring and input.state_at(at(ends)) == :working
  }
}

test "a wait that begins later goes by the new time, even after a fault in a longer one" {
  var input = after([(0s, :prc), (6s, :prc)], Timers { ..timers, wait_to_restore: 1h })
  input.set_wait_to_restore(1s, at(7s))
  tell(edit input, :failed, at(8s))
  tell(edit input, :prc, at(9s))
  expect input.state_at(at(10s - 1us)) == :restoring and input.state_at(at(10s)) == :working
}

test "an input that has been restored doesn't wait again for a longer time" {
  var input = after([(0s, :prc), (6s, :prc)])
  input.set_wait_to_restore(1h, at(9s))
  expect input.quality_at(at(9s)) == :prc
}

// ## A slow model, which remembers every message and looks at every tick
const tick = 500ms
const silent_ticks = 10

type Ticks = Int where 0 <= it <= 14

type Model {
  hold_off: Ticks,
  wait: Ticks,
  now: Int = 0,
  state: State = :unheard,
  said: List<(Int, Quality)> = [(0, :do_not_use)],  // back to the oldest that still counts
  good_at: Int? = none,                             // the last message that wasn't a fault
  faulty_since: Int? = none,
  recovered_at: Int = 0,
  first_wait: Ticks = 0,  // the setting at that time
}

fn Model.hear(edit self, quality: Quality) {
  if @state == :unheard { @state = :working }
  if quality != :failed and @state == :failed {
    @state = :restoring
    @recovered_at = @now
    @first_wait = @wait
    @said.clear()
  }

  if quality != :failed { @good_at = @now }
  @said.push((@now, quality))
  @faulty_since = if quality == :failed { @faulty_since else @now } else { none }
  @run_timers()
}

fn Model.run_timers(edit self) {
  while @said.size > 1 and @now >= @said[1].0 + @hold_off { _ = @said.remove(0) }
  if @state == :restoring and @now >= @recovered_at + max(@first_wait, @wait) { @state = :working }

  if @good_at == @now - silent_ticks { @faulty_since = @faulty_since else @now }

  if @faulty_since is some(since) and (@state == :restoring or @now >= since + @hold_off) {
    @state = :failed
  }
}

// A working input counts for the best that its neighbor has said, and that has yet to be replaced
// for a whole hold-off.
fn Model.quality(self) -> Quality {
  if @state is :failed | :restoring { return :failed }
  recent = @said.map(((_, quality)) => quality)
  recent.min_by(quality => quality.rank) else panic("there's at least one")
}

type Event = message(Quality) | hold_off(Ticks) | wait(Ticks)

// Each event is followed by a pause.
fn expect_as_in_model(hold_off: Ticks, wait: Ticks, events: [(Event, Ticks)]) {
  var model = Model { hold_off, wait }
  var input = Input(Timers { hold_off: tick * hold_off, wait_to_restore: tick * wait })
  for (event, pause) in events {
    now = at(tick * model.now)
    match event {
      :message(quality) => {
        tell(edit input, quality, now)
        model.hear(quality)
      }
      :hold_off(ticks) => {
        input.set_hold_off(tick * ticks, now)
        model.hold_off = ticks
      }
      :wait(ticks) => {
        input.set_wait_to_restore(tick * ticks, now)
        model.wait = ticks
      }
    }

    for waited in 0..=pause {
      if waited > 0 { model.now += 1 }
      model.run_timers()
      time = at(tick * model.now)
      expect (input.state_at(time), input.quality_at(time)) == (model.state, model.quality())
    }
  }
}

test "any run of messages and silences counts as it does in the model" (
  hold_off: Ticks,
  wait: Ticks,
  messages: List<(Quality, Ticks)>,
) {
  events = messages.map(((quality, pause)) => (Event.message(quality), pause))
  expect_as_in_model(hold_off, wait, events)
}

test "so does one in which the timers are set" (
  hold_off: Ticks,
  wait: Ticks,
  events: List<(Event, Ticks)>,
) {
  expect_as_in_model(hold_off, wait, events)
}

type Pause = Int where 0 <= it <= 3

test "so does one in which the wait-to-restore is set over and over during a wait" (
  wait: Ticks,
  settings: List<(Ticks, Pause)>,
) {
  var events: List<(Event, Ticks)> = [(:message(:failed), 1)]
  for (setting, pause) in settings { events += [(:message(:prc), pause), (:wait(setting), 0)] }
  expect_as_in_model(1, wait, events + [(:message(:prc), 14)])
}
