// What a relay tells an operator, and the log.
part of relay

pub fn Relay.neighbor_count(self) -> Size { @inputs.size }

// It gives the selection that `advance` would make at that time.
pub fn Relay.report(self, now: MonotonicTime) -> Report {
  claim result.inputs.size == @neighbor_count()  // The desk's limit on an answer's size needs this.
  claim 0 <= 1000 * Int(result.hold_off_ms) - @timers.hold_off.micros() < 1000
  claim 0 <= 1000 * Int(result.wait_to_restore_ms) - @timers.wait_to_restore.micros() < 1000

  selection = @choose_clock(now)
  Report {
    name: @name,
    source: selection.source,
    quality: selection.quality,
    hops: u8(selection.trail.size),
    forced: @force_at(now),
    hold_off_ms: rounded_up_ms(@timers.hold_off),
    wait_to_restore_ms: rounded_up_ms(@timers.wait_to_restore),
    inputs: @inputs.keys().map(neighbor => @input_report(neighbor, now)),
  }
}

fn rounded_up_ms(time: Delay) -> u64 { u64(time.micros().ceil_div(1000)) }

fn Relay.input_report(self, neighbor: Name, now: MonotonicTime) -> InputReport {
  input = @inputs[neighbor]
  state = input.state_at(now)
  wait = if state == :restoring { input.restored_at - now } else { 0s }
  InputReport {
    neighbor,
    state,
    quality: input.last_heard?.quality,
    key: input.last_heard?.key,
    locked_out: @locked_out.has(neighbor),
    wait_left: u64(wait.round_up(1s).seconds()),
  }
}

// Returns what has happened since the last call. A message or a command can end a failure before
// it's seen, so call this before each of those, as well as after each `advance`.
pub fn Relay.take_events(edit self, now: MonotonicTime) -> List<Event> {
  @events.take_all(@inputs, now)
}
