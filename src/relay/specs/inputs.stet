// The terms in which the claims say what a message does to the inputs and their timers.
// `earlier` is the relay as it was when the message came, at `now`.
part of relay

// The clock didn't come through that relay, and would be within 255 hops of it.
spec fn can_pass_on(trail: Trail, relay: Name) -> Bool { not trail.has(relay) and trail.size < 255 }

// Every other neighbor's input and session are as they were.
spec fn Relay.has_left_alone_all_but(self, sender: Name, earlier: Relay) -> Bool {
  every name: Name {
    if name != sender {
      identical(@inputs.get(name), earlier.inputs.get(name))
        and identical(@sessions.of(name), earlier.sessions.of(name))
    }
  }
}

// The message has reached its sender's input, and started that input's timers. The hold-off is
// skipped exactly when the trail rules the clock out, and then the input counts for nothing.
spec fn Relay.has_acted_on(self, heard: Message, earlier: Relay, now: MonotonicTime) -> Bool {
  before = earlier.inputs.get(heard.sender) else return false
  after = @inputs.get(heard.sender) else return false
  is_usable = can_pass_on(heard.trail, @name)
  if not is_usable and not after.is_disqualified() { return false }
  if is_usable and not after.withdraws_all_but(heard.quality, before, now) { return false }

  if heard.quality == :failed {
    after.fails_on_fault(before, now) and if is_usable { after.holds_off_fault(before, now) }
  } else {
    after.waits_to_restore(before, now)
      and after.fails_on_silence(now)
      and if is_usable {
        after.holds_off(before, now)
          and after.prolongs_nothing(heard.quality, before, now)
          and after.counts_as(heard.quality, now)
          and after.has_noted(heard.quality, heard.trail, before)
      }
  }
}

// What an operator is told of a neighbor comes from its last accepted message alone.
spec fn Relay.has_noted_for_report(
  self,
  heard: Message,
  datagram: [u8],
  receipt: Receipt,
  earlier: Relay,
) -> Bool {
  every name: Name {
    if receipt is :accepted and name == heard.sender {
      @inputs.get(name)?.last_heard is some(noted)
        and noted.quality == heard.quality
        and (noted.key == :current) == @keys.has_signed_with_current(datagram)
    } else {
      @inputs.get(name)?.last_heard == earlier.inputs.get(name)?.last_heard
    }
  }
}

// Until the hold-off has passed, what the relay can select is no worse than it would have been,
// unless the trail is bad or a fault ends a wait-to-restore. A message may also save a force that
// was about to lapse, and so keep a better clock out.
spec fn Relay.selects_no_worse_in_hold_off(
  self,
  heard: Message,
  earlier: Relay,
  now: MonotonicTime,
) -> Bool {
  every time: MonotonicTime, was: Selection, next: Selection {
    if can_pass_on(heard.trail, @name)
        and earlier.inputs.get(heard.sender) is some(before)
        and (heard.quality != :failed or before.is_sound_at(now))
        and now <= time < now + before.timers.hold_off
        and earlier.force_at(time) == earlier.force_at(now)
        and earlier.is_right(was, time)
        and @is_right(next, time) {
      next.quality.rank <= was.quality.rank
    }
  }
}

// It can't select a failed input before a whole wait-to-restore has passed.
spec fn Relay.keeps_failed_inputs_out(self, earlier: Relay, now: MonotonicTime) -> Bool {
  every name, before in earlier.inputs {
    every time: MonotonicTime, next: Selection {
      if before.state_at(now) == :failed
          and now <= time < now + before.timers.wait_to_restore
          and @is_available(next, time) {
        next.source != name
      }
    }
  }
}

// A wait's end is only moved when the input has failed again, and then the next is a whole one.
spec fn Relay.shortens_no_wait(self, earlier: Relay, now: MonotonicTime) -> Bool {
  every name, before in earlier.inputs {
    @inputs.get(name) is some(after)
      and (after.has_same_wait(before) or after.waits_to_restore(before, now))
  }
}
