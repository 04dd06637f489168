// The terms in which the claims say what a message does to the inputs and their timers.
part of relay

// The clock didn't come through that relay, and would be within 255 hops of it.
spec fn can_pass_on(trail: Trail, relay: Name) -> Bool { not trail.has(relay) and trail.size < 255 }

// The message has reached its sender's input, and started that input's timers. The hold-off is
// skipped exactly when the trail rules the clock out, and then the input counts for nothing.
spec fn Relay.has_acted_on(self, heard: Message, earlier: Relay, now: MonotonicTime) -> Bool {
  before = earlier.inputs.get(heard.sender) else return false
  after = @inputs.get(heard.sender) else return false
  is_usable = can_pass_on(heard.trail, @name)
  if not is_usable and not after.is_disqualified() { return false }
  if is_usable and not after.withdraws_all_but(heard.quality, before, now) { return false }

  if heard.quality == :failed {
    after.fails_on_fault(before, now) and if is_usable { after.holds_off_fault(before, now) }
  } else {
    after.waits_to_restore(before, now)
      and after.fails_on_silence(now)
      and if is_usable {
        after.holds_off(before, now)
          and after.prolongs_nothing(heard.quality, before, now)
          and after.counts_as(heard.quality, now)
          and after.has_noted(heard.quality, heard.trail, before)
      }
  }
}
