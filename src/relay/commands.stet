// What a relay does with an operator's command, and how a force ends.
part of relay

// The next `advance` acts on the command, and tells the neighbors.
pub fn Relay.carry_out(edit self, command: Command, now: MonotonicTime) fails Refusal {
  spec refused_for = (old self).reason_to_refuse(command, now)
  claim if refused_for is some(reason) { fails reason } else { succeeds }
  claim if fails or command is :status { identical(self, old self) }

  claim if succeeds {
    every name: Name {
      @locked_out.has(name)
        == (command == :lockout(name) or ((old @locked_out).has(name) and command != :unlock(name)))
    }
  }

  // Setting a timer is never refused, and leaves the other's setting alone. It reaches every input,
  // and no other command changes one.
  claim match command {
    :hold_off(time) => succeeds and @timers == Timers { ..old @timers, hold_off: time }
    :wait_to_restore(time) => succeeds
      and @timers == Timers { ..old @timers, wait_to_restore: time }
    else => @timers == old @timers and identical(@inputs, old @inputs)
  }

  claim every name, before in old @inputs {
    @inputs.get(name) is some(after) and match command {
      :hold_off(time) => after.has_taken_hold_off(time, before, now)
      :wait_to_restore(time) => after.has_taken_wait(time, before, now)
      else => true
    }
  }

  // No command spares an input the wait that it began, or brings back a quality that was dropped.
  claim every name, before in old @inputs {
    @inputs.get(name) is some(after) and after.gains_nothing(before, now)
  }

  // No command but `force` leaves a force that wasn't in effect before.
  spec was_forced = (old self).force_at(now)
  claim if succeeds {
    @force_at(now) == match command {
      :force(name) => some(name)
      :release => none
      :lockout(name) if name == was_forced => none
      :hold_off(_)
        if was_forced is some(name) and @inputs[name].quality_at(now) is :do_not_use | :failed =>
          none
      :lockout(_) | :unlock(_) | :status | :hold_off(_) | :wait_to_restore(_) => was_forced
    }
  }

  if command.neighbor() is some(neighbor) and not @inputs.has(neighbor) { fail :unknown_neighbor }
  if command is :force(neighbor) and @bar_to_force(neighbor, now) is some(refusal) { fail refusal }
  if command is :status { return }

  @end_lapsed_force(now)
  match command {
    :status => {}
    :lockout(neighbor) => @locked_out.add(neighbor)
    :unlock(neighbor) => @locked_out.swap_remove(neighbor)
    :force(neighbor) => @forced = neighbor
    :release => @forced = none
    :hold_off(time) => {
      @timers.hold_off = time
      for _, edit each in @inputs { each.set_hold_off(time, now) }
    }
    :wait_to_restore(time) => {
      @timers.wait_to_restore = time
      for _, edit each in @inputs { each.set_wait_to_restore(time, now) }
    }
  }
}

// Returns the first reason why an input can't be forced, or can't stay so.
fn Relay.bar_to_force(self, neighbor: Name, now: MonotonicTime) -> Refusal? {
  if @locked_out.has(neighbor) { return :locked_out }
  match @inputs[neighbor].state_at(now) {
    :unheard => :unheard
    :failed => :failed
    :restoring => :restoring
    :working if @inputs[neighbor].quality_at(now) is :do_not_use | :failed => :do_not_use
    :working => none
  }
}

// Returns the input that's forced at that time, if nothing more is heard by then.
fn Relay.force_at(self, time: MonotonicTime) -> Name? {
  // The other claims use this function, so these say what it means.
  claim result is none or result == @forced
  claim if @forced is some(name) {
    (result is none)
      == (@locked_out.has(name) or @inputs[name].quality_at(time) is :do_not_use | :failed)
  }

  neighbor = try @forced
  if @bar_to_force(neighbor, time) is none { neighbor } else { none }
}

fn Relay.end_lapsed_force(edit self, now: MonotonicTime) {
  if @forced is some(neighbor) and @force_at(now) is none {
    @events.add(:force_ended(neighbor))
    @forced = none
  }
}
