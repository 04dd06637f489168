// What a relay does when it wakes: it selects, tells its neighbors, and says when to wake it next.
part of relay

// Takes the best clock, and returns the messages that are due.
pub fn Relay.advance(edit self, now: MonotonicTime) -> List<Message> {
  claim @is_right(@selection, now) and @forced == (old self).force_at(now)

  // Whatever an operator has asked for, the source isn't locked out, failed or waiting.
  claim if @selection.source is some(source) {
    not @locked_out.has(source) and @inputs[source].state_at(now) == :working
  }

  // The source is only ever sent do-not-use, and a new source is sent it at once.
  claim every sent in result {
    if sent.recipient == @selection.source { sent.quality == :do_not_use }
  }

  claim if @selection.source is some(source) and source != old @selection.source {
    any sent in result { sent.recipient == source }
  }

  claim every sent in result { @may_say(sent) and sent.sequence > old @last_sent }

  // Changes, even in the trail alone, are counted from when the selection was steady for a second.
  claim if @selection == old @selection {
    @pace.changed_at == old @pace.changed_at and @pace.changes == old @pace.changes
  } else {
    @pace.changed_at == now
      and @pace.changes == if now >= old @pace.changed_at + 1s { 1 } else { old @pace.changes + 1 }
  }

  // Every neighbor is told of the first three at once, of any other when 100ms have passed since
  // they were last told, and at each heartbeat. Until then nothing puts that off, and a message
  // goes only to a greeter or a new source.
  claim if now >= old @pace.due_at
      or (@selection != old @selection
        and (@pace.changes <= 3 or now >= old @pace.told_at + 100ms)) {
    result.map(sent => sent.recipient) == @inputs.keys()
      and @pace.told_at == now
      and @pace.due_at == now + 1s
  } else if @selection == old @selection {
    result.map(sent => sent.recipient) == (old @owed).keys() and @pace == old @pace
  } else {
    @pace.told_at == old @pace.told_at
      and @pace.due_at == min(old @pace.due_at, @pace.told_at + 100ms)
      and every name: Name {
        (any sent in result { sent.recipient == name })
          == ((old @owed).has(name)
            or (name == @selection.source and name != old @selection.source))
      }
  }

  @end_lapsed_force(now)
  best = @choose_clock(now)
  if best != @selection {
    if best.source is some(source) and source != @selection.source { @owed.add(source) }
    @selection = best
    @events.add(:selected(best))
    @pace.note_change(now)
  }

  if now >= @pace.due_at {
    @pace.note_telling(now)
    return @messages_for(@inputs.keys())
  }

  // Only the greeter is answered. If every neighbor were, a ring of one-way links would never rest.
  if @owed.is_empty() { [] } else { @messages_for(@owed.keys()) }
}

fn Relay.messages_for(edit self, recipients: [Name]) -> List<Message> {
  @last_sent += 1
  @owed.clear()
  recipients.map(recipient => Message {
    sender: @name,
    recipient,
    run: @sessions.run,
    sequence: @last_sent,
    challenge: @sessions.of(recipient).challenge,
    acknowledged: @sessions.of(recipient).acknowledged,
    answered: @sessions.of(recipient).answered,
    quality: if recipient == @selection.source { :do_not_use } else { @selection.quality },
    trail: @selection.trail,
  })
}

pub fn Relay.sign(self, outgoing: Message) -> List<u8> {
  proved require @may_say(outgoing)
  claim carries(result, outgoing) and @may_send(result, outgoing.recipient)
  claim every said: Message {
    if carries(result, said) { said == outgoing }
  }

  prove every said: Message {
    if said.layout() == outgoing.layout() { said == outgoing }
  } by {
    message.has_one_meaning(said, outgoing)
  }

  @keys.sign(outgoing.encode())
}

// Returns when the relay next has something to do, if no message comes first.
pub fn Relay.next_deadline(self, now: MonotonicTime) -> MonotonicTime {
  // It sleeps through no heartbeat, no untold change and no timer, and doesn't spin.
  claim result <= @pace.due_at and (now < result or @pace.due_at <= now)
  claim every _, each in @inputs {
    every time: MonotonicTime {
      if now <= time < result { each.is_steady(now, time) }
    }
  }

  var soonest = @events.next_deadline(now, @pace.due_at)
  for _, each in @inputs { soonest = each.next_deadline(now, soonest) }

  soonest
}
