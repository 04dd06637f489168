// The terms in which the claims say how a new message is told from a recording.
// `earlier` is the relay as it was when the message came, at `now`.
part of relay

// It's a neighbor's message for this relay, and isn't a replay within the run that's listened to.
spec fn Relay.expects(self, heard: Message) -> Bool {
  session = @sessions.of(heard.sender)
  heard.recipient == @name
    and @inputs.has(heard.sender)
    and (heard.run != session.run or heard.sequence > session.sequence)
}

// It also echoes a recent challenge that's unused, or that was used up when its run was let in.
spec fn Relay.would_accept(self, heard: Message, time: MonotonicTime) -> Bool {
  session = @sessions.of(heard.sender)
  @expects(heard)
    and (has_recent_echo(heard, session.unused, time)
      or (heard.run == session.run and has_recent_echo(heard, session.used, time)))
}

spec fn has_recent_echo(said: Message, challenges: Challenges, time: MonotonicTime) -> Bool {
  (challenges.get(said.acknowledged) is some(one) and time < one + 16s)
    or (challenges.get(said.answered) is some(other) and time < other + 16s)
}

spec fn has_echo(said: Message, challenge: Nonce) -> Bool {
  said.acknowledged == challenge or said.answered == challenge
}

// A message with the right echo is accepted. Any other is a greeting, and is owed an answer.
spec fn Relay.has_judged(
  self,
  heard: Message,
  receipt: Receipt,
  earlier: Relay,
  now: MonotonicTime,
) -> Bool {
  if earlier.would_accept(heard, now) {
    receipt == :accepted
  } else {
    receipt == :greeting(heard.sender) and @owed.has(heard.sender)
  }
}

// The message's run and sequence are kept, for its sender's next to be newer than. A run that's let
// in uses up the challenges.
spec fn Relay.has_accepted(
  self,
  heard: Message,
  earlier: Relay,
  now: MonotonicTime,
  spare: Nonce,
) -> Bool {
  before = earlier.sessions.of(heard.sender)
  after = @sessions.of(heard.sender)
  after.run == heard.run
    and after.sequence == heard.sequence
    and if heard.run == before.run {
      after.challenge == before.challenge
        and identical(after.unused, before.unused)
        and identical(after.used, before.used)
    } else {
      after.challenge == spare
        and identical(after.used, before.unused)
        and every challenge, drawn_at in after.unused { challenge == spare and drawn_at == now }
    }
}

// A message that wouldn't be accepted never will be, unless it echoes a challenge that has yet to
// be drawn, and then only within 20 seconds of that.
spec fn Relay.opens_only_to(self, spare: Nonce, earlier: Relay, now: MonotonicTime) -> Bool {
  every heard: Message, time: MonotonicTime {
    if @would_accept(heard, time) {
      earlier.would_accept(heard, time) or (has_echo(heard, spare) and time < now + 20s)
    }
  }
}

// That message wouldn't be accepted again. Nor would any that's no newer in its run, or any of
// another run that hadn't heard a challenge which was drawn since its run was let in.
spec fn Relay.accepts_only_newer(self, heard: Message) -> Bool {
  every other: Message, time: MonotonicTime {
    if other.sender == heard.sender and @would_accept(other, time) {
      if other.run == heard.run {
        other.sequence > heard.sequence
      } else {
        has_recent_echo(other, @sessions.of(heard.sender).unused, time)
      }
    }
  }
}

// A greeting may be a recording, so it changes no input, nothing about what would be accepted, and
// nothing that the neighbor needs to hear in order to go on accepting this relay.
spec fn Relay.has_only_been_greeted(self, earlier: Relay) -> Bool {
  identical(@inputs, earlier.inputs)
    and every other: Message, time: MonotonicTime {
      @would_accept(other, time) == earlier.would_accept(other, time)
    }
    and every name: Name {
      is_same_but_for_answer(@sessions.of(name), earlier.sessions.of(name))
    }
}

spec fn is_same_but_for_answer(one: Session, other: Session) -> Bool {
  (one.challenge, one.run, one.sequence, one.acknowledged)
      == (other.challenge, other.run, other.sequence, other.acknowledged)
    and identical(one.unused, other.unused)
    and identical(one.used, other.used)
}

// What the relay next says to the sender echoes this message's challenge.
spec fn Relay.will_echo(self, heard: Message, receipt: Receipt) -> Bool {
  every reply: Message {
    if reply.recipient == heard.sender and @may_say(reply) {
      if receipt is :accepted {
        reply.acknowledged == heard.challenge
      } else {
        reply.answered == heard.challenge
      }
    }
  }
}
