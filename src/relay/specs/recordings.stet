// The terms in which the claims say how a new message is told from a recording.
part of relay

// It's a neighbor's message for this relay, and isn't a replay within the run that's listened to.
spec fn Relay.expects(self, heard: Message) -> Bool {
  session = @sessions.of(heard.sender)
  heard.recipient == @name
    and @inputs.has(heard.sender)
    and (heard.run != session.run or heard.sequence > session.sequence)
}

// It also echoes a recent challenge that's unused, or that was used up when its run was let in.
spec fn Relay.would_accept(self, heard: Message, time: MonotonicTime) -> Bool {
  session = @sessions.of(heard.sender)
  @expects(heard)
    and (has_recent_echo(heard, session.unused, time)
      or (heard.run == session.run and has_recent_echo(heard, session.used, time)))
}

spec fn has_recent_echo(said: Message, challenges: Challenges, time: MonotonicTime) -> Bool {
  (challenges.get(said.acknowledged) is some(one) and time < one + 16s)
    or (challenges.get(said.answered) is some(other) and time < other + 16s)
}

spec fn has_echo(said: Message, challenge: Nonce) -> Bool {
  said.acknowledged == challenge or said.answered == challenge
}

// The message's run and sequence are kept. A run that's let in uses up the challenges.
spec fn has_accepted(
  after: Session,
  heard: Message,
  before: Session,
  now: MonotonicTime,
  spare: Nonce,
) -> Bool {
  after.run == heard.run
    and after.sequence == heard.sequence
    and if heard.run == before.run {
      after.challenge == before.challenge
        and identical(after.unused, before.unused)
        and identical(after.used, before.used)
    } else {
      after.challenge == spare
        and identical(after.used, before.unused)
        and every challenge, drawn_at in after.unused { challenge == spare and drawn_at == now }
    }
}

spec fn Relay.opens_only_to(self, spare: Nonce, earlier: Relay, now: MonotonicTime) -> Bool {
  every heard: Message, time: MonotonicTime {
    if @would_accept(heard, time) {
      earlier.would_accept(heard, time) or (has_echo(heard, spare) and time < now + 20s)
    }
  }
}

spec fn is_same_but_for_answer(one: Session, other: Session) -> Bool {
  (one.challenge, one.run, one.sequence, one.acknowledged)
      == (other.challenge, other.run, other.sequence, other.acknowledged)
    and identical(one.unused, other.unused)
    and identical(one.used, other.used)
}
