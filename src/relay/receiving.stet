// What a relay does with a neighbor's message.
part of relay

pub table Rejection | reason: Str {
  bad_tag           | "bad-tag"
  malformed         | "malformed"
  misaddressed      | "misaddressed"
  unknown_sender    | "unknown-sender"
  replayed          | "replayed"
}

// A greeting is a message that doesn't echo a recent challenge. It could be a recording, or have
// been held up, so it's answered, and its quality and sequence are ignored.
pub type Receipt = accepted | greeting(sender: Name)

// Nothing in a message is read until its tag has matched. A neighbor is known by the name that it
// signs, and not by the datagram's source address, which anyone can forge. `spare` may become a
// challenge, so once a call has succeeded, the next needs one that's newly drawn.
pub fn Relay.receive(edit self, datagram: [u8], now: MonotonicTime, spare: Nonce) -> Receipt
    fails Rejection {
  claim (fails :bad_tag) == not (old @keys).has_signed(datagram)
  claim if fails { identical(self, old self) }

  // A well-signed message has to be taken if it's for this relay and isn't a replay. It's
  // accepted if it has the right echo, and otherwise its sender is owed an answer.
  claim every heard: Message {
    if (old @keys).has_signed(datagram) and carries(datagram, heard) {
      succeeds == (old self).expects(heard)
        and if succeeds {
          if (old self).would_accept(heard, now) {
            result == :accepted
          } else {
            result == :greeting(heard.sender) and @owed.has(heard.sender)
          }
        }
    }
  }

  claim if succeeds {
    any heard: Message { carries(datagram, heard) }
  }

  // An accepted message is the one that its sender's next has to be newer than.
  claim if succeeds {
    message.decode(datagram[..datagram.size - keys.tag_size]) is some(heard)
      and (old self).expects(heard)
      and (result is :accepted) == (old self).would_accept(heard, now)
      and if result is :accepted {
        has_accepted(
          @sessions.of(heard.sender),
          heard,
          (old @sessions).of(heard.sender),
          now,
          spare,
        )
      }
  }

  // A message that wouldn't be accepted never will be, unless it echoes a challenge that has yet to
  // be drawn, and then only within 20 seconds of that.
  claim @opens_only_to(spare, old self, now)

  // One that's accepted joins those. So do all that are no newer in its run, and all of other runs
  // that hadn't heard a challenge which was drawn since its run was let in.
  claim every heard: Message, other: Message, time: MonotonicTime {
    if succeeds
        and result is :accepted
        and carries(datagram, heard)
        and other.sender == heard.sender
        and @would_accept(other, time) {
      if other.run == heard.run {
        other.sequence > heard.sequence
      } else {
        has_recent_echo(other, @sessions.of(heard.sender).unused, time)
      }
    }
  }

  // A greeting may be a recording, so it changes no input, nothing about what would be accepted,
  // and nothing that the neighbor needs to hear in order to go on accepting this relay.
  claim if succeeds and result is :greeting(_) {
    identical(@inputs, old @inputs)
      and every other: Message, time: MonotonicTime {
        @would_accept(other, time) == (old self).would_accept(other, time)
      }
      and every name: Name {
        is_same_but_for_answer(@sessions.of(name), (old @sessions).of(name))
      }
  }

  // What the relay next says to the sender echoes this message's challenge.
  claim every heard: Message, reply: Message {
    if succeeds
        and carries(datagram, heard)
        and reply.recipient == heard.sender
        and @may_say(reply) {
      if result is :accepted {
        reply.acknowledged == heard.challenge
      } else {
        reply.answered == heard.challenge
      }
    }
  }

  // A message leaves every other neighbor's input and session alone.
  claim every heard: Message, name: Name {
    if carries(datagram, heard) and name != heard.sender {
      identical(@inputs.get(name), (old @inputs).get(name))
        and identical(@sessions.of(name), (old @sessions).of(name))
    }
  }

  claim every heard: Message {
    if succeeds and result is :accepted and carries(datagram, heard) {
      @has_acted_on(heard, old self, now)
    }
  }

  // What an operator is told of a neighbor comes from its last accepted message alone.
  claim every heard: Message, name: Name {
    if succeeds and carries(datagram, heard) {
      if result is :accepted and name == heard.sender {
        @inputs.get(name)?.last_heard is some(noted)
          and noted.quality == heard.quality
          and (noted.key == :current) == @keys.has_signed_with_current(datagram)
      } else {
        @inputs.get(name)?.last_heard == (old @inputs).get(name)?.last_heard
      }
    }
  }

  // No message brings back a force that had lapsed.
  claim if succeeds and result is :accepted { @forced == (old self).force_at(now) }

  // The next three are about what the relay can then select. Until the hold-off has passed, that's
  // no worse than it would have been, unless the trail is bad or a fault ends a wait-to-restore. A
  // message may also save a force that was about to lapse, and so keep a better clock out.
  claim every heard: Message, time: MonotonicTime, was: Selection, next: Selection {
    if carries(datagram, heard)
        and can_pass_on(heard.trail, @name)
        and (old @inputs).get(heard.sender) is some(before)
        and (heard.quality != :failed or before.is_sound_at(now))
        and now <= time < now + before.timers.hold_off
        and (old self).force_at(time) == (old self).force_at(now)
        and (old self).is_right(was, time)
        and @is_right(next, time) {
      next.quality.rank <= was.quality.rank
    }
  }

  // No datagram lets it select a failed input before a whole wait-to-restore has passed.
  claim every name, before in old @inputs {
    every time: MonotonicTime, next: Selection {
      if before.state_at(now) == :failed
          and now <= time < now + before.timers.wait_to_restore
          and @is_available(next, time) {
        next.source != name
      }
    }
  }

  // A wait's end is only moved when the input has failed again, and then the next is a whole one.
  claim every name, before in old @inputs {
    @inputs.get(name) is some(after)
      and (after.has_same_wait(before) or after.waits_to_restore(before, now))
  }

  // When a working neighbor offers a clock, the relay at once selects one that's at least as good,
  // unless an operator has said otherwise.
  claim every heard: Message, next: Selection {
    if succeeds
        and result is :accepted
        and carries(datagram, heard)
        and can_pass_on(heard.trail, @name)
        and (old @inputs).get(heard.sender) is some(before)
        and before.is_sound_at(now)
        and not (old @locked_out).has(heard.sender)
        and @is_best(next, now) {
      next.quality.rank <= heard.quality.rank
    }
  }

  signed = @keys.open(datagram) else fail :bad_tag
  received = message.decode(signed.body) else fail :malformed
  if received.recipient != @name { fail :misaddressed }
  if not @inputs.has(received.sender) { fail :unknown_sender }
  session = @sessions.of(received.sender)
  if session.is_replay(received) { fail :replayed }

  if not session.is_echoed_by(received, now) {
    @sessions.note_greeting(received)
    @owed.add(received.sender)
    return :greeting(received.sender)
  }

  // This message mustn't bring back a force that lapsed while the relay slept.
  @end_lapsed_force(now)
  @sessions.accept(received, now, spare)
  @update_input(received, signed.kind, now)
  :accepted
}

fn Relay.update_input(edit self, received: Message, key: KeyKind, now: MonotonicTime) {
  claim @has_acted_on(received, old self, now)
  claim @inputs[received.sender].last_heard == Heard { quality: received.quality, key }
  claim every name: Name {
    name == received.sender or identical(@inputs.get(name), (old @inputs).get(name))
  }

  edit heard = @inputs.get(received.sender) else panic("the sender is a neighbor")
  if received.quality == :failed {
    heard.hear_fault(key, now)
  } else {
    if heard.is_holding_off_fault(now) { @events.add(:glitched(received.sender)) }
    heard.hear(received.quality, received.trail, key, now)
  }

  // A full trail has no room for its sender, so a loop through it couldn't be seen.
  if received.trail.has(@name) or received.trail.size == max_hops { heard.disqualify() }
}

// Call this before each `advance`. Returns whether `spare` has become a challenge, and then the
// next call needs one that's newly drawn.
pub fn Relay.renew_challenge(edit self, now: MonotonicTime, spare: Nonce) -> Bool {
  claim result == (now >= old @sessions.renewed_at + 2s)
  claim if not result { identical(self, old self) }
  claim @opens_only_to(spare, old self, now)
  claim every name: Name {
    if result {
      @sessions.of(name).has_renewed((old @sessions).of(name), now, spare)
    }
  }

  @sessions.renew(now, spare)
}
