// What a relay does with a neighbor's message.
part of relay

pub table Rejection | reason: Str {
  bad_tag           | "bad-tag"
  malformed         | "malformed"
  misaddressed      | "misaddressed"
  unknown_sender    | "unknown-sender"
  replayed          | "replayed"
}

// A greeting is a message that doesn't echo a recent challenge. It could be a recording, or have
// been held up, so it's answered, and its quality and sequence are ignored.
pub type Receipt = accepted | greeting(sender: Name)

// Nothing in a message is read until its tag has matched. A neighbor is known by the name that it
// signs, and not by the datagram's source address, which anyone can forge. `spare` may become a
// challenge, so once a call has succeeded, the next needs one that's newly drawn.
pub fn Relay.receive(edit self, datagram: [u8], now: MonotonicTime, spare: Nonce) -> Receipt
    fails Rejection {
  // ## Tags: rule 1 of NOTES.md
  claim (fails :bad_tag) == not (old @keys).has_signed(datagram)
  claim if fails { identical(self, old self) }

  // ## Which messages count: rules 7 and 8, in the terms of specs/recordings.stet
  // Only a message that's for this relay, and isn't a replay, escapes rejection.
  claim if succeeds {
    message.decode(datagram[..datagram.size - keys.tag_size]) is some(heard)
      and (old self).expects(heard)
      and (result is :accepted) == (old self).would_accept(heard, now)
      and if result is :accepted { @has_accepted(heard, old self, now, spare) }
  }

  // Every such message escapes it, if it's well signed.
  claim every heard: Message {
    if (old @keys).has_signed(datagram) and carries(datagram, heard) {
      succeeds == (old self).expects(heard)
        and if succeeds { @has_judged(heard, result, old self, now) }
    }
  }

  claim @opens_only_to(spare, old self, now)
  claim every heard: Message {
    if succeeds and result is :accepted and carries(datagram, heard) { @accepts_only_newer(heard) }
  }

  // ## Keeping a link up among recordings: rule 10, in the same terms
  claim if succeeds and result is :greeting(_) { @has_only_been_greeted(old self) }
  claim every heard: Message {
    if succeeds and carries(datagram, heard) { @will_echo(heard, result) }
  }

  // ## Which input it reaches, in the terms of specs/inputs.stet
  claim every heard: Message {
    if carries(datagram, heard) { @has_left_alone_all_but(heard.sender, old self) }
  }

  claim every heard: Message {
    if succeeds and result is :accepted and carries(datagram, heard) {
      @has_acted_on(heard, old self, now)
    }
  }

  claim every heard: Message {
    if succeeds and carries(datagram, heard) {
      @has_noted_for_report(heard, datagram, result, old self)
    }
  }

  // ## The timers: rules 2 and 3, in the same terms
  claim every heard: Message {
    if carries(datagram, heard) { @selects_no_worse_in_hold_off(heard, old self, now) }
  }

  claim @keeps_failed_inputs_out(old self, now)
  claim @shortens_no_wait(old self, now)

  // ## Selecting: rule 6, in the terms of specs/selecting.stet
  claim every heard: Message {
    if succeeds and result is :accepted and carries(datagram, heard) {
      @selects_as_good_as(heard, old self, now)
    }
  }

  // No message brings back a force that had lapsed.
  claim if succeeds and result is :accepted { @forced == (old self).force_at(now) }

  signed = @keys.open(datagram) else fail :bad_tag
  received = message.decode(signed.body) else fail :malformed
  if received.recipient != @name { fail :misaddressed }
  if not @inputs.has(received.sender) { fail :unknown_sender }
  session = @sessions.of(received.sender)
  if session.is_replay(received) { fail :replayed }

  if not session.is_echoed_by(received, now) {
    @sessions.note_greeting(received)
    @owed.add(received.sender)
    return :greeting(received.sender)
  }

  // This message mustn't bring back a force that lapsed while the relay slept.
  @end_lapsed_force(now)
  @sessions.accept(received, now, spare)
  @update_input(received, signed.kind, now)
  :accepted
}

fn Relay.update_input(edit self, received: Message, key: KeyKind, now: MonotonicTime) {
  // These are only to help the prover with `receive`.
  claim @has_acted_on(received, old self, now)
  claim @inputs[received.sender].last_heard == Heard { quality: received.quality, key }
  claim every name: Name {
    name == received.sender or identical(@inputs.get(name), (old @inputs).get(name))
  }

  edit heard = @inputs.get(received.sender) else panic("the sender is a neighbor")
  if received.quality == :failed {
    heard.hear_fault(key, now)
  } else {
    if heard.is_holding_off_fault(now) { @events.add(:glitched(received.sender)) }
    heard.hear(received.quality, received.trail, key, now)
  }

  // A full trail has no room for its sender, so a loop through it couldn't be seen.
  if received.trail.has(@name) or received.trail.size == max_hops { heard.disqualify() }
}

// Call this before each `advance`. Returns whether `spare` has become a challenge, and then the
// next call needs one that's newly drawn.
pub fn Relay.renew_challenge(edit self, now: MonotonicTime, spare: Nonce) -> Bool {
  claim result == (now >= old @sessions.renewed_at + 2s)
  claim if not result { identical(self, old self) }
  claim @opens_only_to(spare, old self, now)
  claim every name: Name {
    if result {
      @sessions.of(name).has_renewed((old @sessions).of(name), now, spare)
    }
  }

  @sessions.renew(now, spare)
}
