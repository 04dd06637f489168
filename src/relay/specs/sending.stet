// The terms in which the claims say what's sent, and a proof that a neighbor takes it.
part of relay

// The datagram is this message, and then a tag.
pub spec fn carries(datagram: [u8], said: Message) -> Bool {
  datagram.size >= keys.tag_size and datagram[..datagram.size - keys.tag_size] == said.layout()
}

// Each neighbor is told the selected clock's trail, and all but the source are told its quality.
pub spec fn Relay.may_say(self, said: Message) -> Bool {
  said.sender == @name
    and said.quality
      == (if said.recipient == @selection.source { Quality.do_not_use } else { @selection.quality })
    and said.trail == @selection.trail
    and said.run == @sessions.run
    and said.sequence == @last_sent
    and said.challenge == @sessions.of(said.recipient).challenge
    and said.acknowledged == @sessions.of(said.recipient).acknowledged
    and said.answered == @sessions.of(said.recipient).answered
}

// The datagram is signed with the current key, and is what that neighbor should now be told.
pub spec fn Relay.may_send(self, datagram: [u8], neighbor: Name) -> Bool {
  @keys.has_signed_with_current(datagram) and any said: Message {
    carries(datagram, said) and said.recipient == neighbor and @may_say(said)
  }
}

// What one relay sends is what `receive` has to take at its neighbor, even in a change of keys.
pub proof fn is_taken_by_neighbor(
  sender: Relay,
  recipient: Relay,
  datagram: List<u8>,
  now: MonotonicTime,
) {
  require sender.may_send(datagram, recipient.name)
  require recipient.inputs.has(sender.name), recipient.keys.trusts(sender.keys)
  require recipient.sessions.of(sender.name).run != sender.sessions.run
    or recipient.sessions.of(sender.name).sequence < sender.last_sent

  claim recipient.keys.has_signed(datagram)
  claim any said: Message { carries(datagram, said) and recipient.expects(said) }

  // It counts if the sender has had an unused challenge that's less than 16 seconds old, whatever
  // either has heard besides. The present challenge is always unused.
  spec session = sender.sessions.of(recipient.name)
  claim every challenge, drawn_at in recipient.sessions.of(sender.name).unused {
    if (session.acknowledged == challenge or session.answered == challenge)
        and now < drawn_at + 16s {
      any said: Message {
        carries(datagram, said) and recipient.would_accept(said, now)
      }
    }
  }
}
