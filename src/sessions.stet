// What tells a new message from a recording. A tag can't, since a copy has the same one, and nor
// can the date, which may be wrong. A sequence orders the messages of one run. Between runs, the
// only evidence is an echo of a random challenge, which can't be older than that challenge.
import ./message { Message, Name, Nonce, no_nonce }

// What a relay knows of one neighbor's messages.
pub type Session {
  // A new run of the neighbor has to echo this, and that uses it up. So no earlier run has seen it.
  pub readonly challenge: Nonce,

  // The run that's being listened to, the challenge that it echoed to get in, and the sequence and
  // the challenge in its last accepted message.
  pub readonly run: Nonce? = none,
  pub readonly admitted_by: Nonce = no_nonce,
  pub readonly sequence: u64 = 0,
  pub readonly acknowledged: Nonce = no_nonce,

  // The challenge in the last greeting. That may be a recording, so it replaces nothing above.
  pub readonly answered: Nonce = no_nonce,
}

pub fn Session.is_replay(self, heard: Message) -> Bool {
  heard.run == @run and heard.sequence <= @sequence
}

// Even the present run needs an echo. Without one, a message with a wild sequence that was signed
// in its name before this relay started would shut it out.
pub fn Session.is_echoed_by(self, heard: Message) -> Bool {
  heard.echoes(@challenge) or (heard.run == @run and heard.echoes(@admitted_by))
}

pub type Sessions {
  pub readonly run: Nonce,  // this relay's own, which is also its first challenge to each neighbor
  pub readonly last_sent: u64 = 0,
  by_neighbor: Map<Name, Session> = Map(),
}

pub fn Sessions.new(run: Nonce) -> Sessions { Sessions { run } }

pub fn Sessions.of(self, neighbor: Name) -> Session {
  @by_neighbor.get(neighbor) else Session { challenge: @run }
}

pub fn Sessions.advance(edit self) { @last_sent += 1 }

pub fn Sessions.note_greeting(edit self, heard: Message) {
  @by_neighbor[heard.sender] = Session { ..@of(heard.sender), answered: heard.challenge }
}

// If the message is from a new run, `spare` becomes the challenge.
pub fn Sessions.accept(edit self, heard: Message, spare: Nonce) {
  require not @of(heard.sender).is_replay(heard), @of(heard.sender).is_echoed_by(heard)

  var session = @of(heard.sender)
  if heard.run != session.run {
    session.run = heard.run
    session.admitted_by = replace(edit session.challenge, spare)
  }

  session.sequence = heard.sequence
  session.acknowledged = heard.challenge
  @by_neighbor[heard.sender] = session
}
