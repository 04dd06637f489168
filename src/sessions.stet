// What tells a new message from a recording, or from one that was held up. A tag can't, since a
// copy has the same one, and nor can the date, which may be wrong. A sequence orders the messages
// of one run. Otherwise the only evidence is an echo of a random challenge, which can't be older
// than that challenge.
import ./message { Message, Name, Nonce, no_nonce }

// No message may be accepted after 20 seconds. A neighbor that can't hear the relay for ten goes on
// echoing a challenge until that's about 14 seconds old: up to two when it last heard it, ten more,
// and a heartbeat on either side.
const message_challenge_life = 16s
const renewal_time = 2s

// When each was drawn.
pub type Challenges = Map<Nonce, MonotonicTime>

// What a relay knows of one neighbor's messages.
pub type Session {
  pub readonly challenge: Nonce,  // the latest, which is the one that's sent

  // A new run of the neighbor has to echo one of these, and that uses them all up. So no earlier
  // run has seen any of them.
  pub readonly unused: Challenges,

  // The run that's being listened to, the challenges that it used up to get in, and the sequence
  // and the challenge in its last accepted message.
  pub readonly run: Nonce? = none,
  pub readonly used: Challenges = Map(),
  pub readonly sequence: u64 = 0,
  pub readonly acknowledged: Nonce = no_nonce,

  // The challenge in the last greeting. That may be a recording, so it replaces nothing above.
  pub readonly answered: Nonce = no_nonce,
}
  claim @unused.has(@challenge)

pub fn Session.is_replay(self, heard: Message) -> Bool {
  heard.run == @run and heard.sequence <= @sequence
}

// Even the present run needs an echo. Without one, a message with a wild sequence that was signed
// in its name before this relay started would shut it out.
pub fn Session.is_echoed_by(self, heard: Message, now: MonotonicTime) -> Bool {
  echoes_any(heard, @unused, now) or (heard.run == @run and echoes_any(heard, @used, now))
}

fn echoes_any(heard: Message, challenges: Challenges, now: MonotonicTime) -> Bool {
  is_live(heard.acknowledged, challenges, now) or is_live(heard.answered, challenges, now)
}

fn is_live(echo: Nonce, challenges: Challenges, now: MonotonicTime) -> Bool {
  challenges.get(echo) is some(drawn_at) and now < drawn_at + message_challenge_life
}

// `spare` is the challenge, and nothing else has changed but that those too old to count are gone.
pub spec fn Session.has_renewed(self, before: Session, now: MonotonicTime, spare: Nonce) -> Bool {
  @challenge == spare
    and (@run, @sequence, @acknowledged, @answered)
      == (before.run, before.sequence, before.acknowledged, before.answered)
    and identical(@used, before.used)
    and every nonce: Nonce {
      @unused.get(nonce)
        == if nonce == spare {
          some(now)
        } else if before.unused.get(nonce) is some(drawn_at) and now < drawn_at + 16s {
          some(drawn_at)
        } else {
          none
        }
    }
}

fn Session.add_challenge(edit self, spare: Nonce, now: MonotonicTime) {
  claim @has_renewed(old self, now, spare)

  @unused.retain((_, drawn_at) => now < drawn_at + message_challenge_life)
  @unused[spare] = now
  @challenge = spare
}

pub type Sessions {
  pub readonly run: Nonce,  // this relay's own, which is also its first challenge to each neighbor
  pub readonly renewed_at: MonotonicTime,
  unopened: Session,  // stands for each neighbor that has yet to send anything
  by_neighbor: Map<Name, Session> = Map(),
}

pub fn Sessions.new(run: Nonce, now: MonotonicTime) -> Sessions {
  var unused: Challenges = Map()
  unused[run] = now
  Sessions { run, renewed_at: now, unopened: Session { challenge: run, unused } }
}

pub fn Sessions.of(self, neighbor: Name) -> read Session {
  @by_neighbor.get(neighbor) else @unopened
}

// Gives the neighbor a session of its own, if it has none yet.
fn Sessions.open(edit self, neighbor: Name) -> edit Session {
  if not @by_neighbor.has(neighbor) { @by_neighbor[neighbor] = @unopened }
  @by_neighbor[neighbor]
}

// If a new challenge is due, `spare` becomes every neighbor's. Returns whether it did.
pub fn Sessions.renew(edit self, now: MonotonicTime, spare: Nonce) -> Bool {
  claim every name: Name {
    if result { @of(name).has_renewed((old self).of(name), now, spare) }
  }

  if now < @renewed_at + renewal_time { return false }
  @renewed_at = now
  @unopened.add_challenge(spare, now)
  for _, edit session in @by_neighbor { session.add_challenge(spare, now) }
  true
}

pub fn Sessions.note_greeting(edit self, heard: Message) {
  @open(heard.sender).answered = heard.challenge
}

// If the message is from a new run, `spare` becomes the challenge.
pub fn Sessions.accept(edit self, heard: Message, now: MonotonicTime, spare: Nonce) {
  require not @of(heard.sender).is_replay(heard), @of(heard.sender).is_echoed_by(heard, now)

  edit session = @open(heard.sender)
  if heard.run != session.run {
    session.run = heard.run
    session.used = replace(edit session.unused, Map())
    session.unused[spare] = now
    session.challenge = spare
  }

  session.sequence = heard.sequence
  session.acknowledged = heard.challenge
}
