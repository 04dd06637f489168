// A relay with no socket or clock, which a test steps as `serve` would.
import ../message { Message, Name, Nonce }
import ../relay { Config, Receipt, Relay }
import ./fixtures { draw }

// `challenge` is the last one that it drew for all of its neighbors.
pub data Stepped { relay: Relay, challenge: Nonce }

pub fn Stepped.new(config: Config, now: MonotonicTime) -> Stepped {
  run = draw()
  Stepped { relay: Relay(config, run, now), challenge: run }
}

pub fn Stepped.renew_challenge(edit self, now: MonotonicTime) {
  spare = draw()
  if @relay.renew_challenge(now, spare) { @challenge = spare }
}

// Returns the messages that it then sends.
pub fn Stepped.wake(edit self, now: MonotonicTime) -> List<Message> {
  @renew_challenge(now)
  @relay.advance(now)
}

pub fn Stepped.receive(edit self, datagram: [u8], now: MonotonicTime) -> Receipt {
  @relay.receive(datagram, now, draw())
}

// Takes the relay's events, and returns the neighbors whose forces they say have ended.
pub fn ended_forces(edit relay: Relay, now: MonotonicTime) -> List<Name> {
  relay.take_events(now).filter_map(event => if event is :force_ended(name) { name } else { none })
}
