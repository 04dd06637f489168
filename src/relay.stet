// One relay's state and decisions. It's given the time, and returns what to send.
import ./keys { Keyring }
import ./message { Message, Name, Quality }

pub const heartbeat = 1s

pub data Config { name: Name, own_quality: Quality, neighbors: List<Name>, keys: Keyring }

pub type Relay { config: Config, next_heartbeat: MonotonicTime = MonotonicTime.distant_past() }

pub table Rejection | reason: Str {
  bad_tag           | "bad-tag"
  malformed         | "malformed"
  misaddressed      | "misaddressed"
  unknown_sender    | "unknown-sender"
}

pub fn Relay.new(config: Config) -> Relay { Relay { config } }

// Nothing in a datagram is read until its tag has matched. A neighbor is known by the name that it
// signs, and not by the datagram's source address, which anyone can forge.
pub fn Relay.receive(self, datagram: [u8]) fails Rejection {
  body = @config.keys.verify(datagram) else fail :bad_tag
  received = message.decode(body) else fail :malformed
  if received.recipient != @config.name { fail :misaddressed }
  if not @config.neighbors.has(received.sender) { fail :unknown_sender }
}

// Returns a datagram for each neighbor, in the config's order, or none if it isn't time to send.
pub fn Relay.announce(edit self, now: MonotonicTime) -> List<List<u8>> {
  if now < @next_heartbeat { return [] }
  @next_heartbeat = now + heartbeat
  @config.neighbors.map(neighbor => @config.keys.sign(@message_for(neighbor).encode()))
}

fn Relay.message_for(self, neighbor: Name) -> Message {
  Message { sender: @config.name, recipient: neighbor, quality: @config.own_quality }
}

// Returns when the relay next has something to do, if no message comes first.
pub fn Relay.next_deadline(self) -> MonotonicTime { @next_heartbeat }
