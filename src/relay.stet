// One relay's state and decisions. It's given the time, and returns what to send.
import ./keys { Keyring }
import ./message { Message, Name, Quality }

pub const heartbeat = 1s

pub data Config { name: Name, own_quality: Quality, neighbors: List<Name>, keys: Keyring }

pub type Relay { config: Config, next_heartbeat: MonotonicTime = MonotonicTime.distant_past() }

pub fn Relay.new(config: Config) -> Relay { Relay { config } }

// Returns a datagram for each neighbor, in the config's order, or none if it isn't time to send.
pub fn Relay.announce(edit self, now: MonotonicTime) -> List<List<u8>> {
  if now < @next_heartbeat { return [] }
  @next_heartbeat = now + heartbeat
  @config.neighbors.map(neighbor => @config.keys.sign(@message_for(neighbor).encode()))
}

fn Relay.message_for(self, neighbor: Name) -> Message {
  Message { sender: @config.name, recipient: neighbor, quality: @config.own_quality }
}

// Returns when the relay next has something to do, if no message comes first.
pub fn Relay.next_deadline(self) -> MonotonicTime { @next_heartbeat }
