// Sequence numbers, which tell a new message from a recording. A tag can't, since a copy has the
// same one. Each message also acknowledges the last number that its sender heard from its
// recipient, which shows that it was written after the recipient started.
import ./message { Name }

// No acknowledgment can raise the count past this, which leaves more than a relay could ever use.
pub const max_acknowledged: u64 = 1 << 63

pub type Sequences {
  pub readonly at_start: u64,
  pub readonly last_sent: u64,
  heard: Map<Name, u64> = Map(),
}

// `at_start` should be no less than any number that an earlier run sent.
pub fn Sequences.new(at_start: u64) -> Sequences { Sequences { at_start, last_sent: at_start } }

pub fn Sequences.last_heard(self, neighbor: Name) -> u64 { @heard.get(neighbor) else 0 }

// A number that this run has reached has to be allowed, however high. Otherwise one neighbor could
// raise the count to the limit, and then every other's honest acknowledgment would be refused.
pub fn Sequences.may_be_acknowledged(self, number: u64) -> Bool {
  number <= max(max_acknowledged, @last_sent)
}

pub fn Sequences.advance(edit self) { @last_sent += 1 }

pub fn Sequences.record(edit self, neighbor: Name, sequence: u64, acknowledged: u64) {
  require sequence > @last_heard(neighbor), @may_be_acknowledged(acknowledged)

  @heard[neighbor] = sequence

  // If the date was set back before a restart, the neighbor has heard higher numbers than this run
  // would send, and would take all of its messages for replays.
  @last_sent = max(@last_sent, acknowledged)
}
