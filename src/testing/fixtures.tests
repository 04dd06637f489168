// The keys, settings and messages that tests have in common.
import ../input { Timers }
import ../keys { Keyring }
import ../message { ClockQuality, Message, Name, Nonce, Quality, no_nonce, to_nonce }
import ../relay { Config }

// A relay under test signs with the first, and accepts the second too.
pub const keyring = Keyring.new([1; 16])
pub const previous_keyring = Keyring.new([2; 16])
pub const wrong_keyring = Keyring.new([3; 16])

// The same three keys, as the environment gives them.
pub const key: Text = "01".repeat(16)
pub const previous_key: Text = "02".repeat(16)
pub const wrong_key: Text = "03".repeat(16)

// When a test that keeps its own time begins.
pub const start = MonotonicTime.distant_past() + 24h

// The defaults are those of the options.
pub fn new_config(
  name: Name,
  neighbors: [Name],
  own_quality: ClockQuality = :sec,
  hold_off: Duration = 500ms,
  wait_to_restore: Duration = 5m,
) -> Config {
  Config {
    name,
    own_quality,
    neighbors: copy neighbors,
    keys: Keyring.new([1; 16], [[2; 16]]),
    timers: Timers { hold_off, wait_to_restore },
  }
}

pub fn draw() -> Nonce { to_nonce(Random.bytes(16)) }

// Returns the nonce that has this value, as a big-endian number.
pub fn nonce(number: u64) -> Nonce { to_nonce(concat([u64(0).be_bytes(), number.be_bytes()])) }

pub fn signed(said: Message) -> List<u8> { keyring.sign(said.encode()) }

pub fn opened(datagram: [u8]) -> Message {
  message.decode(keyring.verify(datagram) else panic("a bad tag")) else panic("no message")
}

// Returns a message to the hub from a neighbor that never restarts, and has heard that challenge.
pub fn to_hub(sender: Name, sequence: u64, acknowledged: Nonce, quality: Quality) -> Message {
  Message {
    sender,
    recipient: "hub",
    run: nonce(1),
    sequence,
    challenge: nonce(2),
    acknowledged,
    answered: no_nonce,
    quality,
  }
}
