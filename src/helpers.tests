// Messages and nonces for tests that play a neighbor.
import ./keys { Keyring }
import ./message { Message, Name, Nonce, Quality, no_nonce, to_nonce }

// Returns the nonce that has this value, as a big-endian number.
pub fn nonce(number: u64) -> Nonce { to_nonce(concat([u64(0).be_bytes(), number.be_bytes()])) }

pub fn opened(keyring: Keyring, datagram: [u8]) -> Message {
  message.decode(keyring.verify(datagram) else panic("a bad tag")) else panic("no message")
}

// Returns a message to the hub from a neighbor that never restarts, and has heard that challenge.
pub fn to_hub(sender: Name, sequence: u64, acknowledged: Nonce, quality: Quality) -> Message {
  Message {
    sender,
    recipient: "hub",
    run: nonce(1),
    sequence,
    challenge: nonce(2),
    acknowledged,
    answered: no_nonce,
    quality,
  }
}
