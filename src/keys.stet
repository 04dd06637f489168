// The keys that the operators share, and the tags that are made with them.
import codec
import settings
import siphash

pub const tag_size = 8

pub type Key = [u8; 16]

pub type Keyring { current: Key }

pub fn Keyring.new(current: Key) -> Keyring { Keyring { current } }

// Keys come from the environment, since anyone on the machine can read a command line.
pub fn from_env() -> Keyring {
  secret = settings.secret("RELAY_KEY") else fail settings.invalid("RELAY_KEY", "isn't set")
  current =
    parse_key(secret.expose()) else fail settings.invalid("RELAY_KEY", "must be 32 hex digits")
  Keyring { current }
}

fn parse_key(hex: Str) -> Key? {
  bytes = try codec.from_hex(hex)
  var key: Key = [0; 16]
  if bytes.size != key.size { return none }
  for at, byte in bytes { key[at] = byte }
  key
}

// Returns the body, followed by its tag under the current key.
pub fn Keyring.sign(self, body: [u8]) -> List<u8> {
  var datagram = copy body
  datagram.put_le64(siphash.siphash(@current, body))
  datagram
}
