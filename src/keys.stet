// The keys that the operators share, and the tags that are made with them.
import codec
import settings
import siphash

pub const tag_size = 8

pub type Key = [u8; 16]

pub type Keyring { current: Key, previous: List<Key> }

pub fn Keyring.new(current: Key, previous: [Key] = []) -> Keyring {
  Keyring { current, previous: copy previous }
}

// Keys come from the environment, since anyone on the machine can read a command line.
pub fn from_env() -> Keyring {
  secret = settings.secret("RELAY_KEY") else fail settings.invalid("RELAY_KEY", "isn't set")
  current =
    parse_key(secret.expose()) else fail settings.invalid("RELAY_KEY", "must be 32 hex digits")

  var previous = List<Key>()
  if settings.secret("RELAY_PREVIOUS_KEYS") is some(list) {
    previous = parse_keys(list.expose()) else fail settings.invalid(
      "RELAY_PREVIOUS_KEYS",
      "must be keys of 32 hex digits, with commas between",
    )
  }

  Keyring { current, previous }
}

fn parse_keys(list: Str) -> List<Key>? {
  var keys = List<Key>()
  for hex in list.split(',') { keys.push(try parse_key(hex)) }
  keys
}

fn parse_key(hex: Str) -> Key? {
  bytes = try codec.from_hex(hex)
  var key: Key = [0; 16]
  if bytes.size != key.size { return none }
  for at, byte in bytes { key[at] = byte }
  key
}

// Returns the body, followed by its tag under the current key.
pub fn Keyring.sign(self, body: [u8]) -> List<u8> {
  claim result.size == body.size + tag_size and result[..body.size] == body
  claim @has_signed_with_current(result)

  var datagram = copy body
  datagram.put_le64(siphash.siphash(@current, body))
  datagram
}

// The datagram ends with the tag of all that comes before, under the current key.
pub spec fn Keyring.has_signed_with_current(self, datagram: [u8]) -> Bool {
  at = datagram.size - tag_size
  at >= 0 and datagram.le64(at) == siphash.siphash_spec(@current, datagram[..at], 2, 4)
}

// The datagram ends with the tag of all that comes before, under the current key or a previous one.
pub spec fn Keyring.has_signed(self, datagram: [u8]) -> Bool {
  at = datagram.size - tag_size
  if at < 0 { return false }
  datagram.le64(at) == siphash.siphash_spec(@current, datagram[..at], 2, 4)
    or any key in @previous {
      datagram.le64(at) == siphash.siphash_spec(key, datagram[..at], 2, 4)
    }
}

// The other keyring's current key is listed in this one.
pub spec fn Keyring.trusts(self, other: Keyring) -> Bool {
  other.current == @current or @previous.has(other.current)
}

pub table KeyKind | code: u8 {
  current         | 1
  previous        | 2
}

// What comes before a tag that has matched. `signer` has only the key that it matched under.
pub data Signed { body: [u8], kind: KeyKind, signer: Keyring }

// Returns none if the tag doesn't match under any key.
pub fn Keyring.open(self, datagram: [u8]) -> Signed? {
  claim (result is not none) == @has_signed(datagram)
  claim if result is some(signed) {
    signed.body == datagram[..datagram.size - tag_size]
      and (signed.kind == :current) == @has_signed_with_current(datagram)
      and signed.signer.has_signed_with_current(datagram)
      and @trusts(signed.signer)
  }

  // The tag is compared as one number, so the time taken doesn't tell how much of it was right.
  tag = try datagram.le64(datagram.size - tag_size)
  body = datagram[..datagram.size - tag_size]
  if tag == siphash.siphash(@current, body) {
    return Signed { body, kind: :current, signer: Keyring.new(@current) }
  }

  previous = try @previous.first_where(key => tag == siphash.siphash(key, body))
  Signed { body, kind: :previous, signer: Keyring.new(previous) }
}

// Returns what comes before the tag, or none if the tag doesn't match under any key.
pub fn Keyring.verify(self, datagram: [u8]) -> [u8]? {
  claim (result is not none) == @has_signed(datagram)
  claim if result is some(body) { body == datagram[..datagram.size - tag_size] }

  @open(datagram)?.body
}
