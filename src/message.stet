// What relays say to each other, and its bytes apart from the tag.
import cursor { Cursor }
import json { Json }

const magic = "QLR2"
const name_bytes = ascii_set_where(c => c is 'a'..='z' | 'A'..='Z' | '0'..='9' | '-' | '_' | '.')

pub const max_name_size = 32

pub type Name = Text
  where 1 <= it.size <= max_name_size and it.bytes.all(byte => name_bytes.has(byte)),
    "must be 1 to 32 letters, digits, dashes, underscores or dots"

// A lower rank is a better clock. The codes are those of SyncE, which has none for `failed`.
pub table Quality | rank: Int | code: u8 {
  prc             | 0         | 2   // a primary reference clock
  ssu_a           | 1         | 4   // a transit node's clock
  ssu_b           | 2         | 8   // a local node's clock
  sec             | 3         | 11  // an equipment clock
  do_not_use      | 4         | 15
  failed          | 5         | 255  // the sender's signal is broken
}

pub Quality is Json { casing = :kebab }

// The other claims compare ranks, so they rest on this order.
claim Quality.prc.rank < Quality.ssu_a.rank < Quality.ssu_b.rank < Quality.sec.rank
claim Quality.sec.rank < Quality.do_not_use.rank < Quality.failed.rank

pub type ClockQuality = Quality where it is not :do_not_use | :failed

pub const max_hops = 255

// The other relays that a relay's clock came through, nearest first. It's empty for its own clock.
pub type Trail = List<Name> where it.size <= max_hops

pub const nonce_size = 16

// Random bytes that are drawn for one use, so that nobody can have known them before.
pub type Nonce = [u8; nonce_size]

pub const no_nonce: Nonce = [0; nonce_size]

pub fn to_nonce(bytes: [u8]) -> Nonce {
  require bytes.size == nonce_size
  claim result[..] == bytes

  var nonce = no_nonce
  for at, byte in bytes { nonce[at] = byte }
  nonce
}

pub data Message {
  sender: Name,
  recipient: Name,
  run: Nonce,           // drawn when the sender started
  sequence: u64,        // rises within that run
  challenge: Nonce,     // for the recipient to echo
  acknowledged: Nonce,  // the challenge in the last message that the sender accepted from it
  answered: Nonce,      // the challenge in the last greeting that the sender had from it
  quality: Quality,
  trail: Trail = [],
}

// A message's bytes, as docs/PROTOCOL.md lays them out.
pub spec fn Message.layout(self) -> List<u8> { magic.bytes + @fields_layout() }

spec fn Message.fields_layout(self) -> List<u8> {
  name_layout(@sender)
    + name_layout(@recipient)
    + @run[..]
    + big_endian_bytes(Int(@sequence), 8)
    + @challenge[..]
    + @acknowledged[..]
    + @answered[..]
    + [@quality.code]
    + trail_layout(@trail)
}

spec fn name_layout(name: Name) -> List<u8> { [u8(name.size)] + name.bytes }

spec fn trail_layout(trail: Trail) -> List<u8> { [u8(trail.size)] + trail.flat_map(name_layout) }

pub fn Message.encode(self) -> List<u8> {
  claim result == @layout()

  var bytes = copy magic.bytes
  put_name(edit bytes, @sender)
  put_name(edit bytes, @recipient)
  bytes.extend(@run)
  bytes.put_be64(@sequence)
  bytes.extend(@challenge)
  bytes.extend(@acknowledged)
  bytes.extend(@answered)
  bytes.push(@quality.code)
  put_trail(edit bytes, @trail)
  bytes
}

fn put_trail(edit bytes: List<u8>, trail: Trail) {
  claim bytes == old bytes + trail_layout(trail)

  bytes.push(u8(trail.size))
  for done, name in trail {
    invariant bytes == old bytes + [u8(trail.size)] + trail[..done].flat_map(name_layout)

    put_name(edit bytes, name)
  }
}

pub fn put_name(edit bytes: List<u8>, name: Name) {
  claim bytes == old bytes + name_layout(name)

  bytes.push(u8(name.size))
  bytes.extend(name)
}

pub data Malformed {}

// Returns none unless the bytes are exactly one message.
pub fn decode(bytes: [u8]) -> Message? {
  claim every written: Message {
    if bytes == written.layout() { result == written }
  }

  claim if result is some(found) { bytes == found.layout() }

  var reader = cursor.new(try bytes.strip_prefix(magic))
  message = read_message(edit reader) catch _ { return none }
  if reader.is_at_end() { message } else { none }
}

// No two messages have the same bytes.
pub proof fn has_one_meaning(one: Message, other: Message) {
  require one.layout() == other.layout()
  claim one == other

  // Those bytes decode as each of them.
  prove decode(one.encode()) == one
}

fn read_message(edit reader: Cursor) -> Message {
  claim if succeeds { old reader.rest == result.fields_layout() + reader.rest }
  claim every written: Message {
    if (old reader.rest).starts_with(written.fields_layout()) { succeeds and result == written }
  }

  sender = read_name(edit reader)
  recipient = read_name(edit reader)
  run = read_nonce(edit reader)
  spec after_run = reader.rest
  sequence = reader.be64()
  prove after_run == big_endian_bytes(Int(sequence), 8) + reader.rest
  challenge = read_nonce(edit reader)
  acknowledged = read_nonce(edit reader)
  answered = read_nonce(edit reader)
  code = reader.u8()
  quality = Quality.all.first_where(each => each.code == code) else fail Malformed {}
  trail = read_trail(edit reader)
  Message { sender, recipient, run, sequence, challenge, acknowledged, answered, quality, trail }
}

pub fn read_nonce(edit reader: Cursor) -> Nonce {
  claim if succeeds { old reader.rest == result[..] + reader.rest }
  claim every written: Nonce {
    if (old reader.rest).starts_with(written) { succeeds and result == written }
  }

  to_nonce(reader.bytes(nonce_size))
}

fn read_trail(edit reader: Cursor) -> Trail {
  claim if succeeds { old reader.rest == trail_layout(result) + reader.rest }
  claim every written: Trail {
    if (old reader.rest).starts_with(trail_layout(written)) { succeeds and result == written }
  }

  count = reader.u8()
  var trail = List<Name>()
  for done in 0..count {
    invariant old reader.rest == [count] + trail.flat_map(name_layout) + reader.rest
    invariant every written: Trail {
      if (old reader.rest).starts_with(trail_layout(written)) {
        count == written.size and trail == written[..done]
      }
    }

    trail.push(read_name(edit reader))
  }

  trail
}

pub fn read_name(edit reader: Cursor) -> Name {
  claim if succeeds { old reader.rest == name_layout(result) + reader.rest }
  claim every written: Name {
    if (old reader.rest).starts_with(name_layout(written)) { succeeds and result == written }
  }

  size = reader.u8()
  text = reader.bytes(size).utf8() else fail Malformed {}
  Name.of(text) else fail Malformed {}
}
