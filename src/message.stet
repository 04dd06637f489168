// What relays say to each other, and its bytes apart from the tag.
import cursor { Cursor }

const magic = "QLR1"
const name_bytes = ascii_set_where(c => c is 'a'..='z' | 'A'..='Z' | '0'..='9' | '-' | '_' | '.')

pub type Name = Text
  where 1 <= it.size <= 32 and it.bytes.all(byte => name_bytes.has(byte)),
    "must be 1 to 32 letters, digits, dashes, underscores or dots"

// A lower rank is a better clock. The codes are those of SyncE, which has none for `failed`.
pub table Quality | rank: Int | code: u8 {
  prc             | 0         | 2   // a primary reference clock
  ssu_a           | 1         | 4   // a transit node's clock
  ssu_b           | 2         | 8   // a local node's clock
  sec             | 3         | 11  // an equipment clock
  do_not_use      | 4         | 15
  failed          | 5         | 255  // the sender's signal is broken
}

pub type ClockQuality = Quality where it is not :do_not_use | :failed

pub const max_hops = 255

// The other relays that a relay's clock came through, nearest first. It's empty for its own clock.
pub type Trail = List<Name> where it.size <= max_hops

pub data Message {
  sender: Name,
  recipient: Name,
  sequence: u64,
  acknowledged: u64,  // the last sequence number that the sender heard from the recipient, or 0
  quality: Quality,
  trail: Trail = [],
}

pub fn Message.encode(self) -> List<u8> {
  var bytes = copy magic.bytes
  put_name(edit bytes, @sender)
  put_name(edit bytes, @recipient)
  bytes.put_be64(@sequence)
  bytes.put_be64(@acknowledged)
  bytes.push(@quality.code)
  bytes.push(u8(@trail.size))
  for name in @trail { put_name(edit bytes, name) }
  bytes
}

fn put_name(edit bytes: List<u8>, name: Name) {
  bytes.push(u8(name.size))
  bytes.extend(name)
}

data Malformed {}

// Returns none unless the bytes are exactly one message.
pub fn decode(bytes: [u8]) -> Message? {
  var reader = cursor.new(try bytes.strip_prefix(magic))
  message = read_message(edit reader) catch _ { return none }
  if reader.is_at_end() { message } else { none }
}

fn read_message(edit reader: Cursor) -> Message {
  sender = read_name(edit reader)
  recipient = read_name(edit reader)
  sequence = reader.be64()
  acknowledged = reader.be64()
  code = reader.u8()
  quality = Quality.all.first_where(each => each.code == code) else fail Malformed {}
  var trail = List<Name>()
  for _ in 0..reader.u8() { trail.push(read_name(edit reader)) }
  Message { sender, recipient, sequence, acknowledged, quality, trail }
}

fn read_name(edit reader: Cursor) -> Name {
  size = reader.u8()
  text = reader.bytes(size).utf8() else fail Malformed {}
  Name.of(text) else fail Malformed {}
}
