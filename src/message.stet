// What relays say to each other, and its bytes apart from the tag.

const magic = "QLR1"
const name_bytes = ascii_set_where(c => c is 'a'..='z' | 'A'..='Z' | '0'..='9' | '-' | '_' | '.')

pub type Name = Text
  where 1 <= it.size <= 32 and it.bytes.all(byte => name_bytes.has(byte)),
    "must be 1 to 32 letters, digits, dashes, underscores or dots"

// A lower rank is a better clock. The codes are those of SyncE.
pub table Quality | rank: Int | code: u8 {
  prc             | 0         | 2   // a primary reference clock
  ssu_a           | 1         | 4   // a transit node's clock
  ssu_b           | 2         | 8   // a local node's clock
  sec             | 3         | 11  // an equipment clock
  do_not_use      | 4         | 15
}

pub data Message { sender: Name, recipient: Name, quality: Quality }

pub fn Message.encode(self) -> List<u8> {
  var bytes = copy magic.bytes
  put_name(edit bytes, @sender)
  put_name(edit bytes, @recipient)
  bytes.push(@quality.code)
  bytes
}

fn put_name(edit bytes: List<u8>, name: Name) {
  bytes.push(u8(name.size))
  bytes.extend(name)
}
