import codec

test "a message has the layout that the protocol gives" {
  message = Message {
    sender: "gps",
    recipient: "hub",
    run: [0xaa; 16],
    sequence: 0x0102,
    challenge: [0xbb; 16],
    acknowledged: [0xcc; 16],
    answered: to_nonce(List.filled_by(16, i => u8(i))),
    quality: :ssu_a,
    trail: ["a", "bc"],
  }

  expect codec.hex(message.encode())
    == [
      "514c5232",
      "03677073",
      "03687562",
      "aa".repeat(16),
      "0000000000000102",
      "bb".repeat(16),
      "cc".repeat(16),
      "000102030405060708090a0b0c0d0e0f",
      "04",
      "020161026263",
    ].join("")
}

test "each quality has the code that the protocol gives" {
  expect Quality.all.map(quality => "{quality.name} {quality.code}").join(", ")
    == "prc 2, ssu_a 4, ssu_b 8, sec 11, do_not_use 15, failed 255"
}

test "a message reads back as it was written" (message: Message) {
  expect decode(message.encode()) == message
}

test "a message that's cut short or has more after it is refused" (message: Message) {
  bytes = message.encode()
  for size in 0..bytes.size { expect decode(bytes[..size]) is none }
  expect decode(bytes + [0]) is none
}

fn written(version: Str, sender: Str, code: u8) -> List<u8> {
  concat([version, [u8(sender.size)], sender, [1], "b", List.filled(72, u8(0)), [code, 0]])
}

test "another version, a bad name or an unknown quality is refused" {
  expect decode(written("QLR2", "a", 2)) is not none
  expect decode(written("QLR1", "a", 2)) is none
  expect decode(written("QLR3", "a", 2)) is none
  expect decode(written("QLR2", "", 2)) is none
  expect decode(written("QLR2", "\n", 2)) is none
  expect decode(written("QLR2", "a".repeat(32), 2)) is not none
  expect decode(written("QLR2", "a".repeat(33), 2)) is none
  expect decode(written("QLR2", "a", 3)) is none
}
