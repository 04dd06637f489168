test "a message has the layout that the protocol gives" {
  message = Message { sender: "gps", recipient: "hub", quality: :ssu_a, trail: ["a", "bc"] }
  expect message.encode() == concat(["QLR1", [3], "gps", [3], "hub", [4, 2, 1], "a", [2], "bc"])
}

test "a message reads back as it was written" (message: Message) {
  expect decode(message.encode()) == message
}

test "a message that's cut short or has more after it is refused" (message: Message) {
  bytes = message.encode()
  for size in 0..bytes.size { expect decode(bytes[..size]) is none }
  expect decode(bytes + [0]) is none
}

test "another version, a bad name or an unknown quality is refused" {
  expect decode(concat(["QLR1", [1], "a", [1], "b", [2, 0]])) is not none
  expect decode(concat(["QLR2", [1], "a", [1], "b", [2, 0]])) is none
  expect decode(concat(["QLR1", [0], [1], "b", [2, 0]])) is none
  expect decode(concat(["QLR1", [1], "\n", [1], "b", [2, 0]])) is none
  expect decode(concat(["QLR1", [1], "a", [1], "b", [3, 0]])) is none
}
