test "a message has the layout that the protocol gives" {
  message = Message { sender: "gps", recipient: "hub", quality: :ssu_a }
  expect message.encode() == concat(["QLR1", [3], "gps", [3], "hub", [4]])
}
