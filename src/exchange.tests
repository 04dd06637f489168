import codec

const id: Nonce = [0xaa; 16]

test "each request has the layout that the protocol gives" {
  (command, tail) = each(
    (Command.status, "01"),
    (Command.lockout("a"), "020161"),
    (Command.unlock("a"), "030161"),
    (Command.force("a"), "040161"),
    (Command.release, "05"),
    (Command.hold_off(1.5s), "06000005dc"),
    (Command.wait_to_restore(24h), "0705265c00"),
  )
  request = Request { recipient: "hub", id, challenge: [0xbb; 16], command }
  head = "514c433203687562" + "aa".repeat(16) + "bb".repeat(16)
  expect codec.hex(request.encode(0)) == head + tail
  expect codec.hex(request.encode(100)) == (head + tail).pad_end(2 * 92, '0')
}

fn hex_after_id(outcome: Outcome) -> Text {
  codec.hex(Answer { id, outcome }.encode()).strip_prefix("514c4132" + "aa".repeat(16))
    else panic("a bad start")
}

const restoring = InputReport {
  neighbor: "a",
  state: :restoring,
  quality: :prc,
  key: :previous,
  locked_out: true,
  wait_left: 0x012c,
}

test "each answer has the layout that the protocol gives" {
  expect hex_after_id(:challenge([0xbb; 16], 0x0102)) == "01" + "bb".repeat(16) + "0102"
  expect Refusal.all.map(refusal => "{refusal.reason} {hex_after_id(:refused(refusal))}").join(" ")
    == "unknown-neighbor 0201 locked-out 0202 unheard 0203 failed 0204 restoring 0205 do-not-use 0206"

  report = Report {
    name: "h",
    source: "b",
    quality: :sec,
    hops: 7,
    forced: none,
    hold_off_ms: 0x01f4,
    wait_to_restore_ms: 0x0102030405,
    inputs: [restoring],
  }

  expect hex_after_id(:done(report))
    == "03016801620b0700" + "00000000000001f4" + "0000000102030405" + "016103020201000000000000012c"
}

test "a request reads back as it was written" (request: Request, size: u8) {
  expect decode_request(request.encode(size)) == request
}

test "a request that's cut short, or padded with anything but zeros, is refused" (
  request: Request,
) {
  bytes = request.encode(0)
  for size in 0..bytes.size { expect decode_request(bytes[..size]) is none }
  expect decode_request(bytes + [0, 1, 0]) is none
}

test "a request for more than 24 hours is refused" {
  bytes = Request { recipient: "h", id, challenge: id, command: :hold_off(0s) }.encode(0)
  ms = each(u32(86_400_001), u32.max_value())
  expect decode_request(concat([bytes[..bytes.size - 5], [each(u8(6), 7)], ms.be_bytes()])) is none
}

test "an answer reads back as it was written" (answer: Answer) {
  expect decode_answer(answer.encode()) == answer
  expect decode_answer(answer.encode() + [0]) is none
}

test "neither can pass for the other, or for a neighbor's message" (
  request: Request,
  answer: Answer,
) {
  expect decode_answer(request.encode(0)) is none and message.decode(request.encode(0)) is none
  expect not is_request(answer.encode()) and message.decode(answer.encode()) is none
}

test "the longest names just fill the room that a request makes" {
  count = each(1, 200)
  name = Name("n".repeat(32))
  inputs = List.filled(count, InputReport { ..restoring, neighbor: name })
  report = Report {
    name,
    source: name,
    quality: :prc,
    hops: 1,
    forced: name,
    hold_off_ms: 0,
    wait_to_restore_ms: 0,
    inputs,
  }

  expect Answer { id, outcome: :done(report) }.encode().size + tag_size == request_size_for(count)
}

test "a challenge just fits in the smallest request" {
  request = Request { recipient: "h", id, challenge: id, command: :status }
  expect Answer { id, outcome: :challenge(id, 0) }.encode().size == request.encode(0).size
}
