import ../message { no_nonce }
import ../pace { heartbeat }
import ../testing/fixtures { draw, nonce, start, to_hub, wrong_keyring }

test "a message under an unknown key changes nothing" (quality: Quality) {
  var hub = new_hub()
  expect hub.receive(
    wrong_keyring.sign(hub.next_from("east", quality).encode()),
    start,
    draw(),
  ) fails :bad_tag
  expect hub == new_hub()
}

test "a copy of a message, or one that was overtaken, is rejected" {
  var hub = new_hub()
  first = hub.next_from("east", :prc)
  second = Message { ..first, sequence: 2, quality: :sec }
  expect hub.deliver(second) == :accepted
  expect hub.deliver(second) fails :replayed
  expect hub.deliver(first) fails :replayed
}

test "a recording from before a restart is only answered, and only to its sender" {
  var hub = new_hub()
  acknowledged = each(no_nonce, nonce(999), nonce(1001))
  recording = Message { ..hub.next_from("west", :prc), acknowledged }
  expect hub.deliver(recording) == :greeting("west")
  expect hub.advance(start).map(sent => (sent.recipient, sent.answered))
    == [("west", recording.challenge)]
  expect hub.selection.source is none and hub.advance(start) == []
}

test "a greeting's challenge is still answered after a message has been accepted" {
  var hub = settled_hub()
  (x, y) = (nonce(8), nonce(9))
  greeting = Message { ..to_hub("east", 1, no_nonce, :prc), run: nonce(7), challenge: x }
  expect hub.deliver(greeting) == :greeting("east")
  expect hub.advance(start).map(sent => (sent.recipient, sent.answered)) == [("east", x)]
  expect hub.deliver(Message { ..hub.next_from("east", :prc), challenge: y }) == :accepted
  next = hub.advance(start + heartbeat)[0]
  expect (next.recipient, next.acknowledged, next.answered) == ("east", y, x)
}

test "a neighbor that restarts with lower numbers is heard again after one heartbeat" {
  var hub = new_hub(), east = new_relay("east", ["hub"], :prc, draw())
  _ = hub.deliver(Message { ..hub.next_from("east", :sec), sequence: 5000 })
  expect hub.deliver(east.advance(start)[0]) == :greeting("east")
  expect east.deliver(hub.advance(start)[0]) == :accepted
  expect hub.deliver(east.advance(start + heartbeat)[0]) == :accepted
}

test "a run that's let in is heard before it learns the new challenge, and no other run is" {
  var hub = new_hub()
  first = hub.next_from("east", :prc)
  expect hub.deliver(first) == :accepted
  expect hub.deliver(Message { ..first, sequence: 2 }) == :accepted
  expect hub.deliver(Message { ..first, sequence: 3, run: nonce(7) }) == :greeting("east")
}

test "a challenge is good for 16 seconds, whether it's used or not, and whatever is drawn since" {
  var hub = new_hub()
  if each(false, true) { _ = hub.hear("east", :prc) }
  first = hub.next_from("east", :prc)
  if each(false, true) { expect hub.deliver(first) == :accepted }
  for seconds in 2..16 by 2 { expect hub.renew_challenge(start + 1s * seconds, draw()) }
  late = Message { ..first, sequence: 8, run: each(first.run, nonce(7)) }
  expect hub.deliver(late, after: 16s) == :greeting("east")
  expect hub.deliver(Message { ..first, sequence: 9 }, after: 16s - 1us) == :accepted
}

test "a run that's let in uses up every challenge so far, and may go on echoing any of them" {
  var hub = new_hub()
  older = hub.next_from("east", :prc)
  expect hub.renew_challenge(start + 2s, draw())
  newer = Message { ..hub.next_from("east", :prc), sequence: 2 }
  expect hub.deliver(older, after: 2s) == :accepted
  expect hub.deliver(Message { ..newer, run: nonce(7) }, after: 2s) == :greeting("east")
  expect hub.deliver(newer, after: 2s) == :accepted
}

test "no neighbor's numbers change the relay's own, or cut it off from the others" {
  var hub = new_hub(), west = new_relay("west", ["hub"], :prc, draw())
  number = each(u64(1 << 63), u64.max_value())
  wild = Message { ..hub.next_from("east", :sec), sequence: number, answered: nonce(number) }
  expect hub.deliver(wild) == :accepted
  sent = hub.advance(start + heartbeat)[1]
  expect sent.sequence == 2
  _ = west.deliver(sent)
  expect hub.deliver(west.advance(start)[0]) == :accepted
}
