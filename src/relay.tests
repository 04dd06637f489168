// What a relay selects and sends, and the helpers that its parts' tests use too.
import ./pace { heartbeat }
import ./testing/fixtures { draw, new_config, nonce, signed, start, to_hub }

fn new_relay(name: Name, neighbors: List<Name>, own_quality: ClockQuality, run: Nonce) -> Relay {
  Relay(new_config(name, neighbors, own_quality, wait_to_restore: 3s), run, start)
}

fn new_hub(own_quality: ClockQuality = :sec) -> Relay {
  var hub = new_relay("hub", ["east", "west"], own_quality, nonce(1000))
  _ = hub.advance(start)
  hub
}

// Returns the next message of a neighbor that has heard the relay.
fn Relay.next_from(self, sender: Name, quality: Quality, trail: Trail = []) -> Message {
  session = @sessions.of(sender)
  Message { ..to_hub(sender, session.sequence + 1, session.challenge, quality), trail }
}

fn Relay.deliver(edit self, sent: Message, after: Duration = 0s) -> Receipt {
  @receive(signed(sent), start + after, draw())
}

// Delivers a message, and returns the qualities that east and west are then sent.
fn Relay.hear(edit self, sender: Name, quality: Quality, trail: Trail = []) -> List<Quality> {
  expect @deliver(@next_from(sender, quality, trail)) == :accepted
  @advance(start).map(sent => sent.quality)
}

// East is the source, at prc, and west is the backup, at ssu-a.
fn settled_hub(own_quality: ClockQuality = :sec) -> Relay {
  var hub = new_hub(own_quality)
  _ = hub.hear("east", :prc)
  _ = hub.hear("west", :ssu_a)
  hub
}

test "the best input is passed on at once, and its sender gets do-not-use" {
  var hub = new_hub()
  expect hub.hear("east", :ssu_b) == [:do_not_use, :ssu_b]
  expect hub.hear("west", :prc) == [:prc, :do_not_use]
  expect hub.hear("east", :ssu_a) == []
  expect hub.selection.source == "west"
}

test "a tie goes to the relay's own clock, and then to the neighbor listed first" {
  var hub = new_hub(:ssu_b)
  expect hub.hear("west", :ssu_b) == []
  expect hub.hear("west", :prc) == [:prc, :do_not_use]
  expect hub.hear("east", :prc) == [:do_not_use, :prc]
}

test "do-not-use is never taken" {
  var hub = new_hub(each(Quality.prc, :ssu_a, :ssu_b, :sec))
  expect hub.hear("east", :do_not_use) == []
}

test "the relay wakes when a hold-off ends, and only then switches" {
  var hub = new_hub()
  _ = hub.hear("east", :prc)
  _ = hub.hear("west", :ssu_a)
  expect hub.hear("east", :sec) == []
  expect hub.next_deadline(start) == start + 500ms
  expect hub.advance(start + 499ms) == []
  expect hub.advance(start + 500ms).map(sent => sent.quality) == [:ssu_a, :do_not_use]
  expect hub.next_deadline(start + 500ms) == start + 500ms + heartbeat
}

test "a shorter trail wins a tie, but not against a better quality" {
  var hub = new_hub()
  _ = hub.hear("east", :ssu_a, ["x", "y"])
  _ = hub.hear("west", :ssu_a, ["y"])
  expect hub.selection.trail == ["west", "y"]
  _ = hub.hear("east", :prc, ["x", "y"])
  expect hub.advance(start + heartbeat).map(sent => sent.trail.join(" "))
    == ["east x y", "east x y"]
}

test "a quality that's held off keeps its trail" {
  var hub = new_hub()
  _ = hub.hear("east", :prc, ["gps"])
  expect hub.hear("east", :sec) == []
  expect hub.selection.trail == ["east", "gps"]
}

test "a clock that came through this relay is left at once, and isn't held" {
  var hub = new_hub()
  _ = hub.hear("east", :prc, ["gps"])
  expect hub.hear("east", each(Quality.all), ["west", "hub", "gps"]) == [:sec, :sec]
  expect hub.hear("east", :sec) == []
}

test "the longest trail that can be passed on is taken, and a full one isn't" {
  var hub = new_hub()
  names = List.filled_by<Name>(max_hops, i => "{i}".pad_start(32, 'n'))
  expect hub.hear("east", :prc, copy names[1..]) == [:do_not_use, :prc]
  sent = hub.advance(start + heartbeat)[1]
  expect sent.trail.size == max_hops and message.decode(sent.encode()) == sent
  expect hub.hear("east", :prc, names) == [:sec, :sec]
}
