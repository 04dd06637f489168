import json
import ./message { no_nonce }
import ./pace { heartbeat }
import ./testing/fixtures {
  draw, new_config, nonce, previous_keyring, signed, start, to_hub, wrong_keyring,
}
import ./testing/stepped { ended_forces }

fn new_relay(name: Name, neighbors: List<Name>, own_quality: ClockQuality, run: Nonce) -> Relay {
  Relay(new_config(name, neighbors, own_quality, wait_to_restore: 3s), run, start)
}

fn new_hub(own_quality: ClockQuality = :sec) -> Relay {
  var hub = new_relay("hub", ["east", "west"], own_quality, nonce(1000))
  _ = hub.advance(start)
  hub
}

// Returns the next message of a neighbor that has heard the relay.
fn Relay.next_from(self, sender: Name, quality: Quality, trail: Trail = []) -> Message {
  session = @sessions.of(sender)
  Message { ..to_hub(sender, session.sequence + 1, session.challenge, quality), trail }
}

fn Relay.deliver(edit self, sent: Message, after: Duration = 0s) -> Receipt {
  @receive(signed(sent), start + after, draw())
}

// Delivers a message, and returns the qualities that east and west are then sent.
fn Relay.hear(edit self, sender: Name, quality: Quality, trail: Trail = []) -> List<Quality> {
  expect @deliver(@next_from(sender, quality, trail)) == :accepted
  @advance(start).map(sent => sent.quality)
}

test "the best input is passed on at once, and its sender gets do-not-use" {
  var hub = new_hub()
  expect hub.hear("east", :ssu_b) == [:do_not_use, :ssu_b]
  expect hub.hear("west", :prc) == [:prc, :do_not_use]
  expect hub.hear("east", :ssu_a) == []
  expect hub.selection.source == "west"
}

test "a tie goes to the relay's own clock, and then to the neighbor listed first" {
  var hub = new_hub(:ssu_b)
  expect hub.hear("west", :ssu_b) == []
  expect hub.hear("west", :prc) == [:prc, :do_not_use]
  expect hub.hear("east", :prc) == [:do_not_use, :prc]
}

test "do-not-use is never taken" {
  var hub = new_hub(each(Quality.prc, :ssu_a, :ssu_b, :sec))
  expect hub.hear("east", :do_not_use) == []
}

test "a message under an unknown key changes nothing" (quality: Quality) {
  var hub = new_hub()
  expect hub.receive(
    wrong_keyring.sign(hub.next_from("east", quality).encode()),
    start,
    draw(),
  ) fails :bad_tag
  expect hub == new_hub()
}

test "the relay wakes when a hold-off ends, and only then switches" {
  var hub = new_hub()
  _ = hub.hear("east", :prc)
  _ = hub.hear("west", :ssu_a)
  expect hub.hear("east", :sec) == []
  expect hub.next_deadline(start) == start + 500ms
  expect hub.advance(start + 499ms) == []
  expect hub.advance(start + 500ms).map(sent => sent.quality) == [:ssu_a, :do_not_use]
  expect hub.next_deadline(start + 500ms) == start + 500ms + heartbeat
}

test "a shorter trail wins a tie, but not against a better quality" {
  var hub = new_hub()
  _ = hub.hear("east", :ssu_a, ["x", "y"])
  _ = hub.hear("west", :ssu_a, ["y"])
  expect hub.selection.trail == ["west", "y"]
  _ = hub.hear("east", :prc, ["x", "y"])
  expect hub.advance(start + heartbeat).map(sent => sent.trail.join(" "))
    == ["east x y", "east x y"]
}

test "a quality that's held off keeps its trail" {
  var hub = new_hub()
  _ = hub.hear("east", :prc, ["gps"])
  expect hub.hear("east", :sec) == []
  expect hub.selection.trail == ["east", "gps"]
}

test "a clock that came through this relay is left at once, and isn't held" {
  var hub = new_hub()
  _ = hub.hear("east", :prc, ["gps"])
  expect hub.hear("east", each(Quality.all), ["west", "hub", "gps"]) == [:sec, :sec]
  expect hub.hear("east", :sec) == []
}

test "the longest trail that can be passed on is taken, and a full one isn't" {
  var hub = new_hub()
  names = List.filled_by<Name>(max_hops, i => "{i}".pad_start(32, 'n'))
  expect hub.hear("east", :prc, copy names[1..]) == [:do_not_use, :prc]
  sent = hub.advance(start + heartbeat)[1]
  expect sent.trail.size == max_hops and message.decode(sent.encode()) == sent
  expect hub.hear("east", :prc, names) == [:sec, :sec]
}

test "a copy of a message, or one that was overtaken, is rejected" {
  var hub = new_hub()
  first = hub.next_from("east", :prc)
  second = Message { ..first, sequence: 2, quality: :sec }
  expect hub.deliver(second) == :accepted
  expect hub.deliver(second) fails :replayed
  expect hub.deliver(first) fails :replayed
}

test "a recording from before a restart is only answered, and only to its sender" {
  var hub = new_hub()
  acknowledged = each(no_nonce, nonce(999), nonce(1001))
  recording = Message { ..hub.next_from("west", :prc), acknowledged }
  expect hub.deliver(recording) == :greeting("west")
  expect hub.advance(start).map(sent => (sent.recipient, sent.answered))
    == [("west", recording.challenge)]
  expect hub.selection.source is none and hub.advance(start) == []
}

test "a greeting's challenge is still answered after a message has been accepted" {
  var hub = settled_hub()
  (x, y) = (nonce(8), nonce(9))
  greeting = Message { ..to_hub("east", 1, no_nonce, :prc), run: nonce(7), challenge: x }
  expect hub.deliver(greeting) == :greeting("east")
  expect hub.advance(start).map(sent => (sent.recipient, sent.answered)) == [("east", x)]
  expect hub.deliver(Message { ..hub.next_from("east", :prc), challenge: y }) == :accepted
  next = hub.advance(start + heartbeat)[0]
  expect (next.recipient, next.acknowledged, next.answered) == ("east", y, x)
}

test "a neighbor that restarts with lower numbers is heard again after one heartbeat" {
  var hub = new_hub(), east = new_relay("east", ["hub"], :prc, draw())
  _ = hub.deliver(Message { ..hub.next_from("east", :sec), sequence: 5000 })
  expect hub.deliver(east.advance(start)[0]) == :greeting("east")
  expect east.deliver(hub.advance(start)[0]) == :accepted
  expect hub.deliver(east.advance(start + heartbeat)[0]) == :accepted
}

test "a run that's let in is heard before it learns the new challenge, and no other run is" {
  var hub = new_hub()
  first = hub.next_from("east", :prc)
  expect hub.deliver(first) == :accepted
  expect hub.deliver(Message { ..first, sequence: 2 }) == :accepted
  expect hub.deliver(Message { ..first, sequence: 3, run: nonce(7) }) == :greeting("east")
}

test "a challenge is good for 16 seconds, whether it's used or not, and whatever is drawn since" {
  var hub = new_hub()
  if each(false, true) { _ = hub.hear("east", :prc) }
  first = hub.next_from("east", :prc)
  if each(false, true) { expect hub.deliver(first) == :accepted }
  for seconds in 2..16 by 2 { expect hub.renew_challenge(start + 1s * seconds, draw()) }
  late = Message { ..first, sequence: 8, run: each(first.run, nonce(7)) }
  expect hub.deliver(late, after: 16s) == :greeting("east")
  expect hub.deliver(Message { ..first, sequence: 9 }, after: 16s - 1us) == :accepted
}

test "a run that's let in uses up every challenge so far, and may go on echoing any of them" {
  var hub = new_hub()
  older = hub.next_from("east", :prc)
  expect hub.renew_challenge(start + 2s, draw())
  newer = Message { ..hub.next_from("east", :prc), sequence: 2 }
  expect hub.deliver(older, after: 2s) == :accepted
  expect hub.deliver(Message { ..newer, run: nonce(7) }, after: 2s) == :greeting("east")
  expect hub.deliver(newer, after: 2s) == :accepted
}

test "no neighbor's numbers change the relay's own, or cut it off from the others" {
  var hub = new_hub(), west = new_relay("west", ["hub"], :prc, draw())
  number = each(u64(1 << 63), u64.max_value())
  wild = Message { ..hub.next_from("east", :sec), sequence: number, answered: nonce(number) }
  expect hub.deliver(wild) == :accepted
  sent = hub.advance(start + heartbeat)[1]
  expect sent.sequence == 2
  _ = west.deliver(sent)
  expect hub.deliver(west.advance(start)[0]) == :accepted
}

// ## What an operator sees and does

test "a report has the selection, and each input in the listed order" {
  var hub = new_hub()
  expect json.encode(hub.report(start)).starts_with(
    `{"name":"hub","source":null,"quality":"sec","hops":0,"forced":null,`
      + `"hold_off_ms":500,"wait_to_restore_ms":3000,"inputs":[`
  )

  _ = hub.hear("west", :ssu_a, ["gps"])
  expect json.encode(hub.report(start))
    == [
      `{"name":"hub","source":"west","quality":"ssu-a","hops":2,"forced":null,`,
      `"hold_off_ms":500,"wait_to_restore_ms":3000,"inputs":[`,
      `{"neighbor":"east","state":"unheard","quality":null,"key":null,`,
      `"locked_out":false,"wait_left":0},`,
      `{"neighbor":"west","state":"working","quality":"ssu-a","key":"current",`,
      `"locked_out":false,"wait_left":0}]}`,
    ].join("")
}

test "a report has the timers in milliseconds, rounded up, however long they are" {
  (time, ms) = each(
    (0s, 0),
    (1us, 1),
    (1ms, 1),
    (1001us, 2),
    (100 * 24h, 8_640_000_000),
    (1us * (1 << 60), 1_152_921_504_606_847),
  )
  config = new_config("hub", [], hold_off: time, wait_to_restore: time)
  report = Relay(config, draw(), start).report(start)
  expect report.hold_off_ms == u64(ms) and report.wait_to_restore_ms == u64(ms)
}

test "a report has what an input last said, even if that's held off or its trail is bad" {
  var hub = new_hub()
  said = each(Quality.all)
  _ = hub.hear("east", :prc)
  _ = hub.hear("east", said, if each(false, true) { ["hub"] } else { [] })
  east = hub.report(start).inputs[0]
  expect east.state == :working and east.quality == said
}

test "a report has the key of the last accepted message, and nothing of a greeting or a replay" {
  var hub = new_hub()
  first = hub.next_from("east", :prc)
  greeting = Message { ..first, run: nonce(7), acknowledged: no_nonce, quality: :sec }
  _ = hub.deliver(greeting)
  expect hub.report(start) == new_hub().report(start)

  _ = hub.receive(previous_keyring.sign(first.encode()), start, draw())
  _ = hub.deliver(greeting)
  expect hub.deliver(first) fails :replayed
  expect hub.report(start).inputs[0]
    is InputReport { key: some(:previous), quality: some(:prc), .. }

  _ = hub.hear("east", :prc)
  expect hub.report(start).inputs[0].key == :current
}

test "the wait that's left is rounded up, and is 0 unless the input is restoring" {
  var hub = new_hub()
  _ = hub.hear("east", :prc)
  _ = hub.deliver(hub.next_from("east", :prc), after: 10s)
  for (after, state, wait_left) in [
    (10s, input.State.restoring, 3),
    (11s - 1us, input.State.restoring, 3),
    (11s, input.State.restoring, 2),
    (13s - 1us, input.State.restoring, 1),
    (13s, input.State.working, 0),
    (16s, input.State.failed, 0),
  ] {
    east = hub.report(start + after).inputs[0]
    expect east.state == state and east.wait_left == u64(wait_left)
  }

  _ = hub.deliver(hub.next_from("east", :failed), after: 11s)
  expect hub.report(start + 11s).inputs[0] is InputReport { state: :failed, wait_left: 0, .. }
}

// Carries out a command, and returns the qualities that east and west are then sent.
fn Relay.obey(edit self, command: Command) -> List<Quality> {
  @carry_out(command, start)
  @advance(start).map(sent => sent.quality)
}

// Returns the qualities that east and west are sent of a change that wasn't told at once.
fn Relay.catch_up(edit self) -> List<Quality> {
  expect @next_deadline(start) == start + 100ms
  @advance(start + 100ms).map(sent => sent.quality)
}

// East is the source, at prc, and west is the backup, at ssu-a.
fn settled_hub(own_quality: ClockQuality = :sec) -> Relay {
  var hub = new_hub(own_quality)
  _ = hub.hear("east", :prc)
  _ = hub.hear("west", :ssu_a)
  hub
}

test "a lockout and its end count at once, and either can be asked for twice" {
  var hub = settled_hub()
  expect hub.obey(:lockout("east")) == [:ssu_a, :do_not_use]
  expect hub.obey(:lockout("east")) == []
  expect hub.report(start).inputs.map(each => each.locked_out) == [true, false]
  expect hub.obey(:lockout("west")) == [:sec, :sec]
  expect hub.obey(:unlock("east")) == [:do_not_use]  // This is the fourth change.
  expect hub.obey(:unlock("east")) == []
  expect hub.catch_up() == [:do_not_use, :prc]
}

test "a locked-out input is still heard, and unlocking it doesn't end its wait" {
  var hub = new_hub()
  _ = hub.obey(:lockout("east"))
  expect hub.hear("east", :prc) == []
  _ = hub.deliver(hub.next_from("east", :prc), after: 10s)
  hub.carry_out(:unlock("east"), start + 10s)
  expect hub.report(start + 13s - 1us).source is none
  expect hub.report(start + 13s).source == "east"
}

test "status changes nothing, and nor does a command for an unknown neighbor" {
  var hub = settled_hub()
  before = copy hub
  hub.carry_out(:status, start)
  for command in [Command.lockout("north"), :unlock("north"), :force("north"), :force("hub")] {
    expect hub.carry_out(command, start) fails :unknown_neighbor
  }

  expect hub == before
}

test "a force beats any better clock, until it's replaced or released" {
  var hub = settled_hub()
  expect hub.obey(:force("west")) == [:ssu_a, :do_not_use]
  expect hub.obey(:force("west")) == [] and hub.report(start).forced == "west"
  expect hub.obey(:force("east")) == [:do_not_use, :prc]
  _ = hub.obey(:force("west"))
  expect hub.obey(:release) == [:do_not_use]  // This is the fifth change.
  expect hub.obey(:release) == [] and ended_forces(edit hub, start) == []
  expect hub.catch_up() == [:do_not_use, :prc]
}

test "a force beats the relay's own clock" {
  var hub = settled_hub(:prc)
  expect hub.obey(:force("west")) == [:ssu_a, :do_not_use]
}

test "a force is refused with the first reason that fits" {
  var hub = new_hub()
  expect hub.carry_out(:force("east"), start) fails :unheard
  _ = hub.hear("east", :do_not_use)
  expect hub.carry_out(:force("east"), start) fails :do_not_use
  expect hub.carry_out(:force("east"), start + 10s) fails :failed
  _ = hub.deliver(hub.next_from("east", :do_not_use), after: 10s)
  expect hub.carry_out(:force("east"), start + 10s) fails :restoring
  for name in ["east", "west"] {
    hub.carry_out(:lockout(name), start + 10s)
    expect hub.carry_out(:force(name), start + 10s) fails :locked_out
  }
}

test "a clock that came through this relay can't be forced, and ends a force at once" {
  var hub = settled_hub()
  _ = hub.obey(:force("west"))
  expect hub.hear("west", :prc, ["hub", "east"]) == [:do_not_use, :prc]
  expect ended_forces(edit hub, start) == ["west"]
  expect hub.carry_out(:force("west"), start) fails :do_not_use
}

test "a force that lapses while the relay sleeps is over, though the input is good again" {
  var hub = settled_hub()
  _ = hub.obey(:force("west"))
  _ = hub.hear("west", :do_not_use)
  expect hub.report(start + 499ms).forced == "west" and hub.report(start + 500ms).forced is none
  _ = hub.deliver(hub.next_from("west", :ssu_a), after: 500ms)
  _ = hub.advance(start + 500ms)
  expect hub.selection.source == "east" and ended_forces(edit hub, start + 500ms) == ["west"]
}

test "unlocking an input doesn't bring back its force" {
  var hub = settled_hub()
  for command in [Command.force("west"), :lockout("west"), :unlock("west")] {
    hub.carry_out(command, start)
  }

  expect hub.report(start).forced is none and ended_forces(edit hub, start) == ["west"]
}

test "a shorter hold-off ends a force at once, and a longer one doesn't bring it back" {
  var hub = settled_hub()
  _ = hub.obey(:force("west"))
  expect hub.hear("west", each(Quality.do_not_use, :failed)) == []
  hub.carry_out(:hold_off(0s), start)
  expect hub.report(start).forced is none
  expect hub.obey(:hold_off(1h)) == [:do_not_use, :prc]
    and ended_forces(edit hub, start) == ["west"]
}

test "a clock that came through this relay is left at once, however long the hold-off is set" {
  var hub = settled_hub()
  expect hub.obey(:hold_off(24h)) == []
  expect hub.hear("east", :prc, ["hub"]) == [:ssu_a, :do_not_use]
  expect hub.obey(:hold_off(24h)) == []
}

test "events come with each cause before its effect, whatever order they were noticed in" {
  var hub = settled_hub()
  _ = hub.obey(:force("west"))
  _ = hub.hear("west", :failed)
  _ = hub.take_events(start)

  // The relay sleeps through west's failure, and wakes in east's hold-off.
  now = start + 5200ms
  expect hub.deliver(hub.next_from("east", :prc), after: now - start) == :accepted
  _ = hub.advance(now)
  expect hub.take_events(now)
    == [:glitched("east"), :failed("west"), :force_ended("west"), :selected(hub.selection)]
  expect hub.take_events(now) == []
}
