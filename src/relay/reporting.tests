import json
import ../message { no_nonce }
import ../testing/fixtures { draw, new_config, nonce, previous_keyring, start }

test "a report has the selection, and each input in the listed order" {
  var hub = new_hub()
  expect json.encode(hub.report(start)).starts_with(
    `{"name":"hub","source":null,"quality":"sec","hops":0,"forced":null,`
      + `"hold_off_ms":500,"wait_to_restore_ms":3000,"inputs":[`
  )

  _ = hub.hear("west", :ssu_a, ["gps"])
  expect json.encode(hub.report(start))
    == [
      `{"name":"hub","source":"west","quality":"ssu-a","hops":2,"forced":null,`,
      `"hold_off_ms":500,"wait_to_restore_ms":3000,"inputs":[`,
      `{"neighbor":"east","state":"unheard","quality":null,"key":null,`,
      `"locked_out":false,"wait_left":0},`,
      `{"neighbor":"west","state":"working","quality":"ssu-a","key":"current",`,
      `"locked_out":false,"wait_left":0}]}`,
    ].join("")
}

test "a report has the timers in milliseconds, rounded up, however long they are" {
  (time, ms) = each(
    (0s, 0),
    (1us, 1),
    (1ms, 1),
    (1001us, 2),
    (100 * 24h, 8_640_000_000),
    (1us * (1 << 60), 1_152_921_504_606_847),
  )
  config = new_config("hub", [], hold_off: time, wait_to_restore: time)
  report = Relay(config, draw(), start).report(start)
  expect report.hold_off_ms == u64(ms) and report.wait_to_restore_ms == u64(ms)
}

test "a report has what an input last said, even if that's held off or its trail is bad" {
  var hub = new_hub()
  said = each(Quality.all)
  _ = hub.hear("east", :prc)
  _ = hub.hear("east", said, if each(false, true) { ["hub"] } else { [] })
  east = hub.report(start).inputs[0]
  expect east.state == :working and east.quality == said
}

test "a report has the key of the last accepted message, and nothing of a greeting or a replay" {
  var hub = new_hub()
  first = hub.next_from("east", :prc)
  greeting = Message { ..first, run: nonce(7), acknowledged: no_nonce, quality: :sec }
  _ = hub.deliver(greeting)
  expect hub.report(start) == new_hub().report(start)

  _ = hub.receive(previous_keyring.sign(first.encode()), start, draw())
  _ = hub.deliver(greeting)
  expect hub.deliver(first) fails :replayed
  expect hub.report(start).inputs[0]
    is InputReport { key: some(:previous), quality: some(:prc), .. }

  _ = hub.hear("east", :prc)
  expect hub.report(start).inputs[0].key == :current
}

test "the wait that's left is rounded up, and is 0 unless the input is restoring" {
  var hub = new_hub()
  _ = hub.hear("east", :prc)
  _ = hub.deliver(hub.next_from("east", :prc), after: 10s)
  for (after, state, wait_left) in [
    (10s, input.State.restoring, 3),
    (11s - 1us, input.State.restoring, 3),
    (11s, input.State.restoring, 2),
    (13s - 1us, input.State.restoring, 1),
    (13s, input.State.working, 0),
    (16s, input.State.failed, 0),
  ] {
    east = hub.report(start + after).inputs[0]
    expect east.state == state and east.wait_left == u64(wait_left)
  }

  _ = hub.deliver(hub.next_from("east", :failed), after: 11s)
  expect hub.report(start + 11s).inputs[0] is InputReport { state: :failed, wait_left: 0, .. }
}

test "events come with each cause before its effect, whatever order they were noticed in" {
  var hub = settled_hub()
  hub.carry_out(:force("west"), start)
  _ = hub.advance(start)
  _ = hub.hear("west", :failed)
  _ = hub.take_events(start)

  // The relay sleeps through west's failure, and wakes in east's hold-off.
  now = start + 5200ms
  expect hub.deliver(hub.next_from("east", :prc), after: now - start) == :accepted
  _ = hub.advance(now)
  expect hub.take_events(now)
    == [:glitched("east"), :failed("west"), :force_ended("west"), :selected(hub.selection)]
  expect hub.take_events(now) == []
}
