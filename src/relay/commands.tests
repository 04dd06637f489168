import ../testing/fixtures { start }
import ../testing/stepped { ended_forces }

// Carries out a command, and returns the qualities that east and west are then sent.
fn Relay.obey(edit self, command: Command) -> List<Quality> {
  @carry_out(command, start)
  @advance(start).map(sent => sent.quality)
}

// Returns the qualities that east and west are sent of a change that wasn't told at once.
fn Relay.catch_up(edit self) -> List<Quality> {
  expect @next_deadline(start) == start + 100ms
  @advance(start + 100ms).map(sent => sent.quality)
}

test "a lockout and its end count at once, and either can be asked for twice" {
  var hub = settled_hub()
  expect hub.obey(:lockout("east")) == [:ssu_a, :do_not_use]
  expect hub.obey(:lockout("east")) == []
  expect hub.report(start).inputs.map(each => each.locked_out) == [true, false]
  expect hub.obey(:lockout("west")) == [:sec, :sec]
  expect hub.obey(:unlock("east")) == [:do_not_use]  // This is the fourth change.
  expect hub.obey(:unlock("east")) == []
  expect hub.catch_up() == [:do_not_use, :prc]
}

test "a locked-out input is still heard, and unlocking it doesn't end its wait" {
  var hub = new_hub()
  _ = hub.obey(:lockout("east"))
  expect hub.hear("east", :prc) == []
  _ = hub.deliver(hub.next_from("east", :prc), after: 10s)
  hub.carry_out(:unlock("east"), start + 10s)
  expect hub.report(start + 13s - 1us).source is none
  expect hub.report(start + 13s).source == "east"
}

test "status changes nothing, and nor does a command for an unknown neighbor" {
  var hub = settled_hub()
  before = copy hub
  hub.carry_out(:status, start)
  for command in [Command.lockout("north"), :unlock("north"), :force("north"), :force("hub")] {
    expect hub.carry_out(command, start) fails :unknown_neighbor
  }

  expect hub == before
}

test "a force beats any better clock, until it's replaced or released" {
  var hub = settled_hub()
  expect hub.obey(:force("west")) == [:ssu_a, :do_not_use]
  expect hub.obey(:force("west")) == [] and hub.report(start).forced == "west"
  expect hub.obey(:force("east")) == [:do_not_use, :prc]
  _ = hub.obey(:force("west"))
  expect hub.obey(:release) == [:do_not_use]  // This is the fifth change.
  expect hub.obey(:release) == [] and ended_forces(edit hub, start) == []
  expect hub.catch_up() == [:do_not_use, :prc]
}

test "a force beats the relay's own clock" {
  var hub = settled_hub(:prc)
  expect hub.obey(:force("west")) == [:ssu_a, :do_not_use]
}

test "a force is refused with the first reason that fits" {
  var hub = new_hub()
  expect hub.carry_out(:force("east"), start) fails :unheard
  _ = hub.hear("east", :do_not_use)
  expect hub.carry_out(:force("east"), start) fails :do_not_use
  expect hub.carry_out(:force("east"), start + 10s) fails :failed
  _ = hub.deliver(hub.next_from("east", :do_not_use), after: 10s)
  expect hub.carry_out(:force("east"), start + 10s) fails :restoring
  for name in ["east", "west"] {
    hub.carry_out(:lockout(name), start + 10s)
    expect hub.carry_out(:force(name), start + 10s) fails :locked_out
  }
}

test "a clock that came through this relay can't be forced, and ends a force at once" {
  var hub = settled_hub()
  _ = hub.obey(:force("west"))
  expect hub.hear("west", :prc, ["hub", "east"]) == [:do_not_use, :prc]
  expect ended_forces(edit hub, start) == ["west"]
  expect hub.carry_out(:force("west"), start) fails :do_not_use
}

test "a force that lapses while the relay sleeps is over, though the input is good again" {
  var hub = settled_hub()
  _ = hub.obey(:force("west"))
  _ = hub.hear("west", :do_not_use)
  expect hub.report(start + 499ms).forced == "west" and hub.report(start + 500ms).forced is none
  _ = hub.deliver(hub.next_from("west", :ssu_a), after: 500ms)
  _ = hub.advance(start + 500ms)
  expect hub.selection.source == "east" and ended_forces(edit hub, start + 500ms) == ["west"]
}

test "unlocking an input doesn't bring back its force" {
  var hub = settled_hub()
  for command in [Command.force("west"), :lockout("west"), :unlock("west")] {
    hub.carry_out(command, start)
  }

  expect hub.report(start).forced is none and ended_forces(edit hub, start) == ["west"]
}

test "a shorter hold-off ends a force at once, and a longer one doesn't bring it back" {
  var hub = settled_hub()
  _ = hub.obey(:force("west"))
  expect hub.hear("west", each(Quality.do_not_use, :failed)) == []
  hub.carry_out(:hold_off(0s), start)
  expect hub.report(start).forced is none
  expect hub.obey(:hold_off(1h)) == [:do_not_use, :prc]
    and ended_forces(edit hub, start) == ["west"]
}

test "a clock that came through this relay is left at once, however long the hold-off is set" {
  var hub = settled_hub()
  expect hub.obey(:hold_off(24h)) == []
  expect hub.hear("east", :prc, ["hub"]) == [:ssu_a, :do_not_use]
  expect hub.obey(:hold_off(24h)) == []
}
