// What a relay tells its neighbors, and when, however fast its selection changes.
import ./message { Message, Name, Quality, Trail }
import ./relay { Selection }
import ./testing/fixtures { new_config, signed, start, to_hub }
import ./testing/loopback
import ./testing/scene { on_bits, on_gps, tick, with_scene }
import ./testing/stepped { Stepped }

const neighbors: List<Name> = ["east", "west", "listener"]

// The listener offers no clock. It may be told ten times a second, and of three changes besides.
const max_messages_a_second = 13

type Sender = east | west
type Hops = Int where 0 <= it <= 3
type Rounds = Int where 1 <= it <= 8

table Pause | length: Duration {
  instant   | 0s
  brief     | 1ms
  short     | 20ms
  medium    | 240ms
  nearly    | 999ms
  steady    | 1s
}

// The pause comes before the message.
data Step { pause: Pause, sender: Sender, quality: Quality, hops: Hops }

type Steps = List<Step> where it.size <= 12

// The relay is only woken by a message, or when it has asked to be.
type Watch {
  hub: Stepped,
  now: MonotonicTime,
  sequence: u64 = 0,
  last_told: Map<Name, Message> = Map(),
  behind_since: Map<Name, MonotonicTime> = Map(),
  listener_told_at: List<MonotonicTime> = [],
  changed_at: MonotonicTime = MonotonicTime.distant_past(),
  changes: Int = 0,  // since the selection was last steady for a second
}

fn Watch.is_up_to_date(self, name: Name) -> Bool {
  Selection { source, quality, trail } = @hub.relay.selection
  @last_told.get(name) is some(told)
    and told.trail == trail
    and told.quality == if name == source { Quality.do_not_use } else { quality }
}

fn Watch.wake(edit self) {
  for _, since in @behind_since { expect @now - since <= 250ms }

  before = copy @hub.relay.selection
  for sent in @hub.wake(@now) {
    @last_told[sent.recipient] = sent
    if sent.recipient == "listener" { @listener_told_at.push(@now) }
  }

  behind = neighbors.filter(name => not @is_up_to_date(name))
  @behind_since = Map.of(behind, name => (name, @behind_since.get(name) else @now))
  if @hub.relay.selection != before {
    @changes = if @now - @changed_at >= 1s { 1 } else { @changes + 1 }
    @changed_at = @now
    if @changes <= 3 { expect behind == [] }
  }

  if @hub.relay.selection.source is some(source) {
    expect @last_told[source].quality == :do_not_use
  }

  expect @listener_told_at.count(at => @now - at < 1s) <= max_messages_a_second
}

fn Watch.wait(edit self, time: Duration) {
  until = @now + time
  while @hub.relay.next_deadline(@now) <= until {
    @now = @hub.relay.next_deadline(@now)
    @wake()
  }

  @now = until
}

fn Watch.take_step(edit self, step: Step) {
  @wait(step.pause.length)
  @sequence += 1
  name: Name = step.sender.name
  said = Message {
    ..to_hub(name, @sequence, @last_told[name].challenge, step.quality),
    trail: List.filled_by<Name>(step.hops, i => "far{i}"),
  }

  expect @hub.receive(signed(said), @now) == :accepted
  @wake()
}

test "however the selection changes, neighbors are told in time, and aren't swamped" (
  steps: Steps,
  rounds: Rounds,
) {
  config = new_config("hub", neighbors, hold_off: each(0s, 10ms, 500ms), wait_to_restore: 0s)
  var watch = Watch { hub: Stepped(config, start), now: start }
  watch.wake()
  for _ in 0..rounds {
    for step in steps { watch.take_step(step) }
  }

  watch.wait(2s)
}

test "three changes are told at once, and of many more the latest, but a new source always"
    with loopback {
  with_scene(0s, (edit scene) => {
    trails: List<Trail> = [["x"], ["x", "y"], []]
    for trail in trails {
      scene.gps.say(:prc, trail)
      _ = scene.wait(tick)
      expect scene.bits.was_told(:prc, [Name("gps")] + trail)
      _ = scene.wait(tick)
    }

    for _ in 0..50 {
      scene.gps.say(:do_not_use)
      expect scene.wait(tick) == [on_bits] and scene.bits.was_told(:do_not_use, ["bits"])
      _ = scene.wait(tick)
      scene.gps.say(:prc)
      expect scene.wait(tick) == [on_gps] and scene.gps.was_told(:do_not_use, ["gps"])
      _ = scene.wait(tick)
    }

    expect scene.wait(230ms) == [] and scene.bits.was_told(:prc, ["gps"])
  })
}
