// A hub on a simulated network, and two scripted neighbors that keep to the protocol. Every second,
// gps says prc and bits says ssu-a, until a test has them say something else.
import sim
import tasks
import ./command { Command }
import ./control
import ./message { Message, Name, Quality, Trail, no_nonce }
import ./report { Report }
import ./testing/fixtures { keyring, new_config, opened, signed, to_hub }
import ./testing/loopback { local, logged, port_of, with_relay }
import ./testing/neighbor { Neighbor }

const tick = 10ms

with loopback

type Scene { gps: Neighbor, bits: Neighbor, lines_read: Size = 0 }

// Returns the lines that the hub has logged since the last call.
fn Scene.wait(edit self, time: Duration) -> List<Text> {
  for _ in 0..time.ms() / tick.ms() {
    @gps.take_turn()
    @bits.take_turn()
    sim.sleep(tick)
  }

  @gps.listen()
  @bits.listen()
  lines = logged("hub")
  copy lines[replace(edit @lines_read, lines.size)..]
}

const on_gps = "info: selected source=gps quality=prc hops=1"
const on_bits = "info: selected source=bits quality=ssu-a hops=1"

// The script begins once the hub has been on gps for over two seconds.
fn with_scene(hold_off: Duration, script: fn(edit Scene)) {
  with_new_hub(hold_off, (edit scene) => {
    expect scene.wait(3500ms).last() == on_gps
    script(edit scene)
  })
}

fn with_new_hub(hold_off: Duration, script: fn(edit Scene)) {
  config = new_config("hub", ["gps", "bits"], :sec, hold_off, wait_to_restore: 10s)
  with_relay(config, () => {
    var scene = Scene { gps: Neighbor("gps", :prc), bits: Neighbor("bits", :ssu_a) }
    script(edit scene)
  })
}

test "three changes are told at once, and of many more the latest, but a new source always" {
  with_scene(0s, (edit scene) => {
    trails: List<Trail> = [["x"], ["x", "y"], []]
    for trail in trails {
      scene.gps.say(:prc, trail)
      _ = scene.wait(tick)
      expect scene.bits.was_told(:prc, [Name("gps")] + trail)
      _ = scene.wait(tick)
    }

    for _ in 0..50 {
      scene.gps.say(:do_not_use)
      expect scene.wait(tick) == [on_bits] and scene.bits.was_told(:do_not_use, ["bits"])
      _ = scene.wait(tick)
      scene.gps.say(:prc)
      expect scene.wait(tick) == [on_gps] and scene.gps.was_told(:do_not_use, ["gps"])
      _ = scene.wait(tick)
    }

    expect scene.wait(230ms) == [] and scene.bits.was_told(:prc, ["gps"])
  })
}

const gps_failed = "warn: input failed neighbor=gps"
const gps_glitched = "warn: input glitched neighbor=gps"
const gps_waiting = "info: input waiting to restore neighbor=gps"

test "an input whose messages are held up fails, and recovers when they no longer are" {
  with_scene(500ms, (edit scene) => {
    _ = scene.wait(100ms * each(0, 4, 6, 11, 15, 19, 24))
    scene.gps.is_held_up = true
    first_delay = each(1s, 2s, 4s)
    first_silence = Clock.monotonic() + first_delay - (scene.gps.due_at - 1s)
    var lines = scene.wait(first_delay)
    for at_ms in first_delay.ms()..30_000 by 4000 {
      scene.gps.let_one_through()
      lines += scene.wait(1ms * min(4000, 30_000 - at_ms))
    }

    if first_silence >= 5s { expect lines.remove(0) == gps_glitched }
    expect lines.filter(line => not line.contains("greeted")) == [gps_failed, on_bits]
    scene.gps.held.clear()
    scene.gps.is_held_up = false
    expect scene.wait(3s).has(gps_waiting)
  })
}

test "an input that can't hear the hub for ten seconds goes on as usual, whenever that begins" {
  with_scene(500ms, (edit scene) => {
    _ = scene.wait(300ms * each(0..20))
    scene.gps.is_deaf = true
    expect scene.wait(10s) == []
    scene.gps.is_deaf = false
    expect scene.wait(20s) == []
  })
}

fn give(command: Command) -> Report { control.send("hub", local(port_of("hub")), keyring, command) }

const gps_restored = "info: input restored neighbor=gps"

// Has gps fail for a second, and returns half a second into its wait, which is then made a day
// long.
fn Scene.begin_long_wait(edit self) {
  @gps.say(:failed)
  expect @wait(1s) == [gps_failed, on_bits]
  @gps.say(:prc)
  expect @wait(500ms) == [gps_waiting]
  expect give(:wait_to_restore(24h)).inputs[0].wait_left == 86_400
}

test "a longer wait can be taken back, as far as the time that it began with" {
  with_scene(500ms, (edit scene) => {
    scene.begin_long_wait()
    expect give(:wait_to_restore(3s)).inputs[0].wait_left == 10
    expect scene.wait(9490ms).all(line => line.starts_with("info: command"))
    expect scene.wait(20ms) == [gps_restored, on_gps]
  })
}

test "if that time is past, the input is restored at once" {
  with_scene(500ms, (edit scene) => {
    scene.begin_long_wait()
    expect scene.wait(11_500ms).all(line => line.starts_with("info: command"))
    report = give(:wait_to_restore(10s))
    expect report.inputs[0].state == :working and report.source == "gps"
    expect scene.wait(tick)[1..] == [gps_restored, on_gps]
  })
}

test "each fault that's waited out is logged, up to ten a second, and one that isn't is no glitch" {
  with_scene(500ms, (edit scene) => {
    for _ in 0..10 {
      for _ in 0..2 {
        scene.gps.say(:failed)
        expect scene.wait(200ms) == []
      }

      scene.gps.say(:prc)
      expect scene.wait(100ms) == [gps_glitched]
    }

    var lines = scene.wait(2s)
    for _ in 0..50 {
      for quality in [Quality.failed, :prc, :failed, :prc] { scene.gps.say(quality) }
      lines += scene.wait(tick)
    }

    expect lines == List.filled<Text>(10, gps_glitched)
    scene.gps.say(:failed)
    expect scene.wait(2s).sorted()
      == [on_bits, gps_failed, "warn: input glitched more neighbor=gps count=90"]
    scene.gps.say(:prc)
    expect scene.wait(2s) == [gps_waiting]
  })
}

test "so is a silence that's waited out, even if a reported fault follows it" {
  with_scene(500ms, (edit scene) => {
    (silence, glitches) = each((4990ms, 0), (5s, 1), (5490ms, 1))
    scene.gps.say(:prc)
    scene.gps.due_at = MonotonicTime.distant_future()
    expect scene.wait(silence) == []
    if silence >= 5s and each(false, true) { scene.gps.say(:failed) }
    scene.gps.say(:prc)
    expect scene.wait(2s) == List.filled<Text>(glitches, gps_glitched)
  })
}

test "a neighbor that's down at the start is logged after five seconds, and again when it's heard" {
  with_new_hub(500ms, (edit scene) => {
    // Bits is selected between two heartbeats, so none of them falls at five seconds.
    scene.gps.due_at = Clock.monotonic() + 15s
    scene.bits.due_at = Clock.monotonic() + 300ms
    expect scene.wait(4990ms) == ["info: selected own clock quality=sec", on_bits]
    expect scene.wait(20ms) == ["warn: input unheard neighbor=gps"]
    expect scene.wait(9990ms) == []
    expect scene.wait(tick) == ["info: input heard neighbor=gps", on_gps]
    expect scene.wait(10s) == []
  })
}
