// What the log says of an input that glitches, or that's unheard.
import ./message { Quality }
import ./testing/loopback
import ./testing/scene {
  gps_failed, gps_glitched, gps_waiting, on_bits, on_gps, tick, with_new_hub, with_scene,
}

with loopback

test "each fault that's waited out is logged, up to ten a second, and one that isn't is no glitch" {
  with_scene(500ms, (edit scene) => {
    for _ in 0..10 {
      for _ in 0..2 {
        scene.gps.say(:failed)
        expect scene.wait(200ms) == []
      }

      scene.gps.say(:prc)
      expect scene.wait(100ms) == [gps_glitched]
    }

    var lines = scene.wait(2s)
    for _ in 0..50 {
      for quality in [Quality.failed, :prc, :failed, :prc] { scene.gps.say(quality) }
      lines += scene.wait(tick)
    }

    expect lines == List.filled<Text>(10, gps_glitched)
    scene.gps.say(:failed)
    expect scene.wait(2s).sorted()
      == [on_bits, gps_failed, "warn: input glitched more neighbor=gps count=90"]
    scene.gps.say(:prc)
    expect scene.wait(2s) == [gps_waiting]
  })
}

test "so is a silence that's waited out, even if a reported fault follows it" {
  with_scene(500ms, (edit scene) => {
    (silence, glitches) = each((4990ms, 0), (5s, 1), (5490ms, 1))
    scene.gps.say(:prc)
    scene.gps.due_at = MonotonicTime.distant_future()
    expect scene.wait(silence) == []
    if silence >= 5s and each(false, true) { scene.gps.say(:failed) }
    scene.gps.say(:prc)
    expect scene.wait(2s) == List.filled<Text>(glitches, gps_glitched)
  })
}

test "a neighbor that's down at the start is logged after five seconds, and again when it's heard" {
  with_new_hub(500ms, (edit scene) => {
    // Bits is selected between two heartbeats, so none of them falls at five seconds.
    scene.gps.due_at = Clock.monotonic() + 15s
    scene.bits.due_at = Clock.monotonic() + 300ms
    expect scene.wait(4990ms) == ["info: selected own clock quality=sec", on_bits]
    expect scene.wait(20ms) == ["warn: input unheard neighbor=gps"]
    expect scene.wait(9990ms) == []
    expect scene.wait(tick) == ["info: input heard neighbor=gps", on_gps]
    expect scene.wait(10s) == []
  })
}
