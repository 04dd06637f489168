// Links on which messages are held up, or are lost in one direction.
import ./testing/loopback
import ./testing/scene { gps_failed, gps_glitched, gps_waiting, on_bits, with_scene }

with loopback

test "an input whose messages are held up fails, and recovers when they no longer are" {
  with_scene(500ms, (edit scene) => {
    _ = scene.wait(100ms * each(0, 4, 6, 11, 15, 19, 24))
    scene.gps.is_held_up = true
    first_delay = each(1s, 2s, 4s)
    first_silence = Clock.monotonic() + first_delay - (scene.gps.due_at - 1s)
    var lines = scene.wait(first_delay)
    for at_ms in first_delay.ms()..30_000 by 4000 {
      scene.gps.let_one_through()
      lines += scene.wait(1ms * min(4000, 30_000 - at_ms))
    }

    if first_silence >= 5s { expect lines.remove(0) == gps_glitched }
    expect lines.filter(line => not line.contains("greeted")) == [gps_failed, on_bits]
    scene.gps.held.clear()
    scene.gps.is_held_up = false
    expect scene.wait(3s).has(gps_waiting)
  })
}

test "an input that can't hear the hub for ten seconds goes on as usual, whenever that begins" {
  with_scene(500ms, (edit scene) => {
    _ = scene.wait(300ms * each(0..20))
    scene.gps.is_deaf = true
    expect scene.wait(10s) == []
    scene.gps.is_deaf = false
    expect scene.wait(20s) == []
  })
}
