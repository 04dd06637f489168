// How a running relay's hold-off and wait-to-restore move its selection. input.tests has the timers
// of one input by itself.
import ./testing/loopback
import ./testing/scene {
  Scene, give, gps_failed, gps_restored, gps_waiting, on_bits, on_gps, tick, with_scene,
}

with loopback

// Has gps fail for a second, and returns half a second into its wait, which is then made a day
// long.
fn Scene.begin_long_wait(edit self) {
  @gps.say(:failed)
  expect @wait(1s) == [gps_failed, on_bits]
  @gps.say(:prc)
  expect @wait(500ms) == [gps_waiting]
  expect give(:wait_to_restore(24h)).inputs[0].wait_left == 86_400
}

test "a longer wait can be taken back, as far as the time that it began with" {
  with_scene(500ms, (edit scene) => {
    scene.begin_long_wait()
    expect give(:wait_to_restore(3s)).inputs[0].wait_left == 10
    expect scene.wait(9490ms).all(line => line.starts_with("info: command"))
    expect scene.wait(20ms) == [gps_restored, on_gps]
  })
}

test "if that time is past, the input is restored at once" {
  with_scene(500ms, (edit scene) => {
    scene.begin_long_wait()
    expect scene.wait(11_500ms).all(line => line.starts_with("info: command"))
    report = give(:wait_to_restore(10s))
    expect report.inputs[0].state == :working and report.source == "gps"
    expect scene.wait(tick)[1..] == [gps_restored, on_gps]
  })
}

// Nothing is logged for that long, and then just these lines, to within a tick either way.
fn Scene.expect_after(edit self, time: Duration, lines: List<Text>) {
  expect @wait(time - tick) == []
  expect @wait(2 * tick) == lines
}

test "nothing damps an input that keeps withdrawing its clock" {
  with_scene(500ms, (edit scene) => {
    for _ in 0..5 {
      scene.gps.say(:do_not_use)
      scene.expect_after(500ms, [on_bits])
      expect scene.wait(490ms) == []
      scene.gps.say(:prc)
      expect scene.wait(tick) == [on_gps]
      expect scene.wait(990ms) == []
    }
  })
}

test "an input that's restored is selected while its do-not-use is held off" {
  with_scene(2s, (edit scene) => {
    scene.gps.say(:failed)
    expect scene.wait(3s) == [gps_failed, on_bits]
    scene.gps.say(:prc)
    expect scene.wait(9400ms) == [gps_waiting]
    scene.gps.say(:do_not_use)
    scene.expect_after(600ms, [gps_restored, on_gps])
    scene.expect_after(1390ms, [on_bits])
  })
}
