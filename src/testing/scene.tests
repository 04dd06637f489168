// A hub on the loopback network, and two scripted neighbors. Every second, gps says prc and bits
// says ssu-a, until a test has them say something else. The hub's wait-to-restore is ten seconds.
import sim
import ../command { Command }
import ../control
import ../relay { Config }
import ../report { Report }
import ./fixtures { keyring, new_config }
import ./loopback { local, logged, port_of, with_relay }
import ./neighbor { Neighbor }

pub const tick = 10ms

pub type Scene { pub gps: Neighbor, pub bits: Neighbor, lines_read: Size = 0 }

pub fn Scene.new() -> Scene {
  Scene { gps: Neighbor("gps", :prc), bits: Neighbor("bits", :ssu_a) }
}

pub fn hub_config(hold_off: Duration) -> Config {
  new_config("hub", ["gps", "bits"], :sec, hold_off, wait_to_restore: 10s)
}

// Returns the lines that the hub has logged since the last call.
pub fn Scene.wait(edit self, time: Duration) -> List<Text> {
  for _ in 0..time.ms() / tick.ms() {
    @gps.take_turn()
    @bits.take_turn()
    sim.sleep(tick)
  }

  @gps.listen()
  @bits.listen()
  lines = logged("hub")
  copy lines[replace(edit @lines_read, lines.size)..]
}

pub const on_gps = "info: selected source=gps quality=prc hops=1"
pub const on_bits = "info: selected source=bits quality=ssu-a hops=1"
pub const gps_failed = "warn: input failed neighbor=gps"
pub const gps_glitched = "warn: input glitched neighbor=gps"
pub const gps_waiting = "info: input waiting to restore neighbor=gps"
pub const gps_restored = "info: input restored neighbor=gps"

// The script begins once the hub has been on gps for over two seconds.
pub fn with_scene(hold_off: Duration, script: fn(edit Scene)) {
  with_new_hub(hold_off, (edit scene) => {
    expect scene.wait(3500ms).last() == on_gps
    script(edit scene)
  })
}

pub fn with_new_hub(hold_off: Duration, script: fn(edit Scene)) {
  with_relay(hub_config(hold_off), () => {
    var scene = Scene()
    script(edit scene)
  })
}

pub fn give(command: Command) -> Report {
  control.send("hub", local(port_of("hub")), keyring, command)
}
