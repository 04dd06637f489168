// A mesh that loses its reference, on cables that take a millisecond. Each relay then tries one
// stale trail after another, and the mesh must not swamp itself with news of them.
import ./message { ClockQuality, Name }
import ./relay { Config }
import ./testing/fixtures { new_config, signed, start }
import ./testing/stepped { Stepped }

const latency = 1ms

type Mesh {
  nodes: Map<Name, Stepped> = Map(),
  now: MonotonicTime = start,
  in_flight: List<(Name, List<u8>)> = [],
  sent: Int = 0,
}

fn Mesh.add(edit self, config: Config) { @nodes[config.name] = Stepped(config, @now) }

fn Mesh.wake(edit self, name: Name) {
  for outgoing in @nodes[name].wake(@now) {
    @in_flight.push((outgoing.recipient, signed(outgoing)))
    @sent += 1
  }
}

fn Mesh.tick(edit self) {
  @now += latency
  for (name, datagram) in replace(edit @in_flight, []) {
    _ = @nodes[name].receive(datagram, @now)
    @wake(name)
  }

  for name in @nodes.keys() { @wake(name) }
}

test "a full mesh that loses its reference settles without a storm" {
  hold_off = each(0s, 10ms, 100ms)
  names = List.filled_by<Name>(12, i => "r{i}")
  references: List<(Name, ClockQuality, Name)> = [("gps", :prc, "r0"), ("bits", :ssu_a, "r6")]
  var mesh = Mesh {}
  for (name, quality, joined) in references {
    mesh.add(new_config(name, [joined], quality, hold_off))
  }

  for name in names {
    joined = references.filter(((_, _, to)) => to == name).map(((reference, _, _)) => reference)
    mesh.add(new_config(name, names.filter(other => other != name) + joined, :sec, hold_off))
  }

  for _ in 0..3000 { mesh.tick() }
  expect names.all(name => mesh.nodes[name].relay.selection.quality == :prc)

  mesh.nodes["r0"].relay.carry_out(:lockout("gps"), mesh.now)
  for _ in 0..3 {
    mesh.sent = 0
    for _ in 0..1000 {
      mesh.tick()
      expect mesh.sent <= 20 * names.size * (names.size - 1)  // for each cable, in a second
    }
  }

  expect names.all(name => mesh.nodes[name].relay.selection.quality == :ssu_a)
}
