// A mesh that loses its reference, on cables that take a millisecond. Each relay then tries one
// stale trail after another, and the mesh must not swamp itself with news of them.
import ./message { ClockQuality, Name, Nonce }
import ./relay { Config, Relay }
import ./testing/fixtures { new_config, nonce, signed, start }

const latency = 1ms

type Mesh {
  relays: Map<Name, Relay> = Map(),
  now: MonotonicTime = start,
  in_flight: List<(Name, List<u8>)> = [],
  sent: Int = 0,
  last_drawn: u64 = 0,
}

fn Mesh.draw(edit self) -> Nonce {
  @last_drawn += 1
  nonce(@last_drawn)
}

fn Mesh.add(
  edit self,
  name: Name,
  own_quality: ClockQuality,
  neighbors: [Name],
  hold_off: Duration,
) {
  config = new_config(name, neighbors, own_quality, hold_off)
  run = @draw()
  @relays[name] = Relay(config, run, @now)
}

fn Mesh.advance(edit self, name: Name) {
  for outgoing in @relays[name].advance(@now) {
    @in_flight.push((outgoing.recipient, signed(outgoing)))
    @sent += 1
  }
}

fn Mesh.tick(edit self) {
  @now += latency
  for (name, datagram) in replace(edit @in_flight, []) {
    spare = @draw()
    _ = @relays[name].receive(datagram, @now, spare)
    @advance(name)
  }

  for name in @relays.keys() { @advance(name) }
}

test "a full mesh that loses its reference settles without a storm" {
  hold_off = each(0s, 10ms, 100ms)
  names = List.filled_by<Name>(12, i => "r{i}")
  references: List<(Name, ClockQuality, Name)> = [("gps", :prc, "r0"), ("bits", :ssu_a, "r6")]
  var mesh = Mesh {}
  for (name, quality, joined) in references { mesh.add(name, quality, [joined], hold_off) }
  for name in names {
    joined = references.filter(((_, _, to)) => to == name).map(((reference, _, _)) => reference)
    mesh.add(name, :sec, names.filter(other => other != name) + joined, hold_off)
  }

  for _ in 0..3000 { mesh.tick() }
  expect names.all(name => mesh.relays[name].selection.quality == :prc)

  mesh.relays["r0"].carry_out(:lockout("gps"), mesh.now)
  for _ in 0..3 {
    mesh.sent = 0
    for _ in 0..1000 {
      mesh.tick()
      expect mesh.sent <= 20 * names.size * (names.size - 1)  // for each cable, in a second
    }
  }

  expect names.all(name => mesh.relays[name].selection.quality == :ssu_a)
}
