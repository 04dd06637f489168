// Relays that serve on a simulated loopback network, and a record of all that they log and send.
// A test that says `with loopback` gets a network with no faults, and an empty record.
import fake_net
import net
import settings
import sim
import system { LogRecord }
import tasks
import ../message { Name }
import ../relay { Config }
import ../server

with fake_net.Network = fake_net.new_fake_network(fake_net.no_faults),
  Net = fake_net.FakeNet {},
  Udp = fake_net.FakeUdp {},
  Witness = History { start: Clock.monotonic() }

// ## Addresses

// Each has a port of its own. Any other name shares the next, where nothing listens.
const names: List<Name> = [
  "hub", "gps", "bits", "edge", "east", "west", "cesium", "rubidium", "a", "b", "c", "d", "e", "f",
  "g",
]

pub fn port_of(name: Name) -> net.Port { net.Port(9000 + (names.find(name) else names.size)) }

pub fn local(port: net.Port) -> settings.Peer {
  settings.parse_peer(system.any_setting("127.0.0.1:{port.number()}")) else panic("a bad address")
}

// ## Running a relay

// Runs until it's canceled.
pub fn run_relay(config: Config) {
  addresses = config.neighbors.map(name => (name, local(port_of(name))))
  socket = net.listen_udp("127.0.0.1", port_of(config.name)) catch e { panic("{e}") }
  tap = Tap { name: config.name }
  with Log = tap, Udp = tap {
    server.serve(socket, config, addresses) catch e { panic("{e}") }
  }
}

// Stops the relay when the script ends.
pub fn with_relay(config: Config, script: fn()) {
  tasks.cancel_when(() => run_relay(config), script)
}

// Sends it from a port that's nobody's.
pub fn send_to_hub(datagram: [u8]) {
  socket = net.listen_udp("127.0.0.1", 0)
  expect Udp.send(socket, "127.0.0.1", port_of("hub"), datagram) == :sent
}

// Is shown what each relay does. A test that has to act on that at once can provide its own.
pub port Witness {
  note_line(relay: Name, text: Str, now: MonotonicTime)

  // Returns whether the datagram gets through.
  note_datagram(relay: Name, to: net.Port, bytes: [u8], now: MonotonicTime) -> Bool
}

// Stands between one relay and its log and socket.
data Tap { name: Name }

Tap is Log {
  forward is_enabled

  fn line(self, line: LogLine) {
    Witness.note_line(@name, line.replace("\"", ""), Clock.monotonic())
  }

  fn record(self, record: LogRecord) { @line(record.text()) }
}

Tap is Udp {
  forward listen,
    connect,
    connect_public,
    write,
    write_all,
    send_public,
    receive,
    receive_now,
    reply,
    reply_all,
    close

  fn send(self, socket: net.Socket, host: Host, port: net.Port, bytes: [u8]) -> Udp.send {
    if not Witness.note_datagram(@name, port, bytes, Clock.monotonic()) { return :sent }
    Udp.send(socket, host, port, bytes)
  }
}

// ## The record
// Its times are from the start of the test, and its lines have no quotation marks.

pub data Line { at: Duration, relay: Name, text: Text }
data Datagram { at: Duration, relay: Name, to: net.Port, bytes: List<u8> }

shared type History { start: MonotonicTime, lines: List<Line> = [], datagrams: List<Datagram> = [] }

pub History is Witness {
  fn note_line(edit self, relay: Name, text: Str, now: MonotonicTime) {
    @lines.push(Line { at: now - @start, relay, text })
  }

  fn note_datagram(edit self, relay: Name, to: net.Port, bytes: [u8], now: MonotonicTime) -> Bool {
    @datagrams.push(Datagram { at: now - @start, relay, to, bytes })
    true
  }
}

pub fn elapsed() -> Duration { Clock.monotonic() - Witness.start }

pub fn sleep_until(time: Duration) { sim.sleep(time - elapsed()) }

// Returns the lines that have this text in them.
pub fn timeline(text: Str = "") -> List<Line> {
  Witness.lines.filter(line => line.text.contains(text))
}

pub fn logged(relay: Name, text: Str = "", since: Duration = 0s) -> List<Text> {
  timeline(text).filter(line => line.relay == relay and line.at >= since).map(line => line.text)
}

pub fn sent(from: Name, to: Name, since: Duration = 0s) -> List<List<u8>> {
  Witness.datagrams
    .filter(each => each.relay == from and each.to == port_of(to) and each.at >= since)
    .map(each => each.bytes)
}
