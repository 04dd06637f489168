// Relays that restart, on a simulated network where anyone can record a datagram and play it again.
// The hub lists gps and edge. Edge never runs, but a test can sign a message in any name.
import fake_net
import net
import settings
import sim
import system { LogRecord }
import tasks
import ./message { ClockQuality, Message, Name, Quality }
import ./server
import ./testing/fixtures { keyring, new_config, nonce, opened, signed, to_hub }

const today = Moment.from_ms(1_800_000_000_000)
const year = 24h * 365

type Node = gps | hub | edge

fn Node.port(self) -> net.Port { net.Port(9000 + Int(self)) }

// One run of a relay. Its times are from the start of the test, and `date` is the one it starts at.
data Run { node: Node, from: Duration = 0s, until: Duration, clock: ClockQuality, date: Moment }

fn gps(from: Duration, until: Duration, clock: ClockQuality = :prc, date: Moment? = none) -> Run {
  Run { node: :gps, from, until, clock, date: date else today + from }
}

fn hub(from: Duration, until: Duration, date: Moment? = none) -> Run {
  Run { node: :hub, from, until, clock: :sec, date: date else today + from }
}

data Datagram { at: Duration, from: Node, to: Node, bytes: List<u8> }
data Line { at: Duration, node: Node, text: Text }

// All that the relays have sent and logged.
type History { start: MonotonicTime, datagrams: List<Datagram> = [], lines: List<Line> = [] }

shared port Recorder = History { elapsed, add_datagram, add_line, sent, logged, timeline }

fn History.elapsed(self, now: MonotonicTime) -> Duration { now - @start }
fn History.add_datagram(edit self, datagram: Datagram) { @datagrams.push(datagram) }
fn History.add_line(edit self, line: Line) { @lines.push(line) }

fn History.sent(self, from: Node, to: Node, since: Duration) -> List<List<u8>> {
  @datagrams
    .filter(each => each.from == from and each.to == to and each.at >= since)
    .map(each => each.bytes)
}

// Returns the lines that have this text in them.
fn History.logged(self, node: Node, text: Str, since: Duration) -> List<Text> {
  @lines
    .filter(each => each.node == node and each.text.contains(text) and each.at >= since)
    .map(each => each.text)
}

fn History.timeline(self, text: Str) -> List<(Duration, Text)> {
  @lines.filter(each => each.text.contains(text)).map(each => (each.at, each.text))
}

fn elapsed() -> Duration { Recorder.elapsed(Clock.monotonic()) }

fn sleep_until(time: Duration) { sim.sleep(time - elapsed()) }

// Stands between one run and its clock, log and socket.
data Tap { run: Run }

Tap is Clock {
  forward monotonic, monotonic_micros
  fn now(self) -> Moment { @run.date + (elapsed() - @run.from) }
}

Tap is Log {
  forward line, is_enabled
  fn record(self, record: LogRecord) {
    text = record.text().replace("\"", "")
    Recorder.add_line(Line { at: elapsed(), node: @run.node, text })
  }
}

Tap is Udp {
  forward listen,
    connect,
    connect_public,
    write,
    write_all,
    send_public,
    receive,
    receive_now,
    reply,
    reply_all,
    close

  fn send(self, socket: net.Socket, host: Host, port: net.Port, bytes: [u8]) -> Udp.send {
    to = Node.all.first_where(each => each.port() == port) else panic("an unknown port")
    Recorder.add_datagram(Datagram { at: elapsed(), from: @run.node, to, bytes })
    Udp.send(socket, host, port, bytes)
  }
}

with fake_net.Network = fake_net.new_fake_network(fake_net.Faults {
  min_datagram_delay_ms: 10,
  max_datagram_delay_ms: 10,
}),
  Net = fake_net.FakeNet {},
  Udp = fake_net.FakeUdp {},
  Recorder = History { start: Clock.monotonic() }

fn Run.serve(self) {
  neighbors: List<Node> = if @node == :hub { [:gps, :edge] } else { [:hub] }
  addresses = neighbors.map(neighbor => {
    address = settings.parse_peer(system.any_setting("127.0.0.1:{neighbor.port().number()}"))
    (Name(neighbor.name), address else panic("that's an address"))
  })

  config = new_config(@node.name, addresses.map(((name, _)) => name), @clock)
  sleep_until(@from)
  socket = net.listen_udp("127.0.0.1", @node.port())
  tap = Tap { run: self }
  tasks.cancel_when(
    () => {
      with Clock = tap, Log = tap, Udp = tap { server.serve(socket, config, addresses) }
    },
    () => sleep_until(@until),
  )
}

// Returns when the script and all of the runs have ended.
fn with_runs(runs: [Run], script: fn()) {
  _ = tasks.all(script, () => tasks.map(runs, run => run.serve() catch e { panic("{e}") }))
}

fn send_to_hub(datagram: [u8]) {
  socket = net.listen_udp("127.0.0.1", 0)
  expect Udp.send(socket, "127.0.0.1", Node.hub.port(), datagram) == :sent
}

// Plays a recording over and over, at ten messages a second.
fn play_until(time: Duration, recording: [List<u8>]) {
  for turn in 0..(time - elapsed()).ms() / 100 {
    send_to_hub(recording[turn % recording.size])
    sim.sleep(100ms)
  }
}

fn last_sent(from: Node, to: Node) -> Message {
  opened(Recorder.sent(from, to, 0s).last() else panic("nothing has been sent"))
}

// It does so as a greeting, and again in a message that the hub accepts.
fn edge_acknowledges(number: u64) {
  greeting = to_hub("edge", number, nonce(number), :sec)
  for said in [greeting, Message { ..greeting, answered: last_sent(:hub, :edge).challenge }] {
    send_to_hub(signed(said))
  }
}

const on_own_clock = "info: selected own clock quality=sec"
const on_prc = "info: selected source=gps quality=prc hops=1"

// Plays the hub all that gps has sent it, for the two seconds after it starts.
fn expect_recording_to_be_useless(restart: Duration) {
  sleep_until(restart + 1ms)
  play_until(restart + 2s, Recorder.sent(:gps, :hub, 0s))
  expect Recorder.logged(:hub, "selected", 0s).has(on_prc)
  expect Recorder.logged(:hub, "selected", restart) == [on_own_clock]
  expect Recorder.sent(:hub, :edge, restart).all(sent => opened(sent).quality == :sec)
  expect last_sent(:hub, :edge).quality == :sec
}

test "a recording is useless after a restart, even if a huge number was acknowledged" {
  with_runs([hub(0s, 5s), gps(1s, 4s), hub(6s, 9s)], () => {
    sleep_until(500ms)
    edge_acknowledges(1 << 62)
    expect_recording_to_be_useless(6s)
  })
}

test "a recording is useless after a restart at an earlier date, or at the same one" {
  with_runs([hub(0s, 5s), gps(1s, 4s), hub(6s, 9s, today - year), hub(10s, 13s, today)], () => {
    expect_recording_to_be_useless(6s)
    expect_recording_to_be_useless(10s)
  })
}

test "a huge acknowledgment from one neighbor doesn't keep a restarted relay from another" {
  with_runs([hub(0s, 9400ms), gps(100ms, 13s), hub(9500ms, 13s)], () => {
    sleep_until(500ms)
    edge_acknowledges(1 << 63)
    sleep_until(12500ms)
    expect Recorder.logged(:hub, "selected", 9500ms) == [on_own_clock, on_prc]
    expect last_sent(:hub, :gps).quality == :do_not_use
  })
}

// Returns a message that gps could have sent, but for its sequence. The hub has taken it.
fn send_highest_sequence() -> List<u8> {
  forged = signed(Message { ..last_sent(:gps, :hub), sequence: u64.max_value() })
  since = elapsed()
  send_to_hub(forged)
  sim.sleep(900ms)
  expect Recorder.logged(:hub, "greeted", since) == []
  expect Recorder.logged(:hub, "rejected reason=replayed", since).size == 1
  forged
}

const on_ssu_b = "info: selected source=gps quality=ssu-b hops=1"

test "the highest sequence is forgotten when its sender restarts" {
  clock = each(Quality.prc, :ssu_b)
  with_runs([hub(0s, 20s), gps(100ms, 3400ms), gps(3500ms, 20s, clock)], () => {
    sleep_until(2500ms)
    _ = send_highest_sequence()
    sleep_until(6500ms)
    expect Recorder.logged(:hub, "selected", 2500ms).join("")
      == if clock == :prc { "" } else { on_ssu_b }
  })

  expect Recorder.logged(:hub, "rejected", 3500ms) == []
  expect Recorder.logged(:hub, "input failed", 0s) == []
}

test "the highest sequence is forgotten when its recipient restarts, even if it's played again" {
  with_runs([hub(0s, 3400ms), gps(100ms, 20s), hub(3500ms, 20s)], () => {
    sleep_until(2500ms)
    forged = send_highest_sequence()
    sleep_until(3501ms)
    if each(false, true) { play_until(6500ms, [forged]) } else { sleep_until(6500ms) }
    expect Recorder.logged(:hub, "selected", 3500ms) == [on_own_clock, on_prc]
    play_until(20s, [forged])
  })

  for node in Node.all { expect Recorder.logged(node, "input failed", 0s) == [] }
}

test "a recording of a neighbor's earlier run neither breaks its link nor keeps it from coming up" {
  runs = [hub(0s, 28s), gps(100ms, 4s), gps(4100ms, 40s, :ssu_b, today - year), hub(28100ms, 40s)]
  with_runs(runs, () => {
    sleep_until(4s)
    recording = Recorder.sent(:gps, :hub, 0s)
    sleep_until(7100ms)
    expect Recorder.logged(:hub, "selected", 0s) == [on_own_clock, on_prc, on_ssu_b]
    play_until(28s, recording)
    expect Recorder.logged(:hub, "selected", 7100ms) == []

    sleep_until(28101ms)
    play_until(31100ms, recording)
    expect Recorder.logged(:hub, "selected", 28100ms) == [on_own_clock, on_ssu_b]
    play_until(40s, recording)
  })

  expect Recorder.logged(:hub, "selected", 31100ms) == []
  for node in Node.all { expect Recorder.logged(node, "input failed", 0s) == [] }
}

fn greet(sender: Node, sequence: Int) {
  send_to_hub(signed(to_hub(sender.name, u64(sequence), nonce(0), :prc)))
}

test "ten greetings a second are logged for each neighbor, and the rest are counted" {
  with_runs([hub(0s, 5s)], () => {
    for sequence in 1..=25 {
      sim.sleep(15ms)
      greet(:gps, sequence)
    }

    greet(:edge, 1)
    sleep_until(2100ms)
    expect Recorder.logged(:hub, "greeted", 0s).join("\n")
      == "info: greeted neighbor=gps\n".repeat(10)
        + "info: greeted neighbor=edge\ninfo: greeted more neighbor=gps count=15"
  })

  expect Recorder.logged(:hub, "greeted", 2100ms) == []
}

type BurstSize = Int where 0 <= it <= 15
type Pause = Int where 0 <= it <= 20  // in steps of 70ms, so that none ends just as a second does

data Burst { is_from_gps: Bool, size: BurstSize, pause: Pause }
type Bursts = List<Burst> where it.size <= 8

// Each greeting from gps comes with a bad tag, and each from edge with a malformed message. The hub
// is stopped soon after the last, so some counts are only logged then.
test "however greetings come, they're limited and counted just as rejections are" (bursts: Bursts) {
  with_runs([hub(0s, 200ms + 70ms * bursts.sum(burst => burst.pause))], () => {
    sleep_until(5ms)
    for burst in bursts {
      sim.sleep(70ms * burst.pause)
      for sequence in 0..burst.size {
        greet(if burst.is_from_gps { :gps } else { :edge }, sequence)
        send_to_hub(if burst.is_from_gps { [0] } else { keyring.sign([]) })
      }
    }
  })

  expect Recorder.timeline("greeted") == Recorder.timeline("rejected").map(((at, text)) => {
    (line, _) = text.cut_text(" from=")
    renamed = line.replace("warn: rejected", "info: greeted").replace("reason=", "neighbor=")
    (at, renamed.replace("bad-tag", "gps").replace("malformed", "edge"))
  })
}
