// Commands to a hub, over a wire that records every datagram and can lose or hold up any of them.
// The hub lists gps and edge, which never run.
import sim
import ./testing/fixtures { keyring, new_config, wrong_keyring }
import ./testing/loopback { elapsed, local, logged, port_of, timeline, with_relay }

const wire_port: net.Port = 9100

// A request or an answer that reached the wire.
data Recording { is_request: Bool, bytes: List<u8> }
type Tape { recordings: List<Recording> = [] }

shared port Recorder = Tape { add_recording, recorded }

fn Tape.add_recording(edit self, recording: Recording) { @recordings.push(recording) }

fn Tape.recorded(self, is_request: Bool) -> List<List<u8>> {
  @recordings.filter(each => each.is_request == is_request).map(each => each.bytes)
}

with loopback, Recorder = Tape {}

fn with_hub(neighbors: List<Name>, script: fn()) {
  with_relay(new_config("hub", neighbors, wait_to_restore: 10s), script)
}

const two_inputs: List<Name> = ["gps", "edge"]

fn next_datagram(socket: net.Socket, limit: Duration) -> (List<u8>, net.Peer)? {
  var bytes = List<u8>()
  :ok(_, peer) =
    tasks.limit_waits(limit, () => Udp.receive(socket, edit bytes, 65_536)) else return none
  (bytes, peer)
}

// Carries datagrams between one operator and the hub. Each arrives once for each of the delays that
// `fate` gives it, by its position in the order that they were sent.
fn with_wire(fate: fn(Int, Recording) -> List<Duration>, script: fn()) {
  socket = net.listen_udp("127.0.0.1", wire_port)
  var operator: net.Peer? = none, count = 0, held = List<(MonotonicTime, Recording)>()
  tasks.cancel_when(
    () => while not tasks.is_canceled() {
      if next_datagram(socket, 5ms) is some((bytes, peer)) {
        recording = Recording { is_request: exchange.is_request(bytes), bytes }
        if recording.is_request { operator = peer }
        Recorder.add_recording(recording)
        for delay in fate(count, recording) { held.push((Clock.monotonic() + delay, recording)) }
        count += 1
      }

      now = Clock.monotonic()
      for (_, due) in held.filter(((at, _)) => at <= now) {
        if due.is_request {
          _ = Udp.send(socket, "127.0.0.1", port_of("hub"), due.bytes)
        } else if operator is some(peer) {
          _ = Udp.reply(socket, peer, due.bytes)
        }
      }

      held.retain(((at, _)) => at > now)
    },
    script,
  )
}

fn directly(command: Command) -> Report { send("hub", local(port_of("hub")), keyring, command) }
fn by_wire(command: Command) -> Report { send("hub", local(wire_port), keyring, command) }

fn is_gps_locked_out() -> Bool { directly(:status).inputs[0].locked_out }

// Plays the hub each recorded request in turn, a hundred a second, and asks for its status between.
fn play_requests(duration: Duration) {
  socket = net.listen_udp("127.0.0.1", 0)
  requests = Recorder.recorded(true)
  start = Clock.monotonic()
  for turn in 0..duration.ms() / 10 {
    request = requests[turn % requests.size]
    _ = Udp.send(socket, "127.0.0.1", port_of("hub"), request)
    sim.sleep(start + 10ms * (turn + 1) - Clock.monotonic())
    while next_datagram(socket, 1us) is some((answer, _)) { expect answer.size <= request.size }
    if turn % 10 == 0 { expect not is_gps_locked_out() }
  }
}

test "a recorded lockout does nothing, before or after a restart, and can't flood the log" {
  (playing_time, unheard) = each((100ms, 0), (7s, 2))
  with_hub(two_inputs, () => {
    with_wire((_, _) => [0s], () => { expect by_wire(:lockout("gps")).inputs[0].locked_out })
    _ = directly(:unlock("gps"))
    play_requests(playing_time)
    _ = directly(:lockout("gps"))
  })

  with_hub(two_inputs, () => play_requests(3s))
  expect logged("hub", "lockout").size == 2

  // The others are for the three commands, the two starts and the inputs that went unheard.
  rejections = logged("hub", "rejected").size
  expect rejections <= 11 * 10 and logged("hub").size == rejections + 5 + unheard
}

test "a recorded hold-off doesn't undo a later one" {
  with_hub(two_inputs, () => {
    with_wire((_, _) => [0s], () => { expect by_wire(:hold_off(2s)).hold_off_ms == 2000 })
    _ = directly(:hold_off(1s))
    socket = net.listen_udp("127.0.0.1", 0)
    for _ in 0..100 {
      for request in Recorder.recorded(true) {
        _ = Udp.send(socket, "127.0.0.1", port_of("hub"), request)
      }

      sim.sleep(30ms)
      expect directly(:status).hold_off_ms == 1000
    }
  })

  expect logged("hub", "info: command").size == 2
}

test "a command that's held up for six seconds isn't carried out" {
  // These are all of its datagrams, or all but the first request and its answer.
  first_held = each(0, 2)
  with_hub(
    two_inputs,
    () => with_wire(
      (at, _) => [if at < first_held { 0s } else { 6s }],
      () => {
        expect by_wire(:lockout("gps")) fails :no_answer
        sim.sleep(10s)
        expect not is_gps_locked_out() and logged("hub", "lockout") == []
      },
    ),
  )
}

test "recorded answers don't pass for the answer to a new command" {
  with_hub(two_inputs, () => with_wire((_, _) => [0s], () => { _ = by_wire(:status) }))
  socket = net.listen_udp("127.0.0.1", wire_port)
  tasks.cancel_when(
    () => while next_datagram(socket, 10s) is some((_, peer)) {
      for answer in Recorder.recorded(false) { _ = Udp.reply(socket, peer, answer) }
    },
    () => { expect by_wire(:status) fails :no_answer },
  )
}

test "an answer with a bad tag is ignored" {
  request = Request { recipient: "hub", id: [7; 16], challenge: [8; 16], command: :release }
  answer = exchange.Answer { id: request.id, outcome: :refused(:failed) }.encode()
  expect outcome_of(request, keyring, keyring.sign(answer)) == :refused(:failed)
  expect outcome_of(request, keyring, wrong_keyring.sign(answer)) is none
}

test "a bad tag, or another relay's name, gets no answer" {
  (name, signer) = each((Name("hub"), wrong_keyring), (Name("hub2"), keyring))
  with_hub(
    two_inputs,
    () => with_wire(
      (_, _) => [0s],
      () => {
        expect send(name, local(wire_port), signer, :status) fails :no_answer
        expect Recorder.recorded(false) == []
      },
    ),
  )
}

test "a command works though its first copy comes from an eavesdropper, or any one is lost" {
  lost = each(0..4)
  thief = net.listen_udp("127.0.0.1", 0)
  with_hub(
    two_inputs,
    () => with_wire(
      (at, recording) => {
        if recording.is_request {
          _ = Udp.send(thief, "127.0.0.1", port_of("hub"), recording.bytes)
        }

        if at == lost { [] } else { [20ms] }
      },
      () => { expect by_wire(:lockout("gps")).inputs[0].locked_out },
    ),
  )
  expect logged("hub", "lockout").size == 1
}

test "a command whose answer is lost isn't carried out again after a restart" {
  with_wire(
    (at, _) => if at == 3 { [] } else { [0s] },
    () => {
      _ = tasks.all(
        () => {
          with_hub(two_inputs, () => sim.sleep(100ms))
          with_hub(two_inputs, () => sim.sleep(4s))
        },
        () => {
          sim.sleep(10ms)
          expect by_wire(:lockout("gps")) fails :no_answer
        },
      )
    },
  )
  expect logged("hub", "lockout").size == 1
}

type Tenths = Int where 0 <= it <= 40
type Copies = List<Tenths> where it.size <= 3

test "however datagrams are lost, repeated or delayed, a command counts once and within 5s" (
  fates: List<Copies>,
) {
  with_hub(
    two_inputs,
    () => with_wire(
      (at, _) => if at < fates.size { fates[at].map(tenths => 100ms * tenths) } else { [0s] },
      () => {
        start = elapsed()
        is_confirmed = by_wire(:lockout("gps")).inputs[0].locked_out catch :no_answer { false }
        expect elapsed() <= start + 3s
        sim.sleep(5s)
        times = timeline("lockout").map(line => line.at)
        expect times.size <= 1 and times.all(at => at <= start + 5s)
        expect is_gps_locked_out() == (times.size == 1) and (times.size == 1 or not is_confirmed)
      },
    ),
  )
}

test "a relay takes commands with up to 1,452 neighbors, whatever their names" {
  count = each(200, 1452, 1453, 2000)
  with_hub(List.filled_by<Name>(count, i => "{i}".pad_start(32, 'n')), () => {
    if count <= 1452 {
      expect directly(:status).inputs.size == count
    } else {
      expect directly(:release) fails :too_many_neighbors
      expect logged("hub", "release") == []
    }
  })
}
