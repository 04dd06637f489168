// One relay on a simulated network, with scripted neighbors. Each test expects its whole log, with
// the time of each line.
import test_peers { Client, Event, Step, with_peers }
import ./input { Input, State, tell }
import ./message { Quality }
import ./testing/fixtures { keyring, new_config, wrong_keyring }
import ./testing/loopback { run_relay, timeline }
import ./testing/neighbor { Neighbor }

const tick_ms = 100

const config = new_config("hub", ["east", "west"], wait_to_restore: 3s)

type Behavior = says(Quality) | forges(Quality) | silent

// From that time on, the peer sends such a message at each tick. A forger signs as east.
data Cue { at_ms: Int, peer: Name, behavior: Behavior }

with loopback

// A process that's held up can wake long after its deadline, with a datagram already waiting.
data Oversleeping { nap: Duration }

Oversleeping is Udp {
  forward listen,
    connect,
    connect_public,
    write,
    write_all,
    send,
    send_public,
    receive_now,
    reply,
    reply_all,
    close

  fn receive(self, socket: net.Socket, edit into: List<u8>, max_bytes: Int) -> Udp.receive {
    tasks.uncanceled(@nap, () => Udp.receive(socket, edit into, max_bytes))
  }
}

// With a nap, the relay only wakes for a datagram, or after that long.
fn run_hub(nap: Duration?) {
  length = nap else return run_relay(config)
  with Udp = Oversleeping { nap: length } { run_relay(config) }
}

fn Cue.perform(self, edit neighbors: Map<Name, Neighbor>) {
  (signer, sender, quality) = match @behavior {
    :says(said) => (keyring, @peer, said)
    :forges(forged) => (wrong_keyring, Name("east"), forged)
    :silent => return
  }

  edit neighbor = neighbors[sender]
  neighbor.listen()
  neighbor.signer = signer
  neighbor.say(quality)
}

// test_peers only has streams of its own, so its timers wake each peer to send a datagram.
fn play(cues: [Cue], duration: Duration, nap: Duration?) -> test_peers.RunResult<()> {
  ticks = List.filled((duration.ms() - 1) / tick_ms, Step { after_ms: tick_ms, action: :wake })
  clients = Set.of(cues.map(cue => cue.peer)).keys().map(name => Client { name, steps: ticks })
  var neighbors = Map.of(config.neighbors, name => (name, Neighbor(name, :do_not_use)))
  outcome = with_peers(
    duration,
    [],
    clients,
    (event, _) => {
      current = cues.last_where(cue => cue.peer == event.peer and cue.at_ms <= event.at_ms)
      if current is some(cue) { cue.perform(edit neighbors) }
      []
    },
    () => run_hub(nap),
  )

  expect outcome.unfinished_steps.is_empty()
  outcome
}

// Returns each line's time in milliseconds, and its text but for a rejection's source.
fn timed_log() -> List<(Int, Text)> {
  timeline().map(line => (line.at.ms(), Text(line.text.cut_text(" from=").0)))
}

fn expect_log(cues: [Cue], duration: Duration, lines: [(Int, Str)], nap: Duration? = none) {
  outcome = play(cues, duration, nap)
  expected = lines.map(((at_ms, text)) => Event { at_ms, text, order_group: "log" })
  got = timed_log().map(((at_ms, text)) => Event { at_ms, text, order_group: "log" })
  expect test_peers.describe_differences(expected, got, 2, outcome.traffic) == ""
}

// Each script begins with east as the source, and west as the backup.
const settled: List<Cue> = [
  Cue { at_ms: 100, peer: "east", behavior: :says(:prc) },
  Cue { at_ms: 200, peer: "west", behavior: :says(:ssu_a) },
]

const on_own_clock = "info: selected own clock quality=sec"
const on_east = "info: selected source=east quality=prc hops=1"
const on_west = "info: selected source=west quality=ssu-a hops=1"
const east_glitched = "warn: input glitched neighbor=east"

fn east(at_ms: Int, behavior: Behavior) -> Cue { Cue { at_ms, peer: "east", behavior } }

test "a glitch of any kind is waited out" {
  glitch = each(Quality.sec, :do_not_use, :failed)
  cues = settled + [east(1000, :says(glitch)), east(1400, :says(:prc))]
  var lines: List<(Int, Str)> = [(0, on_own_clock), (100, on_east)]
  if glitch == :failed { lines.push((1400, east_glitched)) }
  expect_log(cues, 5s, lines)
}

test "a lasting drop is acted on after the hold-off, and its end at once" {
  cues = settled + [east(1000, :says(:sec)), east(3000, :says(:prc))]
  expect_log(cues, 5s, [(0, on_own_clock), (100, on_east), (1500, on_west), (3000, on_east)])
}

test "a failed input is taken again only after a whole wait with no fault" {
  cues = settled + [
    east(1000, :says(:failed)),
    east(2000, :says(:prc)),
    east(4000, :says(:failed)),
    east(4100, :says(:prc)),
  ]
  expect_log(cues, 8s, [
    (0, on_own_clock),
    (100, on_east),
    (1500, "warn: input failed neighbor=east"),
    (1500, on_west),
    (2000, "info: input waiting to restore neighbor=east"),
    (4000, "warn: input failed neighbor=east"),
    (4100, "info: input waiting to restore neighbor=east"),
    (7100, "info: input restored neighbor=east"),
    (7100, on_east),
  ])
}

test "forged messages neither spoil an input nor keep a silent one alive" {
  cues = settled + [
    east(1100, :silent),
    Cue { at_ms: 1000, peer: "forger", behavior: :forges(each(Quality.prc, :failed)) },
    Cue { at_ms: 8000, peer: "forger", behavior: :silent },
  ]
  rejections = List.filled_by(70, i => (1000 + i * tick_ms, "warn: rejected reason=bad-tag"))
  others: List<(Int, Str)> = [
    (0, on_own_clock),
    (100, on_east),
    (6500, "warn: input failed neighbor=east"),
    (6500, on_west),
  ]
  expect_log(cues, 9s, (others + rejections).sorted_by(((at_ms, _)) => at_ms))
}

test "an input that fails while the relay is held up is logged as failed" {
  cues = [east(100, :says(:prc)), east(1000, :silent), east(8000, :says(:prc))]
  expect_log(
    cues,
    9s,
    lines: [
      (0, on_own_clock),
      (100, on_east),
      (8000, "warn: input failed neighbor=east"),
      (8000, "warn: input unheard neighbor=west"),
      (8000, "info: input waiting to restore neighbor=east"),
      (8000, on_own_clock),
    ],
    nap: 10s,
  )
}

test "a neighbor that's first heard while the relay is held up is logged as unheard before that" {
  expect_log(
    [east(6000, :says(:prc))],
    7s,
    lines: [
      (0, on_own_clock),
      (6000, "warn: input unheard neighbor=east"),
      (6000, "warn: input unheard neighbor=west"),
      (6000, "info: input heard neighbor=east"),
      (6000, on_east),
    ],
    nap: 10s,
  )
}

type Seconds = Int where 0 <= it <= 8

// East sends each of these once, and is then silent for that long.
type Script = List<(Quality, Seconds)> where it.size <= 6

// Returns a line for each fault's outcome and each wait, from a look at east's input at every tick.
fn faults_and_waits(cues: [Cue], duration: Duration) -> List<Text> {
  start = Clock.monotonic()
  var input = Input(config.timers), state = State.unheard, lines = List<Text>()
  var good_at_ms: Int? = none, is_faulty = false
  for at_ms in tick_ms..duration.ms() by tick_ms {
    now = start + 1ms * at_ms
    note_state(input.state_at(now), edit state, edit lines)
    if good_at_ms == at_ms - 5000 { is_faulty = true }

    some(:says(quality)) = cues.last_where(cue => cue.at_ms <= at_ms)?.behavior else continue
    tell(edit input, quality, now)
    if quality != :failed {
      if is_faulty and state == :working { lines.push(east_glitched) }
      good_at_ms = at_ms
    }

    is_faulty = quality == :failed
    note_state(input.state_at(now), edit state, edit lines)
  }

  lines
}

fn note_state(state: State, edit last: State, edit lines: List<Text>) {
  if replace(edit last, state) == state { return }
  match state {
    :failed => lines.push("warn: input failed neighbor=east")
    :restoring => lines.push("info: input waiting to restore neighbor=east")
    :unheard | :working => {}
  }
}

test "each fault and each wait is logged once, however late the relay wakes" (script: Script) {
  var cues = List<Cue>(), at_ms = tick_ms
  for (quality, seconds) in script {
    cues += [east(at_ms, :says(quality)), east(at_ms + tick_ms, :silent)]
    at_ms += tick_ms + seconds * 1000
  }

  // The run ends when even the longest nap has noticed the last silence.
  duration = 1ms * at_ms + 11s
  _ = play(cues, duration, nap: each(none, some(2s), some(10s)))
  logged = timeline().map(line => line.text)
  expect logged.filter(
    text => ["failed", "waiting", "glitched"].any(word => text.contains("input {word}"))
  ) == faults_and_waits(cues, duration)
}

type Tick = Int where 1 <= it <= 80

// A neighbor begins to say that at that tick, or never does.
type Arrival = (Tick, Quality)?

test "the log accounts for each neighbor that's late, whatever is forged in its name" (
  of_east: Arrival,
  of_west: Arrival,
) {
  var cues: List<Cue> = [Cue { at_ms: 100, peer: "forger", behavior: :forges(:prc) }]
  var unheard = List<(Int, Text)>(), heard = List<(Int, Text)>()
  for (peer, arrival) in [(Name("east"), of_east), (Name("west"), of_west)] {
    at_ms = arrival.map(((tick, _)) => tick * tick_ms)
    if arrival is some((tick, quality)) {
      cues.push(Cue { at_ms: tick * tick_ms, peer, behavior: :says(quality) })
    }

    if at_ms is some(early) and early < 5000 { continue }
    unheard.push((5000, "warn: input unheard neighbor={peer}"))
    if at_ms is some(late) { heard.push((late, "info: input heard neighbor={peer}")) }
  }

  _ = play(cues, 9s, nap: none)
  logged = timed_log()
  expect logged.filter(((_, text)) => text.contains("input unheard")) == unheard
  expect logged.filter(((_, text)) => text.contains("input heard")).sorted() == heard.sorted()
  expect not logged.any(((_, text)) => text.contains("input waiting") or text.contains("restored"))
}
