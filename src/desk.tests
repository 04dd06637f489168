import ./exchange { Outcome }
import ./keys { Keyring }
import ./testing/fixtures {
  draw, keyring, new_config, nonce, previous_keyring, start, to_hub, wrong_keyring,
}

type Hub { relay: Relay, desk: Desk, now: MonotonicTime, decisions: List<Decision> = [] }

fn Hub.new() -> Hub {
  relay = Relay(new_config("hub", ["east"], wait_to_restore: 3s), nonce(1000), start)
  Hub { relay, desk: Desk(relay), now: start }
}

// Every reply in every test has to be no larger than its request, and signed with the same key.
fn Hub.ask(edit self, request: Request, size: Size? = none, key: Keyring = keyring) -> Outcome {
  usual_size = if request.challenge == no_nonce { 0 } else { @desk.request_size }
  datagram = key.sign(request.encode(size else usual_size))
  reply = @desk.receive(edit @relay, datagram, @now, draw())
  if reply.decision is some(decision) { @decisions.push(decision) }

  expect reply.datagram.size <= datagram.size
  signed = key.open(reply.datagram) else panic("a bad tag")
  answer = exchange.decode_answer(signed.body) else panic("no answer")
  expect signed.kind == :current and answer.id == request.id
  answer.outcome
}

fn first_request(command: Command) -> Request {
  Request { recipient: "hub", id: draw(), challenge: no_nonce, command }
}

// Returns the request that echoes the hub's challenge.
fn Hub.prepare(edit self, first: Request) -> Request {
  :challenge(challenge, size) = @ask(first) else panic("no challenge came")
  expect size == @desk.request_size
  Request { ..first, challenge }
}

fn Hub.begin(edit self, command: Command) -> Request { @prepare(first_request(command)) }

test "a command is carried out when it echoes a challenge, under any listed key" {
  var hub = Hub()
  request = hub.begin(:lockout("east"))
  expect hub.relay == Hub().relay
  expect hub.ask(request, key: each(keyring, previous_keyring)) is :done(report)
    and report.inputs[0].locked_out
}

test "a copy gets the first answer, and isn't carried out" {
  var hub = Hub()
  lockout = hub.begin(:lockout("east"))
  first_answer = hub.ask(lockout)
  _ = hub.ask(hub.begin(:unlock("east")))
  expect hub.ask(lockout) == first_answer
  expect hub.relay.locked_out.is_empty() and hub.decisions.size == 2
}

test "a command that was refused stays refused" {
  var hub = Hub()
  force = hub.begin(:force("east"))
  expect hub.ask(force) == :refused(:unheard)
  said = to_hub("east", 1, nonce(1000), :prc)
  _ = hub.relay.receive(keyring.sign(said.encode()), hub.now, draw())
  expect hub.ask(force) == :refused(:unheard)
  expect hub.ask(hub.begin(:force("east"))) is :done(_)
}

test "a challenge is good for two seconds, and only in the run that drew it" {
  var hub = Hub(), restarted = Hub()
  early = hub.begin(:release)
  late = hub.begin(:release)
  _ = restarted.begin(:status)
  expect restarted.ask(early) fails :replayed
  hub.now += 2s - 1us
  expect hub.ask(early) is :done(_)
  hub.now += 1us
  expect hub.ask(late) fails :replayed
}

test "a request with a bad tag, for another relay or with too little padding changes nothing" {
  var hub = Hub()
  first = first_request(:lockout("east"))
  second = hub.prepare(first)
  request = each(first, second)
  hub.now += 1s
  before = copy hub
  expect hub.ask(request, key: wrong_keyring) fails :bad_tag
  expect hub.ask(Request { ..request, recipient: "hub2" }) fails :misaddressed
  expect hub.ask(second, size: hub.desk.request_size - 1) fails :malformed
  expect hub == before
}

test "recordings of a first request neither fill the memory nor spoil a challenge" {
  var hub = Hub()
  recording = first_request(:status)
  for _ in 0..3 {
    request = hub.begin(:release)
    for _ in 0..1900 {
      _ = hub.ask(recording)
      hub.now += 1ms
    }

    expect hub.desk.challenges.size <= 20 and hub.ask(request) is :done(_)
  }
}

type Pause = Int where 0 <= it <= 2500

type Step =
  | begin(Command)  // another operator gets a challenge, and writes a command
  | play(age: u8)   // any request so far
  | wait(Pause)
  | restart

data Written { request: Request, at: MonotonicTime, run: Int, is_done: Bool = false }

test "whatever is played and when, a command counts once, in time, and in its own run" (
  steps: List<Step>,
) {
  var hub = Hub(), run = 0, written = List<Written>()
  for step in [Step.begin(:release)] + steps {
    match step {
      :begin(command) => {
        first = first_request(command)
        written.push(Written { request: hub.prepare(first), at: hub.now, run })
        written.push(Written { request: first, at: hub.now, run, is_done: true })
      }
      :play(age) => {
        edit played = written[written.size - 1 - Int(age) % written.size]
        hub.decisions.clear()
        _ = hub.ask(played.request) catch _ {}
        is_new = not played.is_done and played.run == run
        if hub.decisions.is_empty() {
          expect not is_new or hub.now > played.at + 1900ms
        } else {
          expect is_new and hub.now < played.at + 2s
          played.is_done = true
        }
      }
      :wait(pause) => hub.now += 1ms * pause
      :restart => {
        hub = Hub { ..Hub(), now: hub.now }
        run += 1
      }
    }
  }
}
