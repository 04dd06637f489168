// Relays that restart, on a simulated network where anyone can record a datagram and play it again.
// The hub lists gps and edge. Edge never runs, but a test can sign a message in any name.
import fake_net { Faults }
import sim
import tasks
import ./message { ClockQuality, Message, Name, Quality }
import ./testing/fixtures { new_config, nonce, opened, signed, to_hub }
import ./testing/loopback { elapsed, logged, send_to_hub, sent, sleep_until, timeline, with_relay }
import ./testing/scene { Scene, give, gps_waiting, hub_config, on_gps }

const today = Moment.from_ms(1_800_000_000_000)
const year = 24h * 365

with loopback

// One run of a relay. Its times are from the start of the test, and `date` is the one it starts at.
data Run { name: Name, from: Duration = 0s, until: Duration, clock: ClockQuality, date: Moment }

fn gps(from: Duration, until: Duration, clock: ClockQuality = :prc, date: Moment? = none) -> Run {
  Run { name: "gps", from, until, clock, date: date else today + from }
}

fn hub(from: Duration, until: Duration, date: Moment? = none) -> Run {
  Run { name: "hub", from, until, clock: :sec, date: date else today + from }
}

// Gives one run its date.
data Calendar { run: Run }

Calendar is Clock {
  forward monotonic, monotonic_micros
  fn now(self) -> Moment { @run.date + (elapsed() - @run.from) }
}

fn Run.serve(self) {
  neighbors: List<Name> = if @name == "hub" { ["gps", "edge"] } else { ["hub"] }
  sleep_until(@from)
  with Clock = Calendar { run: self } {
    with_relay(new_config(@name, neighbors, @clock), () => sleep_until(@until))
  }
}

// Returns when the script and all of the runs have ended.
fn with_runs(runs: [Run], script: fn()) {
  fake_net.Network.set_faults(Faults { min_datagram_delay_ms: 10, max_datagram_delay_ms: 10 })
  _ = tasks.all(script, () => tasks.map(runs, run => run.serve()))
}

// Plays a recording over and over, at ten messages a second.
fn play_until(time: Duration, recording: [List<u8>]) {
  for turn in 0..(time - elapsed()).ms() / 100 {
    send_to_hub(recording[turn % recording.size])
    sim.sleep(100ms)
  }
}

fn last_sent(from: Name, to: Name) -> Message {
  opened(sent(from, to).last() else panic("nothing has been sent"))
}

// It does so as a greeting, and again in a message that the hub accepts.
fn edge_acknowledges(number: u64) {
  greeting = to_hub("edge", number, nonce(number), :sec)
  for said in [greeting, Message { ..greeting, answered: last_sent("hub", "edge").challenge }] {
    send_to_hub(signed(said))
  }
}

const on_own_clock = "info: selected own clock quality=sec"
const on_prc = "info: selected source=gps quality=prc hops=1"

// Plays the hub all that gps has sent it, for the two seconds after it starts.
fn expect_recording_to_be_useless(restart: Duration) {
  sleep_until(restart + 1ms)
  play_until(restart + 2s, sent("gps", "hub"))
  expect logged("hub", "selected").has(on_prc)
  expect logged("hub", "selected", restart) == [on_own_clock]
  expect sent("hub", "edge", restart).all(datagram => opened(datagram).quality == :sec)
  expect last_sent("hub", "edge").quality == :sec
}

test "a recording is useless after a restart, even if a huge number was acknowledged" {
  with_runs([hub(0s, 5s), gps(1s, 4s), hub(6s, 9s)], () => {
    sleep_until(500ms)
    edge_acknowledges(1 << 62)
    expect_recording_to_be_useless(6s)
  })
}

test "a recording is useless after a restart at an earlier date, or at the same one" {
  with_runs([hub(0s, 5s), gps(1s, 4s), hub(6s, 9s, today - year), hub(10s, 13s, today)], () => {
    expect_recording_to_be_useless(6s)
    expect_recording_to_be_useless(10s)
  })
}

test "a huge acknowledgment from one neighbor doesn't keep a restarted relay from another" {
  with_runs([hub(0s, 9400ms), gps(100ms, 13s), hub(9500ms, 13s)], () => {
    sleep_until(500ms)
    edge_acknowledges(1 << 63)
    sleep_until(12500ms)
    expect logged("hub", "selected", 9500ms) == [on_own_clock, on_prc]
    expect last_sent("hub", "gps").quality == :do_not_use
  })
}

// Returns a message that gps could have sent, but for its sequence. The hub has taken it.
fn send_highest_sequence() -> List<u8> {
  forged = signed(Message { ..last_sent("gps", "hub"), sequence: u64.max_value() })
  since = elapsed()
  send_to_hub(forged)
  sim.sleep(900ms)
  expect logged("hub", "greeted", since) == []
  expect logged("hub", "rejected reason=replayed", since).size == 1
  forged
}

const on_ssu_b = "info: selected source=gps quality=ssu-b hops=1"

test "the highest sequence is forgotten when its sender restarts" {
  clock = each(Quality.prc, :ssu_b)
  with_runs([hub(0s, 20s), gps(100ms, 3400ms), gps(3500ms, 20s, clock)], () => {
    sleep_until(2500ms)
    _ = send_highest_sequence()
    sleep_until(6500ms)
    expect logged("hub", "selected", 2500ms).join("") == if clock == :prc { "" } else { on_ssu_b }
  })

  expect logged("hub", "rejected", 3500ms) == []
  expect logged("hub", "input failed") == []
}

test "the highest sequence is forgotten when its recipient restarts, even if it's played again" {
  with_runs([hub(0s, 3400ms), gps(100ms, 20s), hub(3500ms, 20s)], () => {
    sleep_until(2500ms)
    forged = send_highest_sequence()
    sleep_until(3501ms)
    if each(false, true) { play_until(6500ms, [forged]) } else { sleep_until(6500ms) }
    expect logged("hub", "selected", 3500ms) == [on_own_clock, on_prc]
    play_until(20s, [forged])
  })

  expect timeline("input failed") == []
}

test "a recording of a neighbor's earlier run neither breaks its link nor keeps it from coming up" {
  runs = [hub(0s, 28s), gps(100ms, 4s), gps(4100ms, 40s, :ssu_b, today - year), hub(28100ms, 40s)]
  with_runs(runs, () => {
    sleep_until(4s)
    recording = sent("gps", "hub")
    sleep_until(7100ms)
    expect logged("hub", "selected") == [on_own_clock, on_prc, on_ssu_b]
    play_until(28s, recording)
    expect logged("hub", "selected", 7100ms) == []

    sleep_until(28101ms)
    play_until(31100ms, recording)
    expect logged("hub", "selected", 28100ms) == [on_own_clock, on_ssu_b]
    play_until(40s, recording)
  })

  expect logged("hub", "selected", 31100ms) == []
  expect timeline("input failed") == []
}

test "a restart forgets a wait, a lockout and a force" {
  _ = tasks.all(
    () => for end in [6s, 10s] { with_relay(hub_config(500ms), () => sleep_until(end)) },
    () => {
      var scene = Scene()
      expect scene.wait(3500ms).last() == on_gps
      scene.gps.say(:failed)
      _ = scene.wait(1s)
      scene.gps.say(:prc)
      expect scene.wait(1s) == [gps_waiting]
      _ = give(:lockout("gps"))
      expect give(:force("bits")).forced == "bits"

      _ = scene.wait(9s - elapsed())
      report = give(:status)
      expect report.source == "gps" and report.forced is none
      expect report.inputs.map(each => (each.state, each.locked_out))
        == [(:working, false), (:working, false)]
    },
  )
}
