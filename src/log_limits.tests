// The limits on how many rejections, greetings and glitches are logged.
import addr
import sim
import system { FakeLog }
import ./journal { Journal }
import ./message { Name }
import ./testing/fixtures { keyring, new_config, nonce, signed, to_hub }
import ./testing/loopback { Line, logged, send_to_hub, sleep_until, timeline, with_relay }

const stranger = addr.Endpoint { address: :v4(0x0a00_0001), port: 7 }

test "a flood is counted, and doesn't hide another reason" with Log = FakeLog.new() {
  start = Clock.monotonic()
  var log = Journal()
  for _ in 0..1000 { log.add_rejection(:bad_tag, stranger, start) }
  log.add_rejection(:replayed, stranger, start)
  log.advance(start + 999ms)
  expect Log.lines.size == 11
  expect Log.lines[10] == `warn: rejected reason="replayed" from="10.0.0.1:7"`

  log.add_rejection(:bad_tag, stranger, start + 1s)
  log.flush()
  expect Log.lines[11..] == [
    `warn: rejected more reason="bad-tag" count=990`,
    `warn: rejected reason="bad-tag" from="10.0.0.1:7"`,
  ]
}

test "greetings and rejections each have their own second" with Log = FakeLog.new() {
  start = Clock.monotonic()
  var log = Journal()
  log.add_rejection(:bad_tag, stranger, start)
  for _ in 0..11 { log.add_greeting("gps", start + 600ms) }
  log.advance(start + 1599ms)
  expect Log.lines.size == 11
  log.advance(start + 1600ms)
  expect Log.lines[11..] == [`info: greeted more neighbor="gps" count=1`]
}

test "each neighbor's glitches have a count of their own" with Log = FakeLog.new() {
  start = Clock.monotonic()
  var log = Journal()
  for _ in 0..10 { log.add_greeting("gps", start) }
  for _ in 0..12 { log.add_events([:glitched("gps")], start) }
  log.add_events([:glitched("bits")], start)
  log.flush()
  expect Log.lines[19..] == [
    `warn: input glitched neighbor="gps"`,
    `warn: input glitched neighbor="bits"`,
    `warn: input glitched more neighbor="gps" count=2`,
  ]
}

// ## In a running relay

const config = new_config("hub", ["gps", "edge"])

fn greet(sender: Name, sequence: Int) {
  send_to_hub(signed(to_hub(sender, u64(sequence), nonce(0), :prc)))
}

test "ten greetings a second are logged for each neighbor, and the rest are counted" with loopback {
  with_relay(config, () => {
    for sequence in 1..=25 {
      sim.sleep(15ms)
      greet("gps", sequence)
    }

    greet("edge", 1)
    sleep_until(2100ms)
    expect logged("hub", "greeted").join("\n")
      == "info: greeted neighbor=gps\n".repeat(10)
        + "info: greeted neighbor=edge\ninfo: greeted more neighbor=gps count=15"
    sleep_until(5s)
  })

  expect logged("hub", "greeted", 2100ms) == []
}

type BurstSize = Int where 0 <= it <= 15
type Pause = Int where 0 <= it <= 20  // in steps of 70ms, so that none ends just as a second does

data Burst { is_from_gps: Bool, size: BurstSize, pause: Pause }
type Bursts = List<Burst> where it.size <= 8

// Each greeting from gps comes with a bad tag, and each from edge with a malformed message. The hub
// is stopped soon after the last, so some counts are only logged then.
test "however greetings come, they're limited and counted just as rejections are" (bursts: Bursts)
    with loopback {
  with_relay(config, () => {
    sleep_until(5ms)
    for burst in bursts {
      sim.sleep(70ms * burst.pause)
      for sequence in 0..burst.size {
        greet(if burst.is_from_gps { "gps" } else { "edge" }, sequence)
        send_to_hub(if burst.is_from_gps { [0] } else { keyring.sign([]) })
      }
    }

    sim.sleep(185ms)
  })

  expect timeline("greeted") == timeline("rejected").map(rejection => {
    (line, _) = rejection.text.cut_text(" from=")
    renamed = line.replace("warn: rejected", "info: greeted").replace("reason=", "neighbor=")
    Line { ..rejection, text: renamed.replace("bad-tag", "gps").replace("malformed", "edge") }
  })
}
