// An operator's commands to a hub, with the real main at both ends. The hub lists gps and edge,
// which are relays, bits, which is scripted, and spare, which never runs.
import tasks
import server/scenarios {
  Checkpoint, CommandResult, HostProcess, checkpoint, run_command, start_command, wait,
}
import ./main as program
import ./message { Name, Quality }
import ./testing/fixtures { key, previous_key, previous_keyring, wrong_key }
import ./testing/loopback { port_of }
import ./testing/neighbor { Neighbor }

const neighbors: List<Name> = ["gps", "bits", "edge", "spare"]
const hub: Text = "hub={address_of("hub")}"

// What bits is to say, and the last thing that it was told.
type Script { saying: Quality = :ssu_a, told: Quality? = none }

shared port Bits = Script { say, note, snapshot }

fn Script.say(edit self, quality: Quality) { @saying = quality }
fn Script.note(edit self, quality: Quality) { @told = quality }
fn Script.snapshot(self) -> Script { self }

with scenarios, Bits = Script {}

// It signs with the previous key. It speaks every second, and within 5ms of a change in its
// script.
fn run_bits() -> u8 {
  var bits = Neighbor("bits", :ssu_a)
  bits.signer = previous_keyring
  while tasks.sleep(5ms) is :woke {
    saying = Bits.snapshot().saying
    if saying != bits.quality { bits.say(saying) }
    bits.take_turn()
    if bits.told is some(told) { Bits.note(told.quality) }
  }

  0
}

fn address_of(name: Name) -> Text { "127.0.0.1:{port_of(name).number()}" }

fn start_gps() -> HostProcess {
  start_command(
    "RELAY_KEY={key} --name gps --clock prc --listen {address_of("gps")} --neighbor {hub}"
  )
}

data Relays { hub: HostProcess, gps: HostProcess, edge: HostProcess }

fn start_hub(more_options: Str = "") -> HostProcess {
  options = neighbors.map(name => "--neighbor {name}={address_of(name)}").join(" ")
  start_command(
    "RELAY_KEY={key} RELAY_PREVIOUS_KEYS={previous_key} --name hub --listen {address_of("hub")} "
      + "--wait-to-restore 10s {options} {more_options}"
  )
}

fn with_network(scene: fn(Relays)) {
  scenarios.run(program.main, autostart: false, other_programs: _ => run_bits(), () => {
    bits = start_command("", program: "bits")
    relays = Relays {
      hub: start_hub(),
      gps: start_gps(),
      edge: start_command(
        "RELAY_KEY={key} --name edge --listen {address_of("edge")} --neighbor {hub}"
      ),
    }

    wait(4s)
    scene(relays)
    bits.signal(:kill)
  })
}

fn control(words: Str) -> CommandResult {
  run_command("RELAY_KEY={key} control --relay {hub} {words}")
}

// Expects the command to succeed, and to print each of these.
fn expect_printed(words: Str, parts: [Str]) {
  result = control(words)
  expect result.exit_code == 0
  for part in parts { expect result.stdout.contains(part) }
}

fn expect_refused(words: Str, reason: Str) {
  result = control(words)
  expect (result.exit_code, result.stdout, result.stderr.trim()) == (3, "", reason)
}

// Returns the time of the first such line, to within 10ms.
fn wait_for_line(since: Checkpoint, text: Str) -> Int {
  while not since.was_logged(text) {
    expect checkpoint().at - since.at < 30_000
    wait(10ms)
  }

  checkpoint().at
}

fn last_selection(relay: HostProcess) -> Text {
  relay.stderr().lines().last_where(line => line.contains(`"selected`))
    else panic("none was logged")
}

const on_gps = `"source":"gps","quality":"prc","hops":1`
const on_bits = `"source":"bits","quality":"ssu-a","hops":1`
const not_forced = `"forced":null`

const settled = [
  `{"name":"hub","source":"gps","quality":"prc","hops":1,"forced":null,`,
  `"hold_off_ms":500,"wait_to_restore_ms":10000,"inputs":[`,
  `{"neighbor":"gps","state":"working","quality":"prc","key":"current",`,
  `"locked_out":false,"wait_left":0},`,
  `{"neighbor":"bits","state":"working","quality":"ssu-a","key":"previous",`,
  `"locked_out":false,"wait_left":0},`,
  `{"neighbor":"edge","state":"working","quality":"do-not-use","key":"current",`,
  `"locked_out":false,"wait_left":0},`,
  `{"neighbor":"spare","state":"unheard","quality":null,"key":null,`,
  `"locked_out":false,"wait_left":0}]}`,
  "\n",
].join("")

test "status prints one line, and so does each of ten that are started together" {
  with_network(_ => {
    since = checkpoint()
    expect control("status") == CommandResult { stdout: settled }
    for each_one in List.filled_by(
      10,
      _ => start_command("RELAY_KEY={key} control --relay {hub} status"),
    ) {
      expect each_one.wait_for_exit(3s) == 0 and each_one.stdout() == settled
    }

    expect since.log_lines() == []
  })
}

test "a lockout moves the hub at once, and an unlock moves it back" {
  with_network(relays => {
    locked_out = `"gps","state":"working","quality":"prc","key":"current","locked_out":true`
    expect_printed("lockout gps", [on_bits, locked_out])
    wait(10ms)
    expect Bits.snapshot().told == :do_not_use
    expect_printed("lockout gps", [on_bits, locked_out])

    // Edge holds off the worse quality that it was sent.
    wait(500ms)
    expect last_selection(relays.edge).contains(`"source":"hub","quality":"ssu-a"`)
    expect_printed("lockout bits", [`"source":null,"quality":"sec","hops":0`])
    expect_printed("unlock gps", [on_gps])
  })
}

test "a locked-out input fails and serves its wait as usual" {
  with_network(relays => {
    since = checkpoint()
    expect_printed("lockout gps", [])
    relays.gps.signal(:kill)
    wait(8s)
    expect since.was_logged(`"input failed","neighbor":"gps"`)
    _ = start_gps()
    waiting_at = wait_for_line(since, `"input waiting to restore","neighbor":"gps"`)
    wait(4.5s)
    expect_printed("unlock gps", [on_bits, `"gps","state":"restoring"`, `false,"wait_left":6}`])
    expect_refused("force gps", "restoring")
    expect 9990 <= wait_for_line(since, `"selected",` + on_gps) - waiting_at <= 10_010
  })
}

test "its glitches are logged too, and SIGTERM brings out the count of those that weren't" {
  with_network(relays => {
    expect_printed("lockout bits", [])
    since = checkpoint()
    for _ in 0..12 {
      for quality in [Quality.failed, :ssu_a] {
        Bits.say(quality)
        wait(8ms)
      }
    }

    relays.hub.signal(:term)
    expect relays.hub.wait_for_exit(1s) == 0
    expect since.log_lines().filter_map(line => line.cut_text(`"msg":`).1).join(" ")
      == `"input glitched","neighbor":"bits"} `.repeat(10)
        + `"input glitched more","neighbor":"bits","count":2}`
  })
}

test "a forced input's worse quality is held off, and a release goes back to the best" {
  with_network(relays => {
    expect_printed("force bits", [on_bits, `"forced":"bits"`])
    Bits.say(:ssu_b)
    wait(490ms)
    expect last_selection(relays.hub).contains(on_bits)
    wait(30ms)
    expect last_selection(relays.hub).contains(`"source":"bits","quality":"ssu-b"`)
    for _ in 0..2 { expect_printed("release", [on_gps, not_forced]) }
    expect not relays.hub.stderr().contains("force ended")
  })
}

test "a force outlasts a glitch, and a failure ends it for good" {
  with_network(relays => {
    _ = wait_for_line(checkpoint(), `"input unheard","neighbor":"spare"`)
    expect_printed("force bits", [])
    since = checkpoint()
    log_before = relays.hub.stderr()
    Bits.say(:failed)
    wait(200ms)
    Bits.say(:ssu_a)
    wait(1s)
    Bits.say(:failed)
    wait(490ms)
    expect relays.hub.stderr().strip_prefix(log_before)?.cut_text(`"msg":`).1
      == `"input glitched","neighbor":"bits"}` + "\n"
    wait(30ms)
    expect since.was_logged(`"force ended","neighbor":"bits"`)
    expect last_selection(relays.hub).contains(on_gps)

    wait(1480ms)
    Bits.say(:ssu_a)
    _ = wait_for_line(since, `"input restored","neighbor":"bits"`)
    expect_printed("status", [on_gps, not_forced])
  })
}

test "a refusal leaves a force as it was, and a lockout ends it" {
  with_network(relays => {
    expect_printed("force bits", [])
    expect_refused("force edge", "do-not-use")
    expect_refused("force spare", "unheard")
    expect_refused("lockout nobody", "unknown-neighbor")
    expect_printed("status", [on_bits, `"forced":"bits"`])
    expect_printed("lockout bits", [on_gps, not_forced])
    expect relays.hub.stderr().contains(`"force ended","neighbor":"bits"`)
    expect last_selection(relays.hub).contains(on_gps)
    expect_refused("force bits", "locked-out")
    expect control("force").exit_code == 2
  })
}

test "any listed key will do, but not another key, or another relay's name" {
  with_network(_ => {
    expect run_command("RELAY_KEY={previous_key} control --relay {hub} status").stdout == settled
    for (command, reason) in [
      ("RELAY_KEY={wrong_key} control --relay {hub} lockout gps", "bad-tag"),
      ("RELAY_KEY={key} control --relay hub2={address_of("hub")} lockout gps", "misaddressed"),
    ] {
      since = checkpoint()
      expect run_command(command).exit_code == 1 and 3000 <= checkpoint().at - since.at <= 3100
      expect since.was_logged("\"rejected\",\"reason\":\"{reason}\"")
    }

    expect control("status").stdout == settled
  })
}

test "of two --relay options, the last is the one that's given the command" {
  with_network(relays => {
    other = "hub=127.0.0.1:9100"
    for options in [
      "--name hub --listen 127.0.0.1:9100 --neighbor gps=127.0.0.1:9101 --neighbor bits=127.0.0.1:9102",
      "--name gps --clock prc --listen 127.0.0.1:9101 --neighbor {other}",
      "--name bits --clock ssu-a --listen 127.0.0.1:9102 --neighbor {other}",
    ] {
      _ = start_command("RELAY_KEY={key} {options}")
    }

    wait(4s)
    expect_printed("--relay {other} lockout gps", [])

    // This bits is a relay that was on the hub's clock, so it offers its own after a hold-off.
    wait(1s)
    expect run_command("RELAY_KEY={key} control --relay {other} status").stdout.contains(on_bits)
    expect control("status").stdout == settled and last_selection(relays.hub).contains(on_gps)
  })
}

test "operators who work at once each get the status after their own command" {
  with_network(relays => {
    operators =
      neighbors.map(name => start_command("RELAY_KEY={key} control --relay {hub} lockout {name}"))
    for operator in operators { expect operator.wait_for_exit(3s) == 0 }
    counts = operators.map(operator => operator.stdout().count(`"locked_out":true`))
    expect counts.sorted() == [1, 2, 3, 4] and relays.hub.stderr().count(`"msg":"command"`) == 4
  })
}

// ## Setting the timers

fn timers(hold_off_ms: Int, wait_ms: Int) -> Text {
  "\"hold_off_ms\":{hold_off_ms},\"wait_to_restore_ms\":{wait_ms},"
}

test "a worse quality is held off for the new time, and a lockout stays" {
  with_network(relays => {
    expect_printed("lockout gps", [])
    since = checkpoint()
    locked_out = `"gps","state":"working","quality":"prc","key":"current","locked_out":true`
    expect_printed("hold-off 2s", [on_bits, timers(2000, 10_000), locked_out])
    line = since.log_lines().first_where(each => each.contains(`"command":"hold-off"`))
      else panic("none was logged")
    expect line.contains(`"msg":"command",`) and line.ends_with(`"ms":2000}`)

    Bits.say(:ssu_b)
    wait(1990ms)
    expect last_selection(relays.hub).contains(on_bits)
    wait(30ms)
    expect last_selection(relays.hub).contains(`"source":"bits","quality":"ssu-b"`)
  })
}

// Has bits fail for two seconds, and returns when the hub began its wait.
fn fail_bits(since: Checkpoint) -> Int {
  Bits.say(:failed)
  wait(2s)
  Bits.say(:ssu_a)
  wait_for_line(since, `"input waiting to restore","neighbor":"bits"`)
}

test "a failed input waits for the new time" {
  with_network(_ => {
    since = checkpoint()
    expect_printed("wait-to-restore 3s", [timers(500, 3000)])
    waiting_at = fail_bits(since)
    wait(500ms)
    expect_printed("status", [`"bits","state":"restoring"`, `"wait_left":3}`])
    expect 2990 <= wait_for_line(since, `"input restored","neighbor":"bits"`) - waiting_at <= 3010
  })
}

test "a wait that has begun lasts for the longer of the two times" {
  (time, ms) = each(("0s", 10_000), ("15s", 15_000))
  with_network(_ => {
    since = checkpoint()
    waiting_at = fail_bits(since)
    wait(2.5s)
    expect_printed("wait-to-restore {time}", ["\"wait_left\":{ms / 1000 - 2}}"])
    expect (wait_for_line(since, `"input restored"`) - waiting_at - ms).abs() <= 10
  })
}

test "with no hold-off, a fault ends a force at once, even one that was being held off" {
  is_fault_first = each(false, true)
  with_network(relays => {
    expect_printed("force bits", [])
    since = checkpoint()
    if is_fault_first {
      Bits.say(:failed)
      wait(100ms)
      expect_printed("hold-off 0s", [on_gps, not_forced, `"bits","state":"failed"`])
    } else {
      expect_printed("hold-off 0s", [on_bits, `"forced":"bits"`, timers(0, 10_000)])
      Bits.say(:failed)
    }

    wait(20ms)
    expect since.was_logged(`"input failed","neighbor":"bits"`)
    expect since.was_logged(`"force ended","neighbor":"bits"`)
    expect last_selection(relays.hub).contains(on_gps)
  })
}

test "a time holds until a restart, and an option may be one that a command can't give" {
  with_network(relays => {
    expect_printed("wait-to-restore 24h", [timers(500, 86_400_000)])
    expect_printed("hold-off 1.5s", [timers(1500, 86_400_000)])
    for words in ["hold-off 25h", "hold-off 100us", "hold-off 5", "wait-to-restore"] {
      expect control(words).exit_code == 2
    }

    expect_printed("status", [timers(1500, 86_400_000)])
    relays.hub.signal(:kill)
    wait(10ms)
    _ = start_hub("--hold-off 100us")
    expect_printed("status", [timers(1, 10_000)])
  })
}

test "operators who set both timers at once don't undo each other" {
  with_network(_ => {
    commands = ["hold-off 2s", "wait-to-restore 3s", "lockout gps"]
    operators =
      commands.map(words => start_command("RELAY_KEY={key} control --relay {hub} {words}"))
    for operator in operators { expect operator.wait_for_exit(3s) == 0 }
    expect_printed("status", [on_bits, timers(2000, 3000)])
  })
}
