// These tests run the real main on a simulated network and clock.
import server/scenarios {
  checkpoint, kill, run_command, send_sigterm, start, udp_connect_to, udp_listen_at, wait,
  write_bytes,
}
import ./command { Command }
import ./exchange { Answer, Request }
import ./message { Message, Name, Nonce, Quality, no_nonce }
import ./testing/fixtures {
  key, keyring, nonce, opened, previous_key, previous_keyring, to_hub, wrong_keyring,
}

with scenarios

const arguments =
  "--name hub --listen 127.0.0.1:8090 --neighbor east=127.0.0.1:9001 --neighbor west=127.0.0.1:9002"

fn with_relay(scene: fn()) { with_options("", scene) }

fn with_options(options: Str, scene: fn()) {
  variables: List<Str> = ["RELAY_KEY={key}", "RELAY_PREVIOUS_KEYS={previous_key}"]
  scenarios.run(
    main,
    settings: variables + arguments.words().list() + options.words().list(),
    () => {
      for (neighbor, port) in [("east", net.Port(9001)), ("west", 9002)] {
        udp_listen_at(neighbor, port)
        udp_connect_to(neighbor, 8090)
      }

      scene()
    },
  )
}

// Sends a datagram from east, and returns what the relay logs about it.
fn log_after(datagram: [u8]) -> Text {
  since = checkpoint()
  _ = write_bytes("east", datagram, 100ms)
  since.log_lines().join("\n")
}

// Waits for the relay's next message to east. Its challenge stays good for 14 seconds or more.
fn next_challenge() -> Nonce { opened(write_bytes("east", [], 2s).bytes()).challenge }

// The time serves as the sequence, since it rises.
fn body(sender: Name, recipient: Name, challenge: Nonce, quality: Quality = :prc) -> List<u8> {
  Message { ..to_hub(sender, u64(checkpoint().at), challenge, quality), recipient }.encode()
}

test "each neighbor is sent the relay's own quality every second, and a new challenge every two" {
  with_relay(() => {
    // The relay's first message was sent before its neighbors were listening.
    var challenges = Set<Nonce>()
    for second in 1..8 {
      for neighbor in ["east", "west"] {
        sent = opened(write_bytes(neighbor, [], 1s).bytes())
        challenges.add(sent.challenge)
        expect challenges.size == 1 + second / 2
        expect sent == Message {
          sender: "hub",
          recipient: neighbor,
          run: sent.run,
          sequence: u64(1 + second),
          challenge: if second < 2 { sent.run } else { challenges.keys()[second / 2] },
          acknowledged: no_nonce,
          answered: no_nonce,
          quality: :sec,
        }
      }
    }
  })
}

const first_version = concat(["QLR1", [4], "east", [3], "hub", List.filled(16, u8(1)), [2, 0]])

test "a rejection is logged with its reason and where it came from" {
  with_relay(() => {
    challenge = next_challenge()
    for (datagram, reason) in [
      (wrong_keyring.sign(body("east", "hub", challenge)), "bad-tag"),
      (keyring.sign("hello"), "malformed"),
      (keyring.sign(first_version), "malformed"),
      (keyring.sign(body("east", "west", challenge)), "misaddressed"),
      (keyring.sign(body("north", "hub", challenge)), "unknown-sender"),
    ] {
      expect log_after(datagram)
        .contains("\"rejected\",\"reason\":\"{reason}\",\"from\":\"127.0.0.1:9001\"")
    }
  })
}

test "a better clock, signed with a previous key, is logged and passed on" {
  with_relay(() => {
    challenge = next_challenge()
    _ = write_bytes("west", [], 1s)
    since = checkpoint()
    reply = write_bytes("east", previous_keyring.sign(body("east", "hub", challenge)), 100ms)
    expect opened(reply.bytes()).quality == :do_not_use
    expect opened(write_bytes("west", [], 100ms).bytes()).quality == :prc
    expect since.was_logged(`"selected","source":"east","quality":"prc"`)
  })
}

test "an input that goes silent is left, and by default is taken again after five minutes" {
  with_relay(() => {
    var challenge = next_challenge()
    _ = log_after(keyring.sign(body("east", "hub", challenge)))
    since = checkpoint()
    wait(6s)
    expect since.was_logged(`"input failed","neighbor":"east"`)
    expect since.was_logged(`"selected own clock","quality":"sec"`)

    recovery = checkpoint()
    while not recovery.was_logged(`"selected","source":"east"`) {
      expect checkpoint().at - recovery.at < 305_000
      _ = log_after(keyring.sign(body("east", "hub", challenge)))
      for _ in 0..3 { challenge = next_challenge() }
    }

    expect checkpoint().at - recovery.at >= 300_000
    expect recovery.was_logged("input waiting to restore") and recovery.was_logged("input restored")
  })
}

// Has east say this, and expects the line to be logged within 100ms of that long afterward.
fn expect_logged_after(challenge: Nonce, quality: Quality, delay: Duration, line: Str) {
  since = checkpoint()
  _ = log_after(keyring.sign(body("east", "hub", challenge, quality)))
  wait(delay - 100ms - 1ms * (checkpoint().at - since.at))
  expect not since.was_logged(line)
  wait(200ms)
  expect since.was_logged(line)
}

test "the timers are the ones that the options give, and the hold-off is 500ms by default" {
  (option, hold_off) = each(("", 500ms), ("--hold-off 2s", 2s))
  with_options("{option} --wait-to-restore 3s", () => {
    challenge = next_challenge()
    _ = log_after(keyring.sign(body("east", "hub", challenge)))
    expect_logged_after(challenge, :ssu_b, hold_off, `"selected","source":"east","quality":"ssu-b"`)
    expect_logged_after(challenge, :failed, hold_off, "selected own clock")
    expect_logged_after(challenge, :prc, 3s, `"selected","source":"east","quality":"prc"`)
  })
}

test "its own clock has the quality that --clock gives" {
  (option, quality) = each(
    ("prc", Quality.prc),
    ("ssu-a", Quality.ssu_a),
    ("ssu-b", Quality.ssu_b),
    ("sec", Quality.sec),
  )
  with_options("--clock {option}", () => {
    expect opened(write_bytes("west", [], 1s).bytes()).quality == quality
  })
}

test "a recording is useless, even after a restart" {
  with_relay(() => {
    challenge = next_challenge()
    recording = keyring.sign(body("east", "hub", challenge))
    expect log_after(recording).contains(`"selected","source":"east"`)
    expect log_after(recording).contains(`"rejected","reason":"replayed"`)

    kill()
    start([])
    log = log_after(recording)
    expect log.contains(`"greeted","neighbor":"east"`) and not log.contains("selected")
  })
}

fn answer_to(request: Request, size: Size) -> Answer? {
  reply = write_bytes("operator", keyring.sign(request.encode(size)), 100ms)
  exchange.decode_answer(try keyring.verify(reply.bytes()))
}

// Plays an operator, and returns what the relay logs, without the dates.
fn log_of(command: Command) -> List<Text> {
  since = checkpoint()
  first = Request { recipient: "hub", id: nonce(u64(since.at)), challenge: no_nonce, command }
  some(:challenge(challenge, size)) = answer_to(first, 0)?.outcome else panic("no challenge came")
  for _ in 0..2 {
    expect answer_to(Request { ..first, challenge }, size)?.outcome is some(:done(_) | :refused(_))
  }

  since.log_lines().map(line => line.cut_text(`"msg":`).1 else panic("no message"))
}

test "a command is answered where it came from, and is logged once unless it's status" {
  with_relay(() => {
    udp_listen_at("operator", 9100)
    udp_connect_to("operator", 8090)
    _ = log_after(keyring.sign(body("east", "hub", next_challenge())))
    expect log_of(:status) == []
    expect log_of(:release) == [`"command","command":"release","from":"127.0.0.1:9100"}`]
    expect log_of(:hold_off(2s))
      == [`"command","command":"hold-off","from":"127.0.0.1:9100","ms":2000}`]
    expect log_of(:wait_to_restore(0s))
      == [`"command","command":"wait-to-restore","from":"127.0.0.1:9100","ms":0}`]
    expect log_of(:force("west")) == [
      `"command refused","command":"force","from":"127.0.0.1:9100","neighbor":"west",`
        + `"reason":"unheard"}`,
    ]

    _ = log_of(:force("east"))
    expect log_of(:lockout("east")) == [
      `"command","command":"lockout","from":"127.0.0.1:9100","neighbor":"east"}`,
      `"force ended","neighbor":"east"}`,
      `"selected own clock","quality":"sec"}`,
    ]
  })
}

test "SIGTERM stops it at once" {
  with_relay(() => {
    since = checkpoint()
    send_sigterm()
    expect since.exit_codes() == [0] and checkpoint().at - since.at < 1000
  })
}

test "a bad option or key is refused with its reason" {
  scenarios.run(main, autostart: false, () => {
    for (command, reason) in [
      (arguments, "RELAY_KEY: isn't set"),
      ("RELAY_KEY=1111 {arguments}", "RELAY_KEY: must be 32 hex digits"),
      ("RELAY_KEY={key} RELAY_PREVIOUS_KEYS={key},22 {arguments}", "RELAY_PREVIOUS_KEYS: must be"),
      ("RELAY_KEY={key} {arguments} --hold-off=-1s", "--hold-off"),
      ("RELAY_KEY={key} {arguments} --clock do-not-use", "prc, ssu-a, ssu-b, sec"),
      ("RELAY_KEY={key} {arguments.replace("--name hub ", "")}", "--name is needed"),
      ("RELAY_KEY={key} {arguments.replace("--listen 127.0.0.1:8090 ", "")}", "--listen is needed"),
      ("RELAY_KEY={key} {arguments} --relay hub=127.0.0.1:9003", "unknown option --relay"),
      ("RELAY_KEY={key} --name hub --listen 127.0.0.1:8090", "at least one --neighbor"),
      ("RELAY_KEY={key} {arguments} --neighbor east=127.0.0.1:9003", "east is used twice"),
      ("RELAY_KEY={key} {arguments} --neighbor hub=127.0.0.1:9003", "hub is used twice"),
      ("RELAY_KEY={key} {arguments} --neighbor north=localhost:9003", "needs an IP address"),
      ("RELAY_KEY={key} {arguments} --neighbor north=[fe80::1%eth0]:9003", "has to be HOST:PORT"),
      ("RELAY_KEY={key} {arguments} --neighbor a/b=127.0.0.1:9003", "must be 1 to 32 letters"),
    ] {
      result = run_command(command)
      expect result.exit_code == 2 and result.stderr.contains(reason)
    }
  })
}

test "control prints the status, or exits with 3 and the reason, or with 1 if nothing answers" {
  with_relay(() => {
    done = run_command("RELAY_KEY={previous_key} control --relay hub=127.0.0.1:8090 lockout west")
    expect done.exit_code == 0 and done.stderr == ""
    expect done.stdout.starts_with(`{"name":"hub",`) and done.stdout.contains(`"locked_out":true`)

    refused = run_command("RELAY_KEY={key} control --relay hub=127.0.0.1:8090 force west")
    expect (refused.exit_code, refused.stdout, refused.stderr.trim()) == (3, "", "locked-out")

    since = checkpoint()
    lost = run_command("RELAY_KEY={key} control --relay hub=127.0.0.1:8091 release")
    expect lost.exit_code == 1 and lost.stderr.contains("may or may not have been carried out")
    expect 3000 <= checkpoint().at - since.at <= 3100
  })
}

test "a name that begins with a dash can be given to control" {
  with_options("--name=-hub --neighbor=-x=127.0.0.1:9003", () => {
    result = run_command("RELAY_KEY={key} control --relay=-hub=127.0.0.1:8090 lockout -- -x")
    expect result.exit_code == 0 and result.stdout.contains(`"locked_out":true`)
  })
}

test "a bad argument or key for control exits with 2, and sends nothing" {
  scenarios.run(main, autostart: false, () => {
    udp_listen_at("hub", 8090)
    for command in [
      "control --relay hub=127.0.0.1:8090 status",
      "RELAY_KEY=1111 control --relay hub=127.0.0.1:8090 status",
      "RELAY_KEY={key} RELAY_PREVIOUS_KEYS=22 control --relay hub=127.0.0.1:8090 status",
    ] {
      result = run_command(command)
      expect result.exit_code == 2 and result.stderr.contains("RELAY_")
    }

    for words in [
      "",
      "status",
      "hub=127.0.0.1:8090 status",
      "--relay hub=127.0.0.1:8090",
      "--relay hub=127.0.0.1:8090 restart",
      "--relay hub=127.0.0.1:8090 force",
      "--relay hub=127.0.0.1:8090 force a/b",
      "--relay hub=127.0.0.1:8090 force east west",
      "--relay hub=127.0.0.1:8090 release east",
      "--relay hub=127.0.0.1:8090 status --hold-off 1s",
      "--relay 127.0.0.1:8090 status",
      "--relay =127.0.0.1:8090 status",
      "--relay a/b=127.0.0.1:8090 status",
      "--relay hub=127.0.0.1 status",
      "--relay hub=127.0.0.1:0 status",
      "--relay hub=localhost:8090 status",
      "--relay hub=127.0.0.1:8090 status --hold-off 500ms",
      "--relay hub=127.0.0.1:8090 status --wait-to-restore 5m",
      "--relay hub=127.0.0.1:8090 status --clock sec",
      "--relay hub=127.0.0.1:8090 status --name hub",
      "--relay hub=127.0.0.1:8090 status --listen 127.0.0.1:9001",
      "--relay hub=127.0.0.1:8090 status --neighbor east=127.0.0.1:9001",
    ] {
      result = run_command("RELAY_KEY={key} control {words}")
      expect result.exit_code == 2 and result.stdout == ""
    }

    for timer in ["hold-off", "wait-to-restore"] {
      for time in ["", "25h", "24h1ms", "100us", "1.0005s", "1.0000001s", "5", "-1s", "1s 2s"] {
        result = run_command("RELAY_KEY={key} control --relay hub=127.0.0.1:8090 {timer} {time}")
        expect result.exit_code == 2 and result.stdout == ""
      }
    }

    expect write_bytes("hub", [], 1s).bytes().is_empty()
    _ = run_command("RELAY_KEY={key} control --relay hub=127.0.0.1:8090 status")
    expect exchange.is_request(write_bytes("hub", [], 1s).bytes())
  })
}
