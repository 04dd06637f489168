// These tests run the real main on a simulated network and clock.
import server/scenarios { checkpoint, run_command, send_sigterm, udp_listen_at, write_bytes }
import ./keys { Keyring }
import ./message { Message }

with scenarios

const key = "11111111111111111111111111111111"
const keyring = Keyring.new([0x11; 16])

const arguments =
  "--name hub --listen 127.0.0.1:8090 --neighbor east=127.0.0.1:9001 --neighbor west=127.0.0.1:9002"

fn with_relay(scene: fn()) {
  scenarios.run(main, settings: ["RELAY_KEY={key}"] + arguments.words().list(), () => {
    udp_listen_at("east", 9001)
    udp_listen_at("west", 9002)
    scene()
  })
}

test "each neighbor is sent the relay's own quality every second" {
  with_relay(() => {
    for _ in 0..3 {
      for neighbor in ["east", "west"] {
        message = Message { sender: "hub", recipient: neighbor, quality: :sec }
        expect write_bytes(neighbor, [], 1s).bytes() == keyring.sign(message.encode())
      }
    }
  })
}

test "SIGTERM stops it at once" {
  with_relay(() => {
    since = checkpoint()
    send_sigterm()
    expect since.exit_codes() == [0] and checkpoint().at - since.at < 1000
  })
}

test "a bad option or key is refused with its reason" {
  scenarios.run(main, autostart: false, () => {
    for (command, reason) in [
      (arguments, "RELAY_KEY: isn't set"),
      ("RELAY_KEY=1111 {arguments}", "RELAY_KEY: must be 32 hex digits"),
      ("RELAY_KEY={key} --name hub --listen 127.0.0.1:8090", "at least one --neighbor"),
      ("RELAY_KEY={key} {arguments} --neighbor east=127.0.0.1:9003", "east is used twice"),
      ("RELAY_KEY={key} {arguments} --neighbor hub=127.0.0.1:9003", "hub is used twice"),
      ("RELAY_KEY={key} {arguments} --neighbor north=localhost:9003", "needs an IP address"),
      ("RELAY_KEY={key} {arguments} --neighbor a/b=127.0.0.1:9003", "must be 1 to 32 letters"),
    ] {
      result = run_command(command)
      expect result.exit_code == 2 and result.stderr.contains(reason)
    }
  })
}
